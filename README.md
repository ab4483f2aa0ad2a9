# Whole Furniture in the Container

Beds and wardrobes ship as several cartons each, and some cartons, such as hardware packs, fit several
models. This command compares the loading scans with the order, and works out how many complete pieces
each shipping container really holds. A piece counts only if all of its cartons are in one container and
their finishes match.

The loading foreman gets a report and a corrected packing list. The report names the stranded cartons,
which complete no piece, and advises which missing ones would complete the most valuable pieces.

## Checking a shipment
You need four CSV files. Those shown here are in the folder [example](example).

`catalog.csv` says which cartons make up each model.

    model,carton,quantity,has_finish
    Hue bed,HUE-HEAD,1,yes
    Hue bed,RAILS,1,yes
    Hue bed,HARDWARE,1,no
    Sapa wardrobe,SAPA-BODY,1,yes
    Sapa wardrobe,SAPA-DOORS,1,yes
    Sapa wardrobe,HARDWARE,2,no

`order.csv` says what the buyer wants, and the price of one piece.

    model,finish,quantity,price
    Hue bed,oak,2,240
    Hue bed,walnut,1,275.50
    Sapa wardrobe,walnut,2,610

`packing-list.csv` says what each carton is, and which container it's meant for.

    barcode,carton,finish,container
    V01,HUE-HEAD,oak,CONT-1
    V02,HUE-HEAD,oak,CONT-1
    V03,RAILS,oak,CONT-1
    V04,RAILS,oak,CONT-1
    V05,HUE-HEAD,walnut,CONT-1
    V06,RAILS,walnut,CONT-1
    V07,HARDWARE,,CONT-1
    V08,HARDWARE,,CONT-1
    V09,SAPA-BODY,walnut,CONT-2
    V10,SAPA-BODY,walnut,CONT-2
    V11,SAPA-DOORS,walnut,CONT-2
    V12,SAPA-DOORS,walnut,CONT-2
    V13,HARDWARE,,CONT-2
    V14,HARDWARE,,CONT-2
    V15,HARDWARE,,CONT-2
    V16,HARDWARE,,CONT-2

`scans.csv` says which cartons were put in or taken back off.

    time,barcode,container,action
    2027-01-07 08:00:00,V01,CONT-1,load
    2027-01-07 08:03:00,V02,CONT-1,load
    2027-01-07 08:06:00,V03,CONT-1,load
    2027-01-07 08:09:00,V03,CONT-1,load
    2027-01-07 08:12:00,V04,CONT-1,load
    2027-01-07 08:15:00,V05,CONT-1,load
    2027-01-07 08:18:00,V07,CONT-1,load
    2027-01-07 08:21:00,V08,CONT-1,load
    2027-01-07 08:24:00,V12,CONT-1,load
    2027-01-07 08:27:00,V09,CONT-2,load
    2027-01-07 08:30:00,V10,CONT-2,load
    2027-01-07 08:33:00,V11,CONT-2,load
    2027-01-07 08:36:00,V13,CONT-1,load
    2027-01-07 08:39:00,V13,CONT-2,load
    2027-01-07 08:42:00,V14,CONT-2,load
    2027-01-07 08:45:00,V15,CONT-2,load
    2027-01-07 08:48:00,V16,CONT-2,load
    2027-01-07 08:51:00,V16,CONT-2,unload
    2027-01-07 08:54:00,X99,CONT-2,load

Build the command from the top of the project, and run it on those files.

    stet release -o out/whole-furniture
    cd example
    ../out/whole-furniture --catalog catalog.csv --order order.csv \
      --packing-list packing-list.csv --out corrected.csv scans.csv

It prints this report. The second wardrobe's doors went into the wrong container, and one of its hardware
packs was taken back off, so the advice is to put both into CONT-2.

    Complete: 3 of 5 ordered pieces, worth 1,090.00 of 1,975.50.
    Needs attention: 2 missing pieces, 5 stranded cartons, 1 doubtful scan.

    Order
      Piece                    Price  Ordered  Complete  Short
      Hue bed (oak)           240.00        2         2      0
      Hue bed (walnut)        275.50        1         0      1
      Sapa wardrobe (walnut)  610.00        2         1      1

    Container CONT-1: 2 complete pieces (8 cartons loaded, 8 listed)
      Complete       On order  Extra
      Hue bed (oak)         2      0
      Stranded             Count  Barcodes
      HUE-HEAD (walnut)        1  V05
      SAPA-DOORS (walnut)      1  V12

    Container CONT-2: 1 complete piece (7 cartons loaded, 8 listed)
      Complete                On order  Extra
      Sapa wardrobe (walnut)         1      0
      Stranded            Count  Barcodes
      SAPA-BODY (walnut)      1  V10
      HARDWARE                1  V15
      unknown                 1  X99

    Load these to complete the most valuable pieces
      Pieces                       Worth  Container  Missing                  Where they are
      1 x Sapa wardrobe (walnut)  610.00  CONT-2     1 x SAPA-DOORS (walnut)  V12 in CONT-1
                                                     1 x HARDWARE             V16 not loaded

    These pieces need cartons that the packing list can't supply
      Pieces                 Worth  Container  Missing             Where they are
      1 x Hue bed (walnut)  275.50  CONT-1     1 x RAILS (walnut)  V06 not loaded
                                               1 x HARDWARE        1 to be found

    Differences from the packing list
      Carton               Listed in   Now in      Barcodes
      unknown              not listed  CONT-2      X99
      RAILS (walnut)       CONT-1      not loaded  V06
      SAPA-DOORS (walnut)  CONT-2      CONT-1      V12
      HARDWARE             CONT-2      not loaded  V16

    Doubtful scans
      Barcode  Scan          Problem
      V13      scans.csv:15  loaded into CONT-2, but never scanned off CONT-1

It exits with 0 if the containers hold exactly the order and no scan is in doubt, and with 1 if something
needs attention, as it does here. It exits with 2 for a mistake in the input, and with 3 if the output
couldn't be written.

## The corrected list
The run also writes `corrected.csv`, which has a row for each loaded carton. It begins like this.

    container,barcode,carton,finish,status,piece,model,listed_container
    CONT-1,V01,HUE-HEAD,oak,ordered,1,Hue bed,CONT-1
    CONT-1,V02,HUE-HEAD,oak,ordered,2,Hue bed,CONT-1
    CONT-1,V03,RAILS,oak,ordered,1,Hue bed,CONT-1
    CONT-1,V04,RAILS,oak,ordered,2,Hue bed,CONT-1
    CONT-1,V05,HUE-HEAD,walnut,stranded,,,CONT-1

The cartons of one piece share a `piece` number. `status` is `ordered`, `extra` (in a complete piece
beyond the order), `stranded`, `unknown` (the barcode isn't on the packing list), or `damaged` (written
off, but still aboard). Once loading is over, the list can be the next run's packing list, and it keeps
its write-offs.

`--out` only replaces a file that's empty, or whose header has all eight of the corrected list's columns,
as it still does once a spreadsheet has saved it again in UTF-8. Any other file, or one that can't be
read, is left alone, and the run is refused. Standard output, pipes and devices are simply written to.

## The input files
The inputs are CSV in UTF-8, with a header row. Columns can be in any order, and others are ignored.

| File | Columns | A row says |
|-|-|-|
| `--catalog` | `model,carton,quantity,has_finish` | One piece of this model takes this many cartons with this code. `has_finish` is `yes`, or `no` for something like a hardware pack. |
| `--order` | `model,finish,quantity,price` | The buyer wants this many, at this price each, as in `240` or `275.50`. |
| `--packing-list` | `barcode,carton,finish,container`, and optionally `damaged` and `status` | This one carton has this code and finish, and is meant for this container. `damaged` is `yes`, or else `no` or blank. The only `status` that matters is `damaged`. |
| `--containers`, optional | `container,capacity,sealed` | This container holds this many cubic metres. `sealed` is `yes` or `no`. |
| scans, in one or more files | `time,barcode,container,action` | At a time such as `2027-01-07 14:30:05`, the carton was put in (`load`) or taken off (`unload`). |

Names and barcodes match whatever their case, the kind or number of spaces between their words, and
the way that an accent was typed, as in "hòe" and "hoè". Five invisible characters, such as the
zero-width space, are ignored, in headings too. NOTES.md has the exact rules.

Scan files may overlap, as two exports from one scanner do. If a carton is scanned off a container before
it's loaded there, it counts as aboard, and the report warns that a clock may be wrong. Scanning it off
and on again settles that, once any time in the future has been corrected in its file.

In CSV, two lone `"`, such as ditto marks, make one cell of all that's between them. So a scan file is
refused if a cell has both a line break and enough of the file's separators for a whole row, which is one
fewer than its columns. Other cells may have several lines.

## Damaged cartons
To write a carton off, put `yes` in its `damaged` cell on the packing list. It then completes no piece,
and the advice uses a sound carton instead, or says that one is to be found. It's left out of the
differences and of its container's count of listed cartons, and goes in a table of its own:

    Written off as damaged
      Carton       Count  Barcodes
      RAILS (oak)      2  R2 R1

Once it's off the container, it needs no attention and isn't on the corrected list. While the scans
say that it's aboard, it takes up room and is reported as stranded, so the exit code is 1. It also has
a row on the corrected list, with the status `damaged`. On any packing list, that status writes a carton
off, whatever its `damaged` cell says.

So that none is sealed in, the summary counts those that are aboard, as in "2 stranded cartons
(1 damaged)", and another table says where they are. It includes containers that are already sealed.

    Damaged cartons still aboard
      Container  Carton       Barcodes
      C1         RAILS (oak)  R1

A packing list with no `damaged` column is refused if a heading's letters contain "damage", as those of
`Damaged?` do. Beside a real `damaged` column, such a heading is ignored.

## Seals, space and the loading plan
With `--containers`, the advice leaves sealed containers alone, adds only what there's room for, and
sends each piece where most of its cartons are aboard or listed. NOTES.md has the exact rules. The
catalog then needs a `volume` column, for one carton. Volumes and capacities are cubic metres, from
0.001 to 1000, with at most three decimals.

    Space in cubic metres
      Container  Sealed  Capacity  Loaded  To load
      C1         yes       28.000   0.650    0.000
      C3         no        28.000   0.000    0.405

"To load" is what "Load these" adds. Missing pieces that fit nowhere are listed under "No open
container has room for these".

## The searches
When cartons fit several pieces, the command searches for their best use. Every run has three searches.
1. The first finds the most valuable ordered pieces that the loaded cartons make.
2. The second makes as many extra pieces as it can from the cartons that are left.
3. The third finds the most valuable missing pieces that the spare cartons could complete.

They usually take milliseconds, and a whole run of 110,000 cartons in 200 containers takes about a second.
Each may take about 5 seconds, or N with `--effort N`. One that stops early gets up to as long again to
improve its answer, a few containers at a time.

With room to spare, `--containers` adds little time: 11,000 cartons, half loaded into 20 containers, take
about 0.03 seconds, unless one of those three is slow. When room is short, a fourth search finds the most
valuable pieces that fit. With improving its answer, it gets up to two and a half times `--effort`.

## Limits
**A search may stop early.** The report then says so, though the corrected list doesn't. Its pieces are
still complete, but some that it calls missing may really be aboard.
- Several order lines for one product can cause this with eight containers, or even three. **Merge the
  lines that have the same product and price,** by adding up their quantities.
- It can also happen if many models have no carton of their own, or if there are dozens of containers and
  they hold more than the order.
- The fourth search often stops early, even with a few containers. Part of its time goes on moving pieces
  back to where the placing rule in NOTES.md would put them, if that costs no worth. If that part runs out,
  some may stay elsewhere, and there's no warning of those.

**Some mistakes in the input go unnoticed.**
- A wrong clock is missed if the scans still tell a consistent story, as they do if an early unload looks
  like a second beep of a previous one. It's also missed if the scan that follows the early unload is a
  load into another container.
- Only scan files are checked for ditto marks. In the other files they can hide a row, with no warning.
- A column about damage that's headed by another word, such as `broken`, or a misspelling, such as
  `damged`, is ignored, and its cartons count as sound.
- Only five invisible characters are ignored. Others, such as the left-to-right mark U+200E, still split
  a name, so the report can show an extra "Bed (oak)" and a missing "Bed (oak)".

**Room is only a volume,** and says nothing of shape or weight.
- The report doesn't mark an overfull container, and the exit code may still be 0. Compare "Loaded" with
  "Capacity" yourself.
- Space that the advice would free isn't room, so that the advice can be followed in any order. A piece may
  therefore be said to have no room, though it would fit once a carton has been moved out. Run the command
  again after the moves.
- A carton aboard whose barcode or code is unknown counts as the catalog's largest, so a larger one can
  still lead to an overload.

**The corrected list and `--out` need some care.**
- The corrected list knows nothing of cartons that weren't loaded, sound or damaged. If it's reused, the
  advice says that they're to be found, and they're `unknown` if they're loaded later. So keep to the full
  packing list until loading is over.
- Sending the report to the `--out` file, as in `--out out.csv > out.csv`, loses the report with no
  warning. The file then has only the corrected list.
- The file at `--out` is checked before the searches, so one that another program puts there during the
  run isn't noticed.

## What's proved and what's only tested
Finding the files' rows and columns, reading their cells, matching names, printing the report and
writing the CSV are only tested. The proofs and checks below go by what was read.

**These are proved,** for runs that finish. No proof says that a run can't stop at a failed check.
- **The scans.** Each row becomes one scan. They're put in time order, with ties in the order given.
  A scan is left out only if the same scan is kept from another file. That all such copies are found
  is only tested.
- **Where the cartons are.** Each is in the container that it was last loaded into, unless it was
  then scanned off that container. It's one carton, however often it was scanned. "Last" goes by the
  scanners' clocks, and a wrong clock may raise no doubt.
- **The corrected list.** Every loaded carton has exactly one row, and no other carton has one. The
  row has the carton's container, code, finish and listed container, its piece's number and model,
  and the right one of the five statuses.
- **The advice.** Every ordered piece that wasn't counted is either in the advice or, with
  `--containers`, said to have no room. The cartons listed for a piece complete it, together with
  those already in its container. Each barcode that's named is of the right kind, and is where the
  advice says. No carton is relied on twice, or taken from an ordered piece. It isn't proved that "to
  be found" and "no room" are said only when they have to be.
- **Damaged cartons.** The advice never fetches one, or counts on one that's aboard. Each is written
  off exactly once, under its own code and finish, and no sound carton is written off. Each that's
  aboard is among the "Damaged cartons still aboard" exactly once, under the container that holds it,
  and no other carton is. Those rows' order, and the count in the summary, are only tested.
- **The file at `--out`.** The list is only written after the run has found that file to be missing,
  empty, not a regular file, a standard stream or a corrected list. Recognizing the last two is only
  tested.
- **Doubtful scans.** A scan that repeats a carton's previous one is a second beep, however much later
  it comes. src/doubt_rules.stet has the exact rule, from which these follow:
  - A carton is in doubt if it counts as aboard although its last scan was an unload.
  - It's in doubt if another scan with the same time as its last would have moved it.
  - It's in doubt if it was scanned off a container while it wasn't loaded, and has since only been
    loaded into that container, unless that unload was a second beep.
  - It isn't in doubt if it was only loaded from the dock and taken off the container that it was in,
    at different times, with or without second beeps.
- **The exit code.** Unless the input is refused or the output can't be written, it's 0 if the counted
  pieces are exactly the order, nothing is stranded and no scan is in doubt, and otherwise 1.

**These are checked on every run,** as each piece is counted. It's proved that no piece can skip them.
- A piece has all of its cartons, in one container and with matching finishes.
- No carton is in two pieces, or twice in one, and no damaged carton is in any.
- No line of the order is counted as getting more than its quantity, or a different product.

**These are checked on every run with `--containers`.** It's proved that no advice can skip them.
- Each piece to be loaded has an open container, and no carton is fetched from a sealed one.
- Each container has room for all that the advice adds to it, including the cartons to be found. That
  goes by the catalog's volumes, and takes an unknown carton to be the catalog's largest.

**The rest is only tested.** The tests check the following.
- The pieces are the most valuable choice, and none can be made from the stranded cartons.
  The tests compare this with trying every choice, on small shipments. On twelve larger ones that
  were loaded exactly to the order, a search that stops early has to find 99% of the pieces.
- The pieces under "Load these" are the most valuable that listed cartons could complete, and
  need no carton that has to be found.
- With `--containers`, those are the most valuable pieces that fit, they depart from the placing rule
  only for more worth, they take the right cartons, and a piece is said to have no room only if it has
  none. The tests compare this with a slow model on thousands of small shipments, and follow the printed
  advice on 1,000.
- Giving `--containers` changes no count, no exit code and nothing in the corrected list.
- The report's text is right. On 1,000 drawn shipments, each with its own catalog, its totals, containers,
  stranded barcodes and differences are compared with the corrected list, and its tables of damaged
  cartons with the shipment. The advice is then followed as it's printed, and a second run has to find
  at least the promised worth, and then the whole order.
- Writing off cartons that aren't loaded gives the same counts, advice, corrected list and exit
  code as deleting their rows, on 1,000 drawn shipments. The tests of the report's text and against the
  slow model of `--containers` also run with damaged cartons, loaded or not.
- Excerpts of a scan file, given with it in any order, change no count and no doubt.
- Ditto marks in a column of a scan file lose no scan without a refusal, on 4,000 drawn files.
- Names match as they should. On 500 drawn shipments, retyping every name changes no count and no exit
  code. Every pair of Vietnamese vowels is tried with every tone, and only the moved marks of "oa", "oe"
  and "uy" match.
- So do headings. On 300 drawn shipments, retyping every heading changes no answer. Each of 1,000
  drawn headings about damage either writes its carton off or is refused.
- The catalog, the order, the packing list and the containers are read correctly, and the list is saved
  and reads back as a packing list. On 500 drawn shipments, that keeps each loaded carton's write-off.
- A write that fails, is killed or loses power leaves the old corrected list or the new one, whole.

## Changing the program
[AGENTS.md](AGENTS.md) has a map of the modules and the tests, and [NOTES.md](NOTES.md) has the rules that
the program has to keep.
