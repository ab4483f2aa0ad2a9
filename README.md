# Whole Furniture in the Container

Compares carton loading scans with a furniture order, and works out how many complete pieces each
shipping container really holds. It prints a report for the loading foreman, with the stranded
cartons and the missing ones that would complete the most valuable pieces, and it writes a corrected
packing list.

    stet release -o out/whole-furniture
    cd example
    ../out/whole-furniture --catalog catalog.csv --order order.csv \
      --packing-list packing-list.csv --out corrected.csv scans.csv

That prints [example/report.txt](example/report.txt), which includes:

    Complete: 3 of 5 ordered pieces, worth 1,090.00 of 1,975.50.
    Needs attention: 2 missing pieces, 5 stranded cartons, 1 doubtful scan.

    Load these to complete the most valuable pieces
      Pieces                       Worth  Container  Missing                  Where they are
      1 x Sapa wardrobe (walnut)  610.00  CONT-2     1 x SAPA-DOORS (walnut)  V12 in CONT-1
                                                     1 x HARDWARE             V16 not loaded

It exits with 0 if the containers hold exactly the order and no scan is in doubt, 1 if something
needs attention, 2 for a mistake in the input, and 3 if the output couldn't be written.

## The files
The inputs are CSV in UTF-8, with a header row. Columns can be in any order, and others are ignored.

| File | Columns | A row says |
|-|-|-|
| `--catalog` | `model,carton,quantity,has_finish` | One piece of this model takes this many cartons with this code. `has_finish` is `yes`, or `no` for something like a hardware pack. |
| `--order` | `model,finish,quantity,price` | The buyer wants this many, at this price each, as in `240` or `275.50`. |
| `--packing-list` | `barcode,carton,finish,container`, and optionally `damaged` and `status` | This one carton has this code and finish, and is meant for this container. `damaged` is `yes`, or else `no` or blank. The only `status` that matters is `damaged`. |
| `--containers`, optional | `container,capacity,sealed` | This container holds this many cubic metres. `sealed` is `yes` or `no`. |
| scans, in one or more files | `time,barcode,container,action` | At a time such as `2027-01-07 14:30:05`, the carton was put in (`load`) or taken off (`unload`). |

Names and barcodes match whatever their case, the kind or number of spaces between their words, and
the way that an accent was typed, as in "hòe" and "hoè". Five invisible characters, such as the
zero-width space, are ignored, in headings too. NOTES.md has the exact rules.

Scan files may overlap, as two exports from one scanner do.

In CSV, two lone `"`, such as ditto marks, make one cell of all that's between them. So a scan file is
refused if a cell has both a line break and enough of the file's separators for a whole row, which is one
fewer than its columns. Other cells may have several lines. The other files aren't checked for this, so
ditto marks there can still hide a row, with no warning.

If a carton is scanned off a container before it's loaded there, it counts as aboard, and the report
warns that a clock may be wrong. Scanning it off and on again settles that, once any time in the
future has been corrected in its file. A wrong clock goes unnoticed if the scans still tell a
consistent story, as they do if the early unload looks like a second beep of a previous one. It's also
missed if the scan that follows the early unload is a load into another container.

The corrected list has a row for each loaded carton. The cartons of one piece share a `piece`
number. `status` is `ordered`, `extra` (in a complete piece beyond the order), `stranded`,
`unknown` (the barcode isn't on the packing list), or `damaged` (written off, but still aboard).

The corrected list can be the next run's packing list, and keeps its write-offs. **But it knows nothing
of cartons that weren't loaded,** sound or damaged. The advice then says that they're to be found, and
they're `unknown` if they're loaded later. So keep to the full packing list until loading is over.

`--out` only replaces a file that's empty, or whose header has all eight of the corrected list's columns,
as it still does once a spreadsheet has saved it again in UTF-8. Any other file, or one that can't be
read, is left alone, and the run is refused. Standard output, pipes and devices are simply written to.

When cartons fit several pieces, a search finds their most valuable use. That usually takes
milliseconds, and a whole run of 110,000 cartons in 200 containers takes about a second. The search
may stop early if many models have no carton of their own, or if there are dozens of containers and
the order is exceeded or has several lines for a product. The report then says so. Its pieces are
still complete, but some that it calls missing may really be aboard. Each of a run's three searches
gets about 5 seconds, or N with `--effort N`. One that stops early gets up to as long again to improve
its answer, a few containers at a time.

## Damaged cartons
To write a carton off, put `yes` in its `damaged` cell on the packing list. It then completes no piece,
and the advice uses a sound carton instead, or says that one is to be found. It's left out of the
differences and of its container's count of listed cartons, and goes in a table of its own:

    Written off as damaged
      Carton       Count  Barcodes
      RAILS (oak)      2  R2 R1

Once it's off the container, it needs no attention and isn't on the corrected list. While the scans
say that it's aboard, it takes up room and is reported as stranded, so the exit code is 1. It also has
a row on the corrected list, with the status `damaged`. On any packing list, that status writes a carton
off, whatever its `damaged` cell says.

So that none is sealed in, the summary counts those that are aboard, as in "2 stranded cartons
(1 damaged)", and another table says where they are. It includes containers that are already sealed.

    Damaged cartons still aboard
      Container  Carton       Barcodes
      C1         RAILS (oak)  R1

A packing list with no `damaged` column is refused if a heading's letters contain "damage", as those of
`Damaged?` do. Beside a real `damaged` column, such a heading is ignored. Other words, such as `broken`,
and misspellings, such as `damged`, go unnoticed, and their cartons count as sound.

## Seals, space and the loading plan
With `--containers`, the advice leaves sealed containers alone, adds only what there's room for, and
sends each piece where most of its cartons are aboard or listed. NOTES.md has the exact rules. The
catalog then needs a `volume` column, for one carton. Volumes and capacities are cubic metres, from
0.001 to 1000, with at most three decimals.

    Space in cubic metres
      Container  Sealed  Capacity  Loaded  To load
      C1         yes       28.000   0.650    0.000
      C3         no        28.000   0.000    0.405

"To load" is what "Load these" adds. Missing pieces that fit nowhere are listed under "No open
container has room for these".

Space that the advice would free isn't room, so that the advice can be followed in any order. A piece
may therefore be said to have no room, though it would fit once a carton has been moved out. Run the
command again after the moves. Room is only a volume, and says nothing of shape or weight.

With room to spare, the option adds little time: 11,000 cartons, half loaded into 20 containers, take
about 0.03 seconds, unless one of the three searches above is slow. When room is short there's a fourth
search, which often stops early, even with a few containers. With improving its answer, it gets up to
two and a half times `--effort`. Part of that goes on taking back departures from the placing rule that
load no more worth. If that part runs out, some may remain, and there's no warning of those.

## How sure it is
Finding the files' rows and columns, reading their cells, matching names, printing the report and
writing the CSV are only tested. The proofs and checks below go by what was read.

**Proved,** for runs that finish. No proof says that a run can't stop at a failed check.
- **The scans.** Each row becomes one scan. They're put in time order, with ties in the order given.
  A scan is left out only if the same scan is kept from another file. That all such copies are found
  is only tested.
- **Where the cartons are.** Each is in the container that it was last loaded into, unless it was
  then scanned off that container. It's one carton, however often it was scanned. "Last" goes by the
  scanners' clocks, and a wrong clock may raise no doubt.
- **The corrected list.** Every loaded carton has exactly one row, and no other carton has one. The
  row has the carton's container, code, finish and listed container, its piece's number and model,
  and the right one of the five statuses.
- **The advice.** Every ordered piece that wasn't counted is either in the advice or, with
  `--containers`, said to have no room. The cartons listed for a piece complete it, together with
  those already in its container. Each barcode that's named is of the right kind, and is where the
  advice says. No carton is relied on twice, or taken from an ordered piece. It isn't proved that "to
  be found" and "no room" are said only when they have to be.
- **Damaged cartons.** The advice never fetches one, or counts on one that's aboard. Each is written
  off exactly once, under its own code and finish, and no sound carton is written off. Each that's
  aboard is among the "Damaged cartons still aboard" exactly once, under the container that holds it,
  and no other carton is. Those rows' order, and the count in the summary, are only tested.
- **The file at `--out`.** The list is only written after the run has found that file to be missing,
  empty, not a regular file, a standard stream or a corrected list. Recognizing the last two is only
  tested. A file that another program puts there during the run isn't noticed.
- **Doubtful scans.** A scan that repeats a carton's previous one is a second beep, however much later
  it comes. src/doubt_rules.stet has the exact rule, from which these follow:
  - A carton is in doubt if it counts as aboard although its last scan was an unload.
  - It's in doubt if another scan with the same time as its last would have moved it.
  - It's in doubt if it was scanned off a container while it wasn't loaded, and has since only been
    loaded into that container, unless that unload was a second beep.
  - It isn't in doubt if it was only loaded from the dock and taken off the container that it was in,
    at different times, with or without second beeps.
- **The exit code.** Unless the input is refused or the output can't be written, it's 0 if the counted
  pieces are exactly the order, nothing is stranded and no scan is in doubt, and otherwise 1.

**Checked on every run,** as each piece is counted. It's proved that no piece can skip these checks.
- A piece has all of its cartons, in one container and with matching finishes.
- No carton is in two pieces, or twice in one, and no damaged carton is in any.
- No line of the order is counted as getting more than its quantity, or a different product.

**Checked on every run with `--containers`.** It's proved that no advice can skip these checks.
- Each piece to be loaded has an open container, and no carton is fetched from a sealed one.
- Each container has room for all that the advice adds to it, including the cartons to be found. That
  goes by the catalog's volumes. A carton aboard whose barcode or code is unknown counts as the
  catalog's largest, so a larger one can still lead to an overload.

**Only tested:**
- That the pieces are the most valuable choice, and that none can be made from the stranded cartons.
  The tests compare this with trying every choice, on small shipments. On twelve larger ones that
  were loaded exactly to the order, a search that stops early has to find 99% of the pieces.
- That the pieces under "Load these" are the most valuable that listed cartons could complete, and
  need no carton that has to be found.
- With `--containers`, that those are the most valuable pieces that fit, that they depart from the
  placing rule only for more worth, which cartons they take, and that a piece is said to have no room
  only if it has none. The tests compare this with a slow model on thousands of small shipments, and
  follow the printed advice on 1,000.
- That `--containers` changes no count, no exit code and nothing in the corrected list.
- The report's text. On 1,000 drawn shipments, each with its own catalog, its totals, containers,
  stranded barcodes and differences are compared with the corrected list, and its tables of damaged
  cartons with the shipment. The advice is then followed as it's printed, and a second run has to find
  at least the promised worth, and then the whole order.
- That writing off cartons that aren't loaded gives the same counts, advice, corrected list and exit
  code as deleting their rows, on 1,000 drawn shipments. The tests of the report's text and against the
  slow model of `--containers` also run with damaged cartons, loaded or not.
- That excerpts of a scan file, given with it in any order, change no count and no doubt.
- That ditto marks in a column of a scan file lose no scan without a refusal, on 4,000 drawn files.
- Matching names. On 500 drawn shipments, retyping every name changes no count and no exit code. Every
  pair of Vietnamese vowels is tried with every tone, and only the moved marks of "oa", "oe" and "uy"
  match.
- Matching headings. On 300 drawn shipments, retyping every heading changes no answer. Each of 1,000
  drawn headings about damage either writes its carton off or is refused.
- Reading the catalog, the order, the packing list and the containers, saving the list, and reading it
  back as a packing list. On 500 drawn shipments, that keeps each loaded carton's write-off.
- That a write that fails, is killed or loses power leaves the old corrected list or the new one, whole.
