# Whole Furniture in the Container

Compares carton loading scans with a furniture order, and works out how many complete pieces each
shipping container really holds. It prints a report for the loading foreman, with the stranded
cartons and the missing ones that would complete the most valuable pieces, and it writes a corrected
packing list.

    stet release -o out/whole-furniture
    cd example
    ../out/whole-furniture --catalog catalog.csv --order order.csv \
      --packing-list packing-list.csv --out corrected.csv scans.csv

That prints [example/report.txt](example/report.txt), which includes:

    Complete: 3 of 5 ordered pieces, worth 1,090.00 of 1,975.50.
    Needs attention: 2 missing pieces, 5 stranded cartons, 1 doubtful scan.

    Load these to complete the most valuable pieces
      Pieces                       Worth  Container  Missing                  Where they are
      1 x Sapa wardrobe (walnut)  610.00  CONT-2     1 x SAPA-DOORS (walnut)  V12 in CONT-1
                                                     1 x HARDWARE             V16 not loaded

It exits with 0 if the containers hold exactly the order and no scan is in doubt, 1 if something
needs attention, 2 for a mistake in the input, and 3 if the output couldn't be written.

## The files
The inputs are CSV in UTF-8, with a header row. Columns can be in any order, and others are ignored.

| File | Columns | A row says |
|-|-|-|
| `--catalog` | `model,carton,quantity,has_finish` | One piece of this model takes this many cartons with this code. `has_finish` is `yes`, or `no` for something like a hardware pack. |
| `--order` | `model,finish,quantity,price` | The buyer wants this many, at this price each, as in `240` or `275.50`. |
| `--packing-list` | `barcode,carton,finish,container` | This one carton has this code and finish, and is meant for this container. |
| scans, in one or more files | `time,barcode,container,action` | At a time such as `2027-01-07 14:30:05`, the carton was put in (`load`) or taken off (`unload`). |

The corrected list has a row for each loaded carton. The cartons of one piece share a `piece`
number. `status` is `ordered`, `extra` (in a complete piece beyond the order), `stranded`, or
`unknown` (the barcode isn't on the packing list).

When shared cartons run short, a search finds their most valuable use. That usually takes
milliseconds, and a whole run of 110,000 cartons in 200 containers takes about a second. If dozens of
models share nearly all their cartons, or dozens of containers hold more than was ordered, the search
may stop early, and the report says so. Its pieces are still complete, but there may be a better
choice. Each of a run's three searches gets about 5 seconds, or N with `--effort N`.

## How sure it is
**Proved,** from the scans in time order to the corrected list's rows:
- Scanning a carton twice never adds stock. Each carton is in the container that it was last loaded
  into, unless it was then scanned off that container.
- Every loaded carton has exactly one row, under its container, and no other carton has one.
- A row's piece number is that of the piece that its carton was counted in.

**Checked on every run,** as each piece is counted. It's proved that no piece can skip these checks.
- A piece has all of its cartons, in one container and with matching finishes.
- No carton is in two pieces, or twice in one.
- No line of the order is counted as getting more than its quantity, or a different product.

**Only tested:**
- That the pieces are the most valuable choice, and that none can be made from the stranded cartons.
  The tests compare this with trying every choice.
- That the missing cartons complete the pieces that they're listed for, and break up no ordered one.
- Reading the files, sorting the scans by time, finding doubtful scans, the report's text, and
  writing the rows as CSV.
