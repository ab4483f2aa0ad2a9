# Notes

## Rules that must always hold
1. A piece counts only when all of its cartons are in one container and their finishes match.
2. A carton, shared or not, completes only one piece. No piece that's counted or advised relies on a
   damaged one.
3. Scanning a carton twice never adds stock, and a carton that was taken back off isn't counted.
4. Every loaded carton is on the corrected list exactly once, under the container that holds it. That
   includes a damaged one, which takes up room, counts as stranded and gives exit 1, and is still written
   off when the list is reused.
5. The buyer is never counted as getting more pieces than were ordered.
6. Every missing piece is in exactly one of the advice's tables. Loading the cartons that are listed for
   it really completes it, and breaks up no ordered piece, even a far cheaper one.
7. A carton that's scanned off a container while it isn't loaded, other than by a second beep, and after
   that is only loaded into that container, is never counted without a warning. The warning names the
   unload and says that a clock may be wrong. But if the load has the time of the unload or of its second
   beep, it's reported as a tie.
8. A carton that's only loaded from the dock and taken off its own container, at different times, with
   or without second beeps, raises no doubt.
9. Retyping a name in any way that still matches changes no count and no exit code. Finishes that
   differ in a letter or a tone never match.
10. With `--containers`, following all or part of the advice, in any order, never touches a sealed
    container, and never loads one beyond its capacity.
11. For accepted input, `--containers` changes no count, no exit code and nothing in the corrected list.
12. Every damaged carton is under "Written off as damaged" exactly once. Each that's aboard, and no other
    carton, is also under "Damaged cartons still aboard" exactly once, with the container that holds it.
13. A run replaces a file only if it's empty or is a corrected list.

## Other rules that a user would notice

### Names
- Models, carton codes, finishes, containers and barcodes are all names, and are shown as first spelled.
  The `--containers` file is read last, so the other files' spellings win.
- An accent may be typed as a separate character, but it counts, so "Sồi" and "Soi" are different names.
  So does a space, so "lightoak" isn't "light oak".
- In "oa", "oe" and "uy", the tone mark may be on either vowel. "hòe", "hóe" and "hoe" are three names.
  Other pairs, such as "oă", have to have it on the same vowel.
- The five invisible characters are U+200B, U+200C, U+200D, U+2060 and U+FEFF. They're left out of the
  report and the corrected list. A name or a row with only those and spaces is blank.
- A blank finish never matches every finish.

### Reading the files
- The input is refused, and nothing is written, if two listed barcodes match, the order names a model
  that isn't in the catalog, a finish is missing or is given where the catalog has none, or `--out`
  is one of the inputs. So is a price with three decimals, since 12.500 may mean 12,500.
- The order may have several lines for one product, and a price may be 0. A listed carton may have no
  container yet, or a code that no model uses.
- A scan file's header is checked for a swallowed row too. The line given is where the cell's row begins.

### Scans and doubts
- A time with no offset is Vietnam's (+07:00).
- A file's scans of one carton at one time are ignored as copies if another file has them all, in the
  same order, apart from double beeps. If each has all of the other's, the one given first is kept. So if
  one file has a load and then an unload at that time, and another has just the load, the carton isn't
  counted, and is reported as doubtful.
- Loading a carton into a second container takes it out of the first. Scanning it off a container that it
  isn't in leaves it where it was. Both are reported as doubtful.
- A later, consistent scan settles a doubt, unless it repeats the carton's previous scan, has its time,
  or is the load in rule 7.
- Only a carton's latest doubt is kept, so a second stray unload hides the first. One that isn't loaded,
  and is scanned off C1, then off C2, and is then loaded into C1, counts with no warning.

### Counting
- When shared cartons run short, they go to the pieces that are worth the most on the order, even if
  cheaper pieces would be more numerous. Between choices of equal value, the one with the most free
  pieces is taken, unless their number times the order's value in cents is about 2^63 or more. Otherwise
  either may be, but the same files give the same answer.
- Extra pieces are made from what the ordered ones leave, and as many as possible. They have no value,
  and don't count against the order.
- A carton whose barcode isn't on the packing list counts as stranded, and completes nothing.
- Among cartons of one kind, those that weren't listed for their container are left over first.

### The advice
- Missing cartons come first from those that aren't loaded, and then from other containers, where
  they may be stranded or in an extra piece. Any that those can't supply are "to be found".
- Without `--containers`, a missing piece is completed in the container that has most of its cartons
  with a finish, and then most of its cartons, whether or not it has room, or in "any one" if it has
  nothing aboard. Unloaded cartons of one kind are alike, whichever container they were listed for.
- Each run shares out the cartons afresh. After only some of the advice has been followed, it may
  count other pieces than those promised, if they're worth as much or more, or its search stops early.

### The report and the corrected list
- A carton that's listed with no container differs from the packing list only while it isn't loaded.
- In the report's lists, a barcode that has a space, a comma or a quote is put in quotes.
- In the corrected list, a cell that a spreadsheet would run, or change as a number, such as =A1 or
  007, gets a ' before it. Codes such as MAR12 or DEC-01 get none, though it may turn them into dates.
- Such a ' is ignored in any input, so the list can be the next run's packing list, once its unknown
  cartons have been given codes. The list may also put one after a tab or a line break, so it's ignored
  after any space too, and "Bed '-L" matches "Bed -L".
- For `--out`, a file is empty only if it has no bytes. A list can't be read, and so is kept, if any of
  it isn't UTF-8, or it has one of its eight columns twice. Its rows aren't otherwise looked at.

### Damaged cartons
- A `damaged` cell may be in any case, and one that only looks blank means no. Anything but `yes` or `no`
  is refused, unless the carton's `status` is `damaged`. A second `damaged` or `status` column is refused.
- A damaged carton's row is checked, and its scans are doubted, like any other's. So with `--containers`,
  its container needs a row.
- A container keeps its section in the report even if all that's listed for it is damaged.
- "Written off as damaged" comes after the differences, with a row for each code and finish. "Damaged
  cartons still aboard" is next, with a row for each container, code and finish, and then the doubtful
  scans. In both, rows and barcodes follow the order of that table's cartons on the packing list.

### With `--containers`
- A sealed container's pieces aren't counted first. If a sealed container and an open one each hold a
  bed, and one is ordered, the sealed one's may be called extra. The open one's cartons are then not spare.
- The input is refused for a bad cell, two volumes for one carton code, a container that's given twice,
  or a missing one that's on the packing list or holds a carton. One that was only scanned, and is now
  empty, may be left out.
- Room is capacity less everything aboard, and an exact fit is allowed. An overfull container just has
  no room. If the catalog is empty, a carton takes none.
- "Load these" has the most valuable set of pieces that fits. Even if its search stops early, it leaves
  out no piece that the unused cartons and room could complete.
- A spare carton is at hand for a container if it's sound, and is aboard it, or is listed for it and not
  loaded. A piece takes its cartons at hand, those aboard first. Once all of its table's pieces have
  theirs, the rest come from those that aren't loaded, and then from other open containers.
- The placing rule: dearest first, and in the order's own order at one price, each piece goes to the open
  container, of those with room for what it would add, that has most of its cartons with a finish at hand.
  Ties go to most cartons at hand, then most aboard, then the first in the file.
- "Load these" departs from that only to load more worth, so never for the sake of a free piece. If it
  has to depart, the dearest pieces keep the best containers that they can, and free pieces go in last,
  in the order's order, even if others would be more numerous.
- The other missing pieces are then placed by the same rule, with no departures, in the room that's
  left. A carton that's to be found takes room too. Those that fit nowhere have one row per order line,
  dearest first.
- A line's pieces that lack the same cartons in one container share a row, where the first of them is.
