# Notes

## Open questions about the spec
None.

## Rules that must always hold
1. A piece counts only when all of its cartons are in one container and their finishes match.
2. A carton, shared or not, completes only one piece.
3. Scanning a carton twice never adds stock, and a carton that was taken back off isn't counted.
4. Every loaded carton is on the corrected list exactly once, under the container that holds it.
5. The buyer is never counted as getting more pieces than were ordered.
6. Loading the cartons that are listed as missing really completes the pieces that they're listed
   for, and breaks up no ordered piece.
7. A carton that's scanned off a container while it isn't loaded, other than by a second beep, and
   after that is only loaded into that container, is never counted without a warning.
8. A carton that's only loaded from the dock and taken off its own container, at different times, with
   or without second beeps, raises no doubt.
9. Retyping a name in any way that still matches changes no count and no exit code. Finishes that
   differ in a letter or a tone never match.
10. With `--containers`, following all or part of the advice, in any order, never touches a sealed
    container, and never loads one beyond its capacity.
11. Every missing piece is in exactly one of the advice's tables.
12. For accepted input, `--containers` changes no count, no exit code and nothing in the corrected list.
13. No piece that's counted or advised relies on a damaged carton.
14. Every damaged carton is under "Written off as damaged" exactly once.
15. For accepted input with no damaged carton, the `damaged` column changes no answer.
16. A run replaces a file only if it's empty or is a corrected list.
17. A carton that's damaged on the corrected list is still written off when that list is reused.
18. A damaged carton that's aboard keeps its row on the corrected list, takes up room, counts as
    stranded and gives exit 1.
19. Every damaged carton that's aboard is under "Damaged cartons still aboard" exactly once, under the
    container that holds it, and no other carton is.

## Other rules that a user would notice
- Names, which are models, carton codes, finishes, containers and barcodes, match whatever their case,
  and whether or not an accent was typed as a separate character. They're shown as first spelled.
  Accents count, so "Sồi" and "Soi" are different finishes.
- U+200B, U+200C, U+200D, U+2060 and U+FEFF are ignored anywhere in a name, and left out of the report
  and the corrected list. A name or a row with only those and spaces is blank.
- Inside a name, any run of white space matches one space. "lightoak" isn't "light oak".
- In "oa", "oe" and "uy", the tone mark may be on either vowel. "hòe", "hóe" and "hoe" are three names.
  Other pairs, such as "oă", have to have it on the same vowel.
- The catalog says which carton codes have a finish. A blank finish never matches every finish.
- A time with no offset is Vietnam's (+07:00). Scans with the same time stay in the order given.
- The same scan with the same time in two files is one scan that was exported twice. So if one file has
  a load and then an unload at that time, and another has just the load, the carton isn't counted, and
  is reported as doubtful.
- A file's scans of one carton at one time are ignored as copies if another file has them all, in the
  same order, apart from double beeps. If each has all of the other's, the one given first is kept.
- Loading a carton into a second container takes it out of the first, and is reported as doubtful.
- A carton that's scanned off a container that it isn't in stays where it was, and is reported as
  doubtful.
- A doubt about a carton is dropped once a later, consistent scan settles it, as scanning it off and
  on again does. A scan settles nothing if it repeats the carton's previous one, or has its time.
- If a carton is in doubt because it was scanned off a container while it wasn't loaded, a later load
  into that container counts but doesn't settle the doubt, which then says that a clock may be wrong.
  It still names the unload, and is settled or replaced like any other. A later load into a different
  container does settle it. A load into the same one, at the time of the unload or of its second beep,
  is reported as a tie.
- Only a carton's latest doubt is kept, so a second stray unload hides the first. One that isn't loaded,
  and is scanned off C1, then off C2, and is then loaded into C1, counts with no warning.
- A carton whose barcode isn't on the packing list counts as stranded, and completes nothing.
- A listed carton may have no container yet, or a code that no model uses.
- The input is refused, and nothing is written, if two listed barcodes match, the order names a model
  that isn't in the catalog, a finish is missing or is given where the catalog has none, or `--out`
  is one of the inputs. So is a price with three decimals, since 12.500 may mean 12,500.
- For `--out`, a file is empty only if it has no bytes. A list can't be read, and so is kept, if any of
  it isn't UTF-8, or it has one of its eight columns twice. Its rows aren't otherwise looked at.
- A scan file's header is checked for a swallowed row too. The line given is where the cell's row begins.
- When shared cartons run short, they go to the pieces that are worth the most on the order, even if
  cheaper pieces would be more numerous. The search for those may stop early, with a warning.
- The order may have several lines for one product, and a price may be 0. Between choices of equal
  value, the one with the most free pieces is taken, unless their number times the order's value in
  cents is about 2^63 or more. Otherwise either may be, but the same files give the same answer.
- A complete piece that nobody ordered is shown as extra. It has no value, and doesn't count against
  the order.
- Extra pieces are made from what the ordered ones leave, and as many as possible.
- Among cartons of one kind, those that weren't listed for their container are left over first.
- Without `--containers`, a missing piece is completed in the container that has most of its cartons
  with a finish, and then most of its cartons, whether or not it has room.
- Missing cartons come first from those that aren't loaded, and then from other containers, where
  they may be stranded or in an extra piece.
- The advice doesn't break up a cheap ordered piece even to complete a far dearer one (rule 6). The
  carton that the dearer one lacks is listed as "to be found".
- Without `--containers`, the advice treats unloaded cartons of one kind as alike, whichever container
  they were listed for, and says "any one" container for a piece that has nothing aboard.
- Each run shares out the cartons afresh. After only some of the advice has been followed, it may
  count other pieces than those promised, if they're worth as much or more, or its search stops early.
- A carton that's listed with no container differs from the packing list only while it isn't loaded.
- In the corrected list, a cell that a spreadsheet would run, or change as a number, such as =A1 or
  007, gets a ' before it. Such a ' is ignored in any input, so the list can be the next run's packing
  list, once its unknown cartons have been given codes. The list may also put one after a tab or a line
  break, so it's ignored after any space too, and "Bed '-L" matches "Bed -L".
- Other codes get no ', even those such as MAR12 or DEC-01 that a spreadsheet may turn into dates.
- In the report's lists, a barcode that has a space, a comma or a quote is put in quotes.

### Damaged cartons
- A `damaged` cell is `yes` or `no`, in any case, and one that looks blank means no. Anything else is
  refused, as is a second such column. The rest of a damaged carton's row is checked like any other, so
  with `--containers` its container needs a row.
- If a carton's `status` is `damaged`, its `damaged` cell isn't read, so even `crushed` is accepted there.
  A second `status` column is refused.
- A damaged carton isn't at hand for any container. What the sound ones can't supply is "to be found".
- Wherever it is, it's left out of the differences and of its container's count of listed cartons. The
  container keeps its section even if that count is then 0.
- "Written off as damaged" comes between the differences and the doubtful scans, with a row for each code
  and finish. Rows and barcodes follow the order of the damaged cartons on the packing list.
- "Damaged cartons still aboard" comes straight after it, with a row for each container, code and finish.
  Its order is that of just those cartons on the packing list.
- A damaged carton that isn't aboard needs no attention, so it isn't in the summary and doesn't change
  the exit code. A damaged carton's scans are doubted like any other's.

### With `--containers`
- A sealed container's pieces aren't counted first. If a sealed container and an open one each hold a
  bed, and one is ordered, the sealed one's may be called extra. The open one's cartons are then not spare.
- The input is refused for a bad cell, two volumes for one carton code, a container that's given twice,
  or a missing one that's on the packing list or holds a carton. One that was only scanned, and is now
  empty, may be left out. Other files' spellings of a container win.
- Room is capacity less everything aboard, and an exact fit is allowed. An overfull container just has
  no room. A carton with an unknown barcode or code counts as the catalog's largest, or as nothing if
  the catalog is empty.
- "Load these" has the most valuable set of pieces that fits. Even if its search stops early, it leaves
  out no piece that the unused cartons and room could complete.
- A spare carton is at hand for a container if it's aboard it, or is listed for it and not loaded.
- Dearest first, and in the order's own order at one price, each piece goes to the open container, of
  those with room for what it would add, that has most of its cartons with a finish at hand. Ties go to
  most cartons at hand, then most aboard, then the first in the file.
- "Load these" departs from that only to load more worth, so never for the sake of a free piece. If it
  has to depart, the dearest pieces keep the best containers that they can, and free pieces go in last,
  in the order's order, even if others would be more numerous.
- A piece takes its cartons at hand, those aboard first. Once all of its table's pieces have theirs,
  the rest come from those that aren't loaded, and then from other open containers.
- The other missing pieces are then placed by the same rule, with no departures, in the room that's
  left. A carton that's to be found takes room too. Those that fit nowhere are listed under "No open
  container has room for these", with one row per order line, dearest first.
- A line's pieces that lack the same cartons in one container share a row, where the first of them is.
