# Reviews

## 2027-01-08, of commit 45e272b
One bug, which needs an unusual heading. None was found in the counting, the advice or the speed.

### What was tried
- 20,000 small shipments against a separate model that tries every choice, with and without
  `--containers`, with damaged cartons, free pieces and seals, and some with `--effort 0`. The worth,
  the corrected list, the advice, the written-off table and the exit code all agreed.
- 5,000 middling shipments, most of them short of room, and 56 larger ones, of up to 580,000 cartons,
  1,000 containers or 10,000 order lines. None panicked, and the slowest took 15 seconds.
- 5,000 sets of odd names, with quotes, formulas and line breaks, reading the corrected list back.
- Odd prices, times and headings, the largest numbers, a scan file given twice, piped or with a broken
  row, and `--out` as a link to an input, as standard output and in a missing folder.

### Bugs
**1. An invisible character in the `damaged` heading makes every damaged carton count as sound.**

    catalog                            order
      model,carton,quantity,has_finish   model,finish,quantity,price
      Bed,HEAD,1,yes                     Bed,oak,1,240
      Bed,HW,1,no
    scans
      time,barcode,container,action
      2027-01-07 08:00,H1,C1,load
      2027-01-07 08:01,P1,C1,load
    packing list, with U+200B after "damaged"
      printf 'barcode,carton,finish,container,damaged\xe2\x80\x8b\nH1,HEAD,oak,C1,yes\nP1,HW,,C1,\n'

- *Right answer:* 0 of 1 pieces, H1 written off and exit 1, as without that character, or else a refusal.
  The heading reads `damaged` on screen, and no piece may rely on a damaged carton (rule 13). The same
  character is ignored in a name, and in a required heading it gets the file refused.
- *What it did:* "Complete: 1 of 1 ordered piece", exit 0, H1 `ordered` on the corrected list, and no
  "Written off as damaged" table or warning. If H1 is then scanned off, the advice is to load it again.
- U+FEFF before the heading does the same. `paste -d, list.csv damaged.csv` puts one there if the second
  file starts with a byte-order mark, as a spreadsheet's UTF-8 export does.

### For the owner to decide
These follow README.md or NOTES.md, or aren't ruled out by them, but each could hurt. All were seen.
1. **Reusing the corrected list forgets the damage.** With the files above and a plain heading, H1 gets
   the status `damaged`. Given back as the packing list, that file gives 1 of 1 pieces and exit 0, with no
   warning. Should the status be read back, or such a list be refused?
2. **A heading such as `Damaged?` is ignored,** like any other column, with the same result as bug 1.
   Should a near miss be refused?
3. **Nothing tells the foreman to take a damaged carton off.** It's under "Stranded" like a sound one,
   and the written-off table doesn't say where it is. If it takes the room that its replacement needs,
   the piece is under "No open container has room for these", though a swap would complete it. It also
   stays on the corrected list, against the ticket, as NOTES.md's open question says.
4. **A wrong clock can still ship a carton that's on the dock, with exit 0 and no doubt.** In each of
   these, the scans are in the clocks' order, and the unload in italics really came last.
   - Load C1 08:00, unload C1 08:05, *unload C1 09:00*, load C1 10:00. The second unload passes for a
     second beep, 55 minutes after the first. Should a second beep have a time limit?
   - *Unload C1 08:00*, unload C2 08:05, load C1 09:00.
5. **Leaving out the name after `--out` destroys a scan file.** `--out scans*.csv`, with two files,
   replaces the first with the corrected list, and reports on the second alone. Should `--out` refuse to
   replace a file that isn't a corrected list?
6. **A search that stops early can fault a flawless shipment.** Ten containers loaded exactly to an order
   for 64 models, made of 8 headboards and 8 frames, gave 1,248 of 1,250 pieces and exit 1. With 16 such
   models, and three empty containers that exactly fit their packing list, one piece had "no room". Both
   reports say that the search stopped early, but the corrected list carries no such warning.
7. **An unknown carton is taken to be no larger than the catalog's largest.** The advice fills the
   container to the litre on that guess, and the space table doesn't mark it as one.
8. **Other invisible characters still split a name.** With U+200E after one carton's "oak", the report
   shows an extra "Bed (oak)" and a missing "Bed (oak)", and says that a headboard is to be found.

## 2027-01-08, second review, of commit 0060eaa
No new bug. The code is as it was for the review above, so its bug and its questions are still open.

### What was tried
- 80,000 histories of one carton, of up to five scans with ties and second beeps, cut into two
  overlapping exports in either order, or shared between two scanners. Every carton that ended up in the
  wrong place was reported as doubtful.
- 600 partly loaded shipments whose packing list fits the containers exactly, or with 5% to spare. None
  had a piece with "no room" or a carton "to be found".
- 600 orders with several lines for a product, against the same orders with those lines merged (see 3).
- 1,500 shipments of 2 to 8 containers, and about 70 runs for time and memory, with up to 24,000 order
  lines or 2,500 models, and `--effort` up to 60. None panicked. At the default effort the slowest took
  8 seconds and the largest 1.9 GB. With `--effort 30`, one run went from 0.14 GB to 2.9 GB.
- Files with other separators, encodings and line ends, stray quotes, control characters, a total row,
  a last row cut short, or two files joined into one.
- `--out` as a hard link to an input, as the file behind `/dev/stdin`, as a folder and over a size
  limit, and a full or closed standard output. Each gave exit 2 or 3, and the failed write kept the old list.

### For the owner to decide
These follow README.md or NOTES.md, or aren't ruled out by them, but each could hurt. All were seen.
The small cases use the catalog, order and scans of the bug above, with H1 and P1 sound and listed for C1.
1. **A scan dated in the future can ship a carton that's on the dock, with exit 0 and no doubt.** P1 is
   loaded at 08:01, scanned again by a scanner whose year is 2072, and taken off at 09:00. The result is
   1 of 1 pieces. This is README.md's "consistent story". Should a time in the future be doubted?
2. **Ditto marks in an ignored column swallow a scan.** These rows give 1 of 1 pieces and exit 0, since
   the two marks make one valid CSV cell, with the unload inside. It takes a file edited as plain text.
   Should a cell that holds what looks like a row be refused?

       time,barcode,container,action,note
       2027-01-07 08:00,H1,C1,load,wet
       2027-01-07 08:01,P1,C1,load,"
       2027-01-07 09:00,H1,C1,unload,"

3. **Several lines for a product can stop the search with as few as three containers,** where README.md
   says dozens. Of the 600 orders, for 3 to 10 containers and with one price for each product, 62 stopped
   early and 4 lost worth. With the lines merged, none stopped early. The worst count was 752 of 800
   pieces, for 8 containers, 4 models and a line for each piece. Merged, it was 753, in 0.1 seconds.
   The report does warn. Should such lines be counted together, or README.md advise merging them?
4. **The advice breaks up a complete extra piece while a stranded carton would do.** C1 holds an extra
   teak bed, with the hardware P1, and a stranded hardware pack, P2. C3 holds an oak headboard. The advice
   is "P1 in C1", and doesn't say that P1 is part of a bed. It's the same with P2 in C2, and following it
   then strands the teak headboard. Should stranded cartons go first?
5. **The advice moves the carton that's in the right place, and leaves the misloaded one.** C1 holds P1,
   listed for C1, and P2, listed for C2. Both are stranded, and C2's headboard needs one. The advice is
   to move P1, which makes two differences from the packing list, where moving P2 would leave none.
6. **Reusing the corrected list forgets the cartons on the dock.** With only H1 loaded, the next run says
   that the hardware is "to be found". Once P1 is loaded, it's `unknown` and the bed isn't counted.
   NOTES.md offers the list for reuse without saying so.
7. **An overfull container needs no attention.** With 0.410 cubic metres in a capacity of 0.100, the exit
   code is 0 (rule 12), and neither the summary nor the space table marks it. Should the report warn?
8. **`--out out.csv > out.csv` loses the report,** with exit 0. The file has only the corrected list.
