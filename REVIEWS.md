# Reviews

## 2027-01-08, of commit 45e272b
One bug, which needs an unusual heading. None was found in the counting, the advice or the speed.

### What was tried
- 20,000 small shipments against a separate model that tries every choice, with and without
  `--containers`, with damaged cartons, free pieces and seals, and some with `--effort 0`. The worth,
  the corrected list, the advice, the written-off table and the exit code all agreed.
- 5,000 middling shipments, most of them short of room, and 56 larger ones, of up to 580,000 cartons,
  1,000 containers or 10,000 order lines. None panicked, and the slowest took 15 seconds.
- 5,000 sets of odd names, with quotes, formulas and line breaks, reading the corrected list back.
- Odd prices, times and headings, the largest numbers, a scan file given twice, piped or with a broken
  row, and `--out` as a link to an input, as standard output and in a missing folder.

### Bugs
**1. An invisible character in the `damaged` heading makes every damaged carton count as sound.**

    catalog                            order
      model,carton,quantity,has_finish   model,finish,quantity,price
      Bed,HEAD,1,yes                     Bed,oak,1,240
      Bed,HW,1,no
    scans
      time,barcode,container,action
      2027-01-07 08:00,H1,C1,load
      2027-01-07 08:01,P1,C1,load
    packing list, with U+200B after "damaged"
      printf 'barcode,carton,finish,container,damaged\xe2\x80\x8b\nH1,HEAD,oak,C1,yes\nP1,HW,,C1,\n'

- *Right answer:* 0 of 1 pieces, H1 written off and exit 1, as without that character, or else a refusal.
  The heading reads `damaged` on screen, and no piece may rely on a damaged carton (rule 13). The same
  character is ignored in a name, and in a required heading it gets the file refused.
- *What it did:* "Complete: 1 of 1 ordered piece", exit 0, H1 `ordered` on the corrected list, and no
  "Written off as damaged" table or warning. If H1 is then scanned off, the advice is to load it again.
- U+FEFF before the heading does the same. `paste -d, list.csv damaged.csv` puts one there if the second
  file starts with a byte-order mark, as a spreadsheet's UTF-8 export does.

### For the owner to decide
These follow README.md or NOTES.md, or aren't ruled out by them, but each could hurt. All were seen.
1. **Reusing the corrected list forgets the damage.** With the files above and a plain heading, H1 gets
   the status `damaged`. Given back as the packing list, that file gives 1 of 1 pieces and exit 0, with no
   warning. Should the status be read back, or such a list be refused?
2. **A heading such as `Damaged?` is ignored,** like any other column, with the same result as bug 1.
   Should a near miss be refused?
3. **Nothing tells the foreman to take a damaged carton off.** It's under "Stranded" like a sound one,
   and the written-off table doesn't say where it is. If it takes the room that its replacement needs,
   the piece is under "No open container has room for these", though a swap would complete it. It also
   stays on the corrected list, against the ticket, as NOTES.md's open question says.
4. **A wrong clock can still ship a carton that's on the dock, with exit 0 and no doubt.** In each of
   these, the scans are in the clocks' order, and the unload in italics really came last.
   - Load C1 08:00, unload C1 08:05, *unload C1 09:00*, load C1 10:00. The second unload passes for a
     second beep, 55 minutes after the first. Should a second beep have a time limit?
   - *Unload C1 08:00*, unload C2 08:05, load C1 09:00.
5. **Leaving out the name after `--out` destroys a scan file.** `--out scans*.csv`, with two files,
   replaces the first with the corrected list, and reports on the second alone. Should `--out` refuse to
   replace a file that isn't a corrected list?
6. **A search that stops early can fault a flawless shipment.** Ten containers loaded exactly to an order
   for 64 models, made of 8 headboards and 8 frames, gave 1,248 of 1,250 pieces and exit 1. With 16 such
   models, and three empty containers that exactly fit their packing list, one piece had "no room". Both
   reports say that the search stopped early, but the corrected list carries no such warning.
7. **An unknown carton is taken to be no larger than the catalog's largest.** The advice fills the
   container to the litre on that guess, and the space table doesn't mark it as one.
8. **Other invisible characters still split a name.** With U+200E after one carton's "oak", the report
   shows an extra "Bed (oak)" and a missing "Bed (oak)", and says that a headboard is to be found.
