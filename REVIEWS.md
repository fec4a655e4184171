# Reviews

## 2027-01-08, at de2d979
**No bug found.** Four gaps that README.md or NOTES.md names could hurt a user, and are listed below.

### What was tried
- 1,000 random layouts and options, plain and graded, on both papers, against a separate solver that reads the saved SVG. In the 699 decks that were dealt, it agreed with the pars, reversals, captions, pictures, colors and warnings, and found no twins and no cars that overlap. The plain runs that were refused really had too few puzzles.
- The climb of 256 graded decks, and 527 refusals, against every puzzle from every start. Three decks differed, and each of those changes with the seed, as in gap 3.
- Titles and names with markup, emoji, Cyrillic and Hebrew, very long titles, CR LF, a byte order mark, wrong `car` lines, circles, a layout given twice or cut short, and the edges of the options. Some of the cards were looked at in Chromium. There was no font here to try Chinese or Tamil with.
- Folders and files reached through links, a piped layout, a failed write, a full or closed output, a held lock, two runs at once, and runs killed partway. No front had another deck's back, and no score sheet was out of date.
- The largest layouts. Fifteen sidings of 20 with 26 cars and 99 cards took 19 s and 1.3 GB.

### For the owner to decide
1. **Asking for Hard cards can mean 20 silent minutes, and then a refusal.** Take `siding Lead 4 west of J`, `engine Lead`, and sidings `S1`, `S2` and so on, each with `3 east of J`.
   - With eight sidings, `--graded --min-moves 21` took 20 minutes to say "found only 1 puzzle". With `--min-moves 17`, it deals a deck in 18 s. Its 728 starts are only 5 once like tracks trade places, and twins count once, so seconds would give the same answer.
   - With six sidings, `--cars 8 --graded --min-moves 17` took 13 minutes to say that `--max-positions` had ended the search.

   README.md warns of "many minutes on a large layout", but these have only nine and seven tracks. Should a run give up sooner, or say what it's doing?
2. **A refusal can blame `--cards` when the layout has plenty of puzzles.** Take `track Main 2 from J to K`, `siding Neck 2 east of K`, `siding Lead 4 west of J`, then ten sidings with `5 east of J`, and `engine Lead`. With `--max-moves 3`, it says "--cards is too high: found only 4 puzzles", and with `--seed 10` too, "found no puzzle". The layout has 1,430 within those limits. Should the message say that some starts weren't tried?
3. **A small layout's hardest start can be missed.** Take `siding A 2 west of J`, `siding B 2 west of K`, `siding C 6 east of K`, `track D 2 from J to K` and `engine D`. With `--cars 4` it has only nine starts, which is fewer than the ten that a run may try. Yet `--graded --cards 5` ends at Medium, par 13, and with `--seed 4` at Hard, par 18. Half of the seeds from 1 to 12 miss the Hard puzzles, in a plain deck too. Should every start be tried when there are so few?
4. **A track's name can be too small to read, with no warning.** In examples/mill.txt, rename Dairy to Locomotive_Depot. On the back of card 1, that name and its room are in type under 1 mm in size, though the captions send the reader there by name. The warning only measures the cars. Should it cover names too?
