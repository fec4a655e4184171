# Reviews

## 2027-01-08, at de2d979
**No bug found.** Four gaps that README.md or NOTES.md names could hurt a user, and are listed below.

### What was tried
- 1,000 random layouts and options, plain and graded, on both papers, against a separate solver that reads the saved SVG. In the 699 decks that were dealt, it agreed with the pars, reversals, captions, pictures, colors and warnings, and found no twins and no cars that overlap. The plain runs that were refused really had too few puzzles.
- The climb of 256 graded decks, and 527 refusals, against every puzzle from every start. Three decks differed, and each of those changes with the seed, as in gap 3.
- Titles and names with markup, emoji, Cyrillic and Hebrew, very long titles, CR LF, a byte order mark, wrong `car` lines, circles, a layout given twice or cut short, and the edges of the options. Some of the cards were looked at in Chromium. There was no font here to try Chinese or Tamil with.
- Folders and files reached through links, a piped layout, a failed write, a full or closed output, a held lock, two runs at once, and runs killed partway. No front had another deck's back, and no score sheet was out of date.
- The largest layouts. Fifteen sidings of 20 with 26 cars and 99 cards took 19 s and 1.3 GB.

### For the owner to decide
1. **Asking for Hard cards can mean 20 silent minutes, and then a refusal.** Take `siding Lead 4 west of J`, `engine Lead`, and sidings `S1`, `S2` and so on, each with `3 east of J`.
   - With eight sidings, `--graded --min-moves 21` took 20 minutes to say "found only 1 puzzle". With `--min-moves 17`, it deals a deck in 18 s. Its 728 starts are only 5 once like tracks trade places, and twins count once, so seconds would give the same answer.
   - With six sidings, `--cars 8 --graded --min-moves 17` took 13 minutes to say that `--max-positions` had ended the search.

   README.md warns of "many minutes on a large layout", but these have only nine and seven tracks. Should a run give up sooner, or say what it's doing?
2. **A refusal can blame `--cards` when the layout has plenty of puzzles.** Take `track Main 2 from J to K`, `siding Neck 2 east of K`, `siding Lead 4 west of J`, then ten sidings with `5 east of J`, and `engine Lead`. With `--max-moves 3`, it says "--cards is too high: found only 4 puzzles", and with `--seed 10` too, "found no puzzle". The layout has 1,430 within those limits. Should the message say that some starts weren't tried?
3. **A small layout's hardest start can be missed.** Take `siding A 2 west of J`, `siding B 2 west of K`, `siding C 6 east of K`, `track D 2 from J to K` and `engine D`. With `--cars 4` it has only nine starts, which is fewer than the ten that a run may try. Yet `--graded --cards 5` ends at Medium, par 13, and with `--seed 4` at Hard, par 18. Half of the seeds from 1 to 12 miss the Hard puzzles, in a plain deck too. Should every start be tried when there are so few?
4. **A track's name can be too small to read, with no warning.** In examples/mill.txt, rename Dairy to Locomotive_Depot. On the back of card 1, that name and its room are in type under 1 mm in size, though the captions send the reader there by name. The warning only measures the cars. Should it cover names too?

## 2027-01-08, a second review, at c8f9c9f
**One bug, in the pictures on a back.** It doesn't touch the moves or the par. The four gaps above weren't tried again.

### Bug: a back can show five vehicles on a track with room for two
Run this layout with no options:

    siding Lead 4 west of A
    track Main 8 from A to B
    track Loop 2 from A to B
    siding Neck 2 east of B
    engine Lead

- **Right answer:** In card-05-back.svg, move 3 is "Push A B to Loop", where D and E already stand. That's too long for Loop, so the picture should show the engine, A and B waiting on the points. README.md and the card's front both say that such a train waits there, and rule 3 in NOTES.md says that no track ever holds more than its room.
- **What it did:** It drew all five vehicles on the straight of the track named "Loop (2)", clear of the points at both ends. So the club's own solution seems to break the rule on the front, "The number by a track's name is the most it holds". The caption doesn't say that the train is waiting. The only sign is that three of the vehicles are off the shaded cells, which the card never explains.

Five of the six backs in that deck show three or more vehicles on Loop. It was also seen on a Timesaver-like layout, where two tracks bypass a junction. The loop in examples/mill.txt doesn't show it.

### What else was tried
- 600 random layouts of up to six junctions, with crossings, switchbacks and the engine on any track, and with low `--max-positions`. In the 492 decks that were dealt, tracks met only at their own junctions, and no rail ran through a name. Every vehicle was on a rail, and each orange trail joined the engine's two places without crossing a standing car.
- The same 600 runs against a build of 06397b8, from before `car` lines. The files, lists, messages and exit codes were the same, byte for byte.
- Printing both sides and a 99-card score sheet from Chromium, on A4 and on Letter, with and without margins. Each took one sheet.
- Titles in Greek, Arabic, Danish, Cyrillic capitals and emoji, measured in Chromium. All fit, though this machine has no Georgia. Black and white cars, and a back at par 76, were looked at.
- Layout files in Latin-1 and UTF-16, or with a no-break space or a second byte order mark, which are all refused. Odd names and spellings for `--out`, negative seeds, and a full or closed standard error.
- Chains of loops, ladders and nearly full yards, with up to 99 graded cards and `--max-moves 999`. With the default `--max-positions`, the slowest took 37 s, and the largest 1.1 GB.

### For the owner to decide
1. **A train can "wait on the points" with its engine still on the track that it set off from.** README.md says that the tail has no limit. On the same card 5, move 14 is "Push A E D C to Neck". Only C gets into Neck, and the engine and A never leave Main. A visitor may not guess that this is allowed, and one who lets only one vehicle stick out needs 34 moves for that card, whose par is 20. Should the card say that the tail may be any length?
2. **Printing with margins takes 9% off, and the warning doesn't allow for it.** That's Chromium with margins of 0.4 inches, on either paper. So cars that are saved at 3.0 to 3.3 mm print under 3 mm with no warning, as README.md hints. Should it tell the user to print with no margins?
