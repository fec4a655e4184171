# Notes

## Open questions about the spec
None.

## Rules that must always hold
1. A car moves only when it's coupled to the engine.
2. Nothing passes through anything else, and no car is lost or gained.
3. No siding or track ever holds more than it has room for.
4. Nobody can beat the printed par while keeping to the card's rules.
5. The back of a card really leads from its start to its goal, in par moves, with a picture of each.
6. A saved back belongs to the front that has its number.
7. The paper never changes which puzzles are dealt, their pars or their solutions.
8. A side is warned of exactly when its cars, as saved, are under 3 mm long, not counting their outline.
9. A visitor can tell the cars apart by their letters, on a gray printout too. Each letter has a contrast of at least 4.5 to 1 with its car, as WCAG measures it.
10. In a graded deck, par never falls from one card to the next, stays within the limits, and has the right grade.
11. No two cards of a graded deck are the same puzzle, or twins.
12. A score sheet always agrees with the saved cards that it lists.
13. A car has the same color in every picture of a deck, and it's the one that the layout file gives, if it gives one.
14. Colors never change which puzzles are dealt, their pars or their solutions.
15. No picture shows more vehicles standing on a track than it has room for.
16. With ten starts or fewer, no seed leaves one out.
17. A refusal never suggests that the layout has too few puzzles unless every start was tried.

## Other rules that a user would notice
- A move is one run of the engine in one direction, so a trip into a siding and back is two.
- A train that's too long for its siding may wait on the points, as the card says. Its next move may not stop short on a track that it ran through.
- The engine takes one car's room, so a headshunt for the engine and three cars has room for 4.
- A train may push on the cars that it meets, in the same move.
- The paper is A4, or US Letter with `--paper letter`, and each side is one page of it. A Letter card is the A4 card, shrunk evenly to the page's height and centered.
- A card that's too small to read isn't refused, and gets no more pages. It's saved, with a warning for each such side.
- The warnings come once every card is saved, and before the list, so a closed pipe doesn't lose them.
- At the start, the cars are lettered in order, track by track as the layout file lists them, and from west to east.
- A goal gives the track and the order of every car. Where a row stands along its track doesn't count.
- Without `--graded`, puzzles come from up to 10 random starts, and the 40 farthest goals of each, or as many as there are cards. If those are too few, further starts are tried, until there are enough. Most reversals wins, then highest par, then the goal that uses the fewest tracks. A start loses 2 reversals for each card that already has it.
- The seed draws each further start from all those that haven't been tried, each as likely as any other. The first ten are drawn a car at a time, so they favor the roomier tracks.
- A further start that has been begun is searched to its end, even past the ten million positions. One that only counts as tried uses up neither limit.
- No two cards in a deck have the same start and goal. If too few puzzles are found, nothing is saved.
- The same layout, options and seed give the same cards.
- If `--max-positions` ends a search, the cards are still made, with a note on standard error. If it leaves too few puzzles, the refusal names that limit.
- Cards replace files of the same name. Before any does, the folder's score sheet is removed, whether or not the run is graded. Nothing else there is touched, so the later cards of an earlier, larger deck stay, and aren't on the new sheet. If the old sheet can't be removed, the run fails with exit 3 and replaces no card. A refused run touches nothing.
- A run that fails or is killed while it saves lists no cards, warns of none, and may leave a front with no back, or cards with no score sheet. A run waits while another is saving in the same folder.
- In the pictures, a train always pushes on to the far end of the track that it stops on.
- Each vehicle that doesn't fit there has a black and white dashed box around it, wherever it's drawn, and no other has. Every back's heading says that such a vehicle is waiting on the points.
- A layout is refused if a junction has tracks on only one side, which is most likely a misspelling, or if a track isn't joined to the rest.
- The limits on tracks, room, cars and cards aren't from the spec. They keep a layout small, and are what a letter can name and two digits can number.
- A layout with no title is called "Shunting Puzzle". A comment needs a line of its own.
- On a card, a long title or track name is printed smaller, to fit its place. A graded card's title has less room, since the grade is beside it.
- A line such as `car A #ffcc00`, anywhere in the layout file, fills that car's body with that color, which is saved in lower case. Cars may share a color, and a line for a car that the deck doesn't use has no effect.
- A `car` line has one capital from A to Z, then `#` and exactly six hex digits, in either case. Any other form, or a second line for the same letter, is a mistake on that line, even if the car isn't used.
- A car with no `car` line has its default color, even if another car was given that color. The defaults repeat after eight cars.
- To keep rule 9 on any color, a car's letter is the usual near-black (#1d1d1b) if that has enough contrast, or else white if that has, or else pure black. The body's color is never adjusted.

With `--graded`:
- The same first ten starts are tried, even if some differ only by like tracks, but every goal counts whose par is from `--min-moves` to `--max-moves`. Twins count once toward having enough.
- If L and H are the lowest and highest pars found, card k of n aims at L + (H − L) × (k − 1) / (n − 1), unrounded. In that order, each takes a remaining puzzle whose par is nearest its aim, the lower par on a tie. Within that par, most reversals wins, then the start that the deck has used least. Starts that differ only by like tracks count as different starts there. The cards are then numbered by rising par, and then by rising reversals.
- A start offers a random sample of its goals at each par: 40 that aren't twins, or as many as there are cards. So a par is never passed over while it has a puzzle left.
- Tracks are alike if they have the same room and the same junctions on the same sides, and neither is the engine's. Two puzzles are twins if one's start and goal become the other's when like tracks trade places and the cars are relettered. Taking a puzzle rules out its twins.
- Par up to 8 is Easy, 9 to 16 is Medium, and above that is Hard. The list and both sides of a card show that word. It stands out on the front, in gray too, and no picture shrinks for it.
- `card-scores.svg` is one page of the chosen paper, with the layout's title and a row for each card: its number, grade and par, and blanks for the best score and a name. It gives away no moves, its type is at least 3 mm in size, and it's never listed or warned of. Above 30 cards it has two tables, side by side.
- A title that's too long for the score sheet takes up to three lines, and is then cut off with "…".
- `--min-moves` is a wrong option without `--graded`, below 1 or above `--max-moves`, and so is `--cards 1` with `--graded`. If `--min-moves` was given, a refusal for too few puzzles names it, and one for too many cars doesn't. `--max-moves 0` without `--min-moves` finds no puzzle, which is exit 1.
