# Notes

## Open questions about the spec
None.

## Rules that must always hold
1. A car moves only when it's coupled to the engine.
2. Nothing passes through anything else, and no car is lost or gained.
3. No siding or track ever holds more than it has room for.
4. Nobody can beat the printed par while keeping to the card's rules.
5. The back of a card really leads from its start to its goal, in par moves, with a picture of each.
6. A saved back belongs to the front that has its number.
7. The paper never changes which puzzles are dealt, their pars or their solutions.
8. A side is warned of exactly when its cars, as saved, are under 3 mm long, not counting their outline.
9. A visitor can tell the cars apart by their letters, on a gray printout too. Each letter has a contrast of at least 4.5 to 1 with its car, as WCAG measures it.

## Other rules that a user would notice
- A move is one run of the engine in one direction, so a trip into a siding and back is two.
- A train that's too long for its siding may wait on the points, as the card says. Its next move may not stop short on a track that it ran through.
- The engine takes one car's room, so a headshunt for the engine and three cars has room for 4.
- A train may push on the cars that it meets, in the same move.
- The paper is A4, or US Letter with `--paper letter`, and each side is one page of it. A Letter card is the A4 card, shrunk evenly to the page's height and centered.
- A card that's too small to read isn't refused, and gets no more pages. It's saved, with a warning for each such side.
- The warnings come once every card is saved, and before the list, so a closed pipe doesn't lose them.
- At the start, the cars are lettered in order, track by track as the layout file lists them, and from west to east.
- A goal gives the track and the order of every car. Where a row stands along its track doesn't count.
- Puzzles come from up to 10 random starts, and the 40 farthest goals of each, or as many as there are cards. If those are too few, up to 1,000 other starts are tried, until there are enough. Most reversals wins, then highest par, then the goal that uses the fewest tracks. A start loses 2 reversals for each card that already has it.
- No two cards in a deck have the same start and goal. If too few puzzles are found, nothing is saved.
- The same layout, options and seed give the same cards.
- If `--max-positions` ends a search, the cards are still made, with a note on standard error. If it leaves too few puzzles, the refusal names that limit.
- Cards replace files of the same name, and nothing else in the folder is touched. So the later cards of an earlier, larger deck stay there.
- A run that fails or is killed while it saves lists no cards, warns of none, and may leave a front with no back. A run waits while another is saving in the same folder.
- In the pictures, a train always pushes on to the far end of the track that it stops on.
- A layout is refused if a junction has tracks on only one side, which is most likely a misspelling, or if a track isn't joined to the rest.
- The limits on tracks, room, cars and cards aren't from the spec. They keep a layout small, and are what a letter can name and two digits can number.
- A layout with no title is called "Shunting Puzzle". A comment needs a line of its own.
- A long title or track name is printed smaller, to fit its place.
- Car colors repeat after eight cars.
