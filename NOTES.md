# Notes

## Open questions about the spec
- **What is a move?** The spec leaves that to the card. Here it's one run of the engine in one direction, from one track to another. Coupling and uncoupling are free. Many clubs count a trip into a siding and back as one move, and their pars would be about half of these.
- **May a train be longer than the siding that it couples up in?** Here it may, since the classic Inglenook can't be solved otherwise. What doesn't fit waits on the points, outside the siding, and the next move has to take it back to the track where that move began. It may not stop short on a track that it ran through, which would lower some pars.
- **Does the engine need room?** Here it takes the place of one car, so a headshunt for the engine and three cars has room for 4.
- **May a train push on the cars that it meets, in the same move?** Here it may, along the track that they stand on, so only their order matters. If it had to stop where it met them, pars on through tracks would be higher: 28 and not 24, on five of the mill's six cards.
- **Should a layout that's too large to read be refused?** Here the pictures shrink to fit, with no warning. At the limits on tracks and room, a car is under 1 mm long. The back could take more pages instead.
- **Is the paper A4?** Here it is. On US Letter, Chromium prints each side across two sheets unless it's scaled down. There could be an option for that size.

## Rules that must always hold
1. A car moves only when it's coupled to the engine.
2. Nothing passes through anything else, and no car is lost or gained.
3. No siding or track ever holds more than it has room for.
4. Nobody can beat the printed par while keeping to the card's rules.
5. The back of a card really leads from its start to its goal, in par moves, with a picture of each.
6. A saved back belongs to the front that has its number.

## Other rules that a user would notice
- At the start, the cars are lettered in order, track by track as the layout file lists them, and from west to east.
- A goal gives the track and the order of every car. Where a row stands along its track doesn't count.
- Puzzles come from up to 10 random starts, and the 40 farthest goals of each, or as many as there are cards. If those are too few, up to 1,000 other starts are tried, until there are enough. Most reversals wins, then highest par, then the goal that uses the fewest tracks. A start loses 2 reversals for each card that already has it.
- No two cards in a deck have the same start and goal. If too few puzzles are found, nothing is saved.
- The same layout, options and seed give the same cards.
- If `--max-positions` ends a search, the cards are still made, with a note on standard error. If it leaves too few puzzles, the refusal names that limit.
- Cards replace files of the same name, and nothing else in the folder is touched. So the later cards of an earlier, larger deck stay there.
- A run that fails or is killed while it saves lists no cards, and may leave a front with no back. A run waits while another is saving in the same folder.
- In the pictures, a train always pushes on to the far end of the track that it stops on.
- A layout is refused if a junction has tracks on only one side, which is most likely a misspelling, or if a track isn't joined to the rest.
- The limits on tracks, room, cars and cards aren't from the spec. They keep a layout small, and are what a letter can name and two digits can number.
- A layout with no title is called "Shunting Puzzle". A comment needs a line of its own.
- A long title or track name is printed smaller, to fit its place.
- Car colors repeat after eight cars.
