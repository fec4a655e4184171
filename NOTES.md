# Notes

## Open questions about the spec
None.

## Rules that must always hold
1. A car moves only when it's coupled to the engine.
2. Nothing passes through anything else, and no car is lost or gained.
3. No track ever holds more than it has room for, and no picture shows more standing on it.
4. Nobody can beat the printed par while keeping to the card's rules.
5. A saved back leads from the start to the goal of the front that has its number, in par moves, with a picture of each.
6. The same layout, options and seed give the same cards. Neither the paper nor the colors change which puzzles are dealt, their pars or their solutions.
7. No two cards of a deck have the same start and goal, and no two of a graded deck are twins.
8. In a graded deck, par never falls from one card to the next, stays within the limits, and has the right grade.
9. A score sheet always agrees with the saved cards that it lists.
10. A side is warned of exactly when its cars, as saved, are under 3 mm long, not counting their outline.
11. A visitor can tell the cars apart by their letters, on a gray printout too. Each letter has a contrast of at least 4.5 to 1 with its car, as WCAG measures it.
12. A car has the same color in every picture of a deck, and it's the one that the layout file gives, if it gives one.
13. No start is tried twice, and with ten starts or fewer, no seed leaves one out.
14. A refusal never suggests that the layout has too few puzzles unless every start was tried.

## Other rules that a user would notice
These are the ones that neither SPEC.md nor README.md gives.

### The layout file
- A layout is refused if a junction has tracks on only one side, which is most likely a misspelling, or if a track isn't joined to the rest.
- A layout with no title is called "Shunting Puzzle". A comment needs a line of its own.
- A wrong `car` line, or a second one for the same letter, is a mistake on that line, even if the car isn't used. A color's digits may be in either case, and are saved in lower case.
- Cars may share a color, so a car keeps its usual one even if another was given it. The usual colors repeat after eight cars.
- The limits on tracks, room, cars and cards aren't from the spec. They keep a layout small, and are what a letter can name and two digits can number.

### Starts and goals
- At the start, the cars are lettered in order, track by track as the layout file lists them, and from west to east.
- A goal gives the track and the order of every car. Where a row stands along its track doesn't count.
- The first ten starts are drawn a car at a time, so they favor the roomier tracks. They're the same for both kinds of deck, even if some differ only by like tracks.
- A further start that has been begun is searched to its end, even past the ten million positions. One that only counts as tried uses up neither limit.

### A plain deck
- Each start offers its 40 farthest goals, or as many as there are cards.
- Most reversals wins, then highest par, then the goal that uses the fewest tracks. A start loses 2 reversals for each card that already has it.

### A graded deck
- Each start offers a random sample of its goals at each par from `--min-moves` to `--max-moves`: 40 that aren't twins, or as many as there are cards. So a par is never passed over while it has a puzzle left.
- If L and H are the lowest and highest pars found, card k of n aims at L + (H − L) × (k − 1) / (n − 1), unrounded. In that order, each takes a remaining puzzle whose par is nearest its aim, the lower par on a tie.
- Within that par, most reversals wins, then the start that the deck has used least. Starts that differ only by like tracks count as different starts there.

### The pictures and the score sheet
- A train always pushes on to the far end of the track that it stops on. Each vehicle that doesn't fit there has a black and white dashed box around it, wherever it's drawn.
- A car's letter is the usual near-black (#1d1d1b) if that has enough contrast, or else white if that has, or else pure black. The body's color is never adjusted.
- On a card, a long title or track name is printed smaller, to fit its place. A graded card's title has less room, since the grade is beside it.
- A Letter page is the A4 page, shrunk evenly to the paper's height and centered.
- The score sheet has the layout's title, and each card's number, grade and par. It gives away no moves, and it's never listed or warned of. Above 30 cards it has two tables, side by side.
- A title that's too long for the score sheet takes up to three lines, and is then cut off with "…".

### Refusals and saving
- `--min-moves` is a wrong option below 1 or above `--max-moves`. `--max-moves 0` without it finds no puzzle, which is exit 1.
- A refusal for too few puzzles names `--max-positions` if that ended a search, and `--min-moves` if it was given. One for too many cars names neither. A refused run touches nothing.
- A run touches only its own cards and the score sheet, so the later cards of an earlier, larger deck stay, and aren't on the new sheet.
- A run that fails or is killed while it saves lists no cards, warns of none, and may leave a front with no back, or cards with no score sheet. A run waits while another is saving in the same folder.
- The warnings of small print come before the list, so a closed pipe doesn't lose them.
