# Notes

## Open questions about the spec
- **What is a move?** The spec leaves that to the card. Here it's one run of the engine in one direction, from one track to another. Coupling and uncoupling are free. Many clubs count a trip into a siding and back as one move, and their pars would be about half of these.
- **May a train be longer than the siding that it couples up in?** Here it may, since the classic Inglenook can't be solved otherwise. What doesn't fit waits on the points, outside the siding, and the next move has to take it back to the track that it came from.
- **Does the engine need room?** Here it takes the place of one car, so a headshunt for the engine and three cars has room for 4.

## Rules that must always hold
1. A car moves only when it's coupled to the engine.
2. Nothing passes through anything else, and no car is lost or gained.
3. No siding or track ever holds more than it has room for.
4. Nobody can beat the printed par while keeping to the card's rules.
5. The back of a card really leads from its start to its goal, in par moves, with a picture of each.
