// A visitor, who plays by the words on the card. The tests compare the program with this, so it
// shares none of the program's code, and knows nothing of junction numbers.

// The words that the code below was written from. If the card's words change, read the new ones as
// a visitor would, and change that code to match before you change these.
pub const rules: List<Text> = [
  "Moves",
  "A move is one run in one direction, from one track to another. Any stop ends it.",
  "Change tracks only at the points, and never where two lines just cross.",
  "Coupling",
  "Coupling and uncoupling are free, but uncouple only between moves.",
  "Cars only move with the engine: push all ahead, and pull any you like.",
  "No passing",
  "You may run through empty tracks.",
  "On a track with cars, couple up to them, push them along it if you like, and stop on that track.",
  "That's all one move.",
  "Room",
  "The number by a track's name is the most it holds. The engine counts as one.",
  "Too long?",
  "Let the train's tail wait on the points.",
  "The tail may be any length, even reaching back onto the track that the train came from.",
  "Your next move must end on the track where this one began, with a train that fits there.",
  "Never leave a car on the points.",
  "To win",
  "Match the goal's order on every track, engine included.",
]

// `joins` are the tracks that a train can run onto from this one's east end.
pub data Stretch { name: Text, room: Int, joins: List<Int> }
pub data Railway { tracks: List<Stretch> }

// The rows are from west to east, with a star for the engine. `must_return_to` is set while the
// train's tail is on the points.
pub data Position { rows: List<Text>, must_return_to: Int? = none }

// The cars that are pushed and pulled are from west to east too.
pub data Run { is_eastward: Bool, to: Int, pushed: Text, pulled: Text, after: Position }

// The vehicles that the words let a run move: its train, and the cars that it couples up to.
pub fn Run.coupled(self) -> Text { @after.rows[@to] }

pub fn Position.engine_track(self) -> Int {
  @rows.find_where(row => row.has('*')) else panic("no engine")
}

fn Railway.next_tracks(self, from: Int, is_eastward: Bool) -> List<Int> {
  if is_eastward { return @tracks[from].joins }
  List.filled_by(@tracks.size, id => id).filter(id => @tracks[id].joins.has(from))
}

// A move is one run in one direction. It may go through empty tracks, and stops on one with cars.
fn Railway.stops(self, now: Position, from: Int, is_eastward: Bool) -> List<Int> {
  var stops = List<Int>()
  for next in @next_tracks(from, is_eastward) {
    stops.push_unique(next)
    if not now.rows[next].is_empty() { continue }
    for farther in @stops(now, next, is_eastward) { stops.push_unique(farther) }
  }

  stops
}

// The engine pushes all that's ahead, and pulls as many as it likes. Returns each choice as the
// cars that are pushed, those that are pulled and those that are left.
fn couplings(row: Str, is_eastward: Bool) -> List<(Text, Text, Text)> {
  (west, some(east)) = row.cut('*') else panic("no engine")
  var choices = List<(Text, Text, Text)>()
  if is_eastward {
    for cut in 0..=west.size { choices.push((east, west[cut..], west[..cut])) }
  } else {
    for cut in 0..=east.size { choices.push((west, east[..cut], east[cut..])) }
  }

  choices
}

// Every move that the card allows.
pub fn Railway.runs(self, now: Position) -> List<Run> {
  from = now.engine_track()
  var runs = List<Run>()
  for is_eastward in [true, false] {
    for to in @stops(now, from, is_eastward) {
      for (pushed, pulled, left) in couplings(now.rows[from], is_eastward) {
        var rows = now.rows
        rows[from] = left
        rows[to] = if is_eastward {
          "{pulled}*{pushed}{now.rows[to]}"
        } else {
          "{now.rows[to]}{pushed}*{pulled}"
        }

        // The engine takes a car's room, and only its own train may wait on the points. Any number
        // of its vehicles may, and they take none of the room on the track that they came from.
        is_too_long = rows[to].size > @tracks[to].room
        if left.size > @tracks[from].room { continue }
        if now.must_return_to is some(back) and (to != back or is_too_long) { continue }

        after = Position { rows, must_return_to: if is_too_long { from } else { none } }
        runs.push(Run { is_eastward, to, pushed, pulled, after })
      }
    }
  }

  runs
}

// Tries everything for `most_moves` moves. Returns the fewest moves that lead to each order of the
// vehicles, and the fewest reversals in that many moves.
pub fn Railway.best_scores(self, start: Position, most_moves: Int) -> Map<List<Text>, (Int, Int)> {
  var best = Map<List<Text>, (Int, Int)>(), seen = Set<Position>()

  // The fewest reversals that lead to a position in this many moves, by the last move's direction.
  var layer = Map<(Position, Bool?), Int>()
  layer[(start, none)] = 0
  for moves in 0..=most_moves {
    for (now, _), reversals in layer {
      seen.add(now)
      edit score = best.get_or_insert(now.rows, (moves, reversals))
      if (moves, reversals) < score { score = (moves, reversals) }
    }

    if moves == most_moves { break }
    var next = Map<(Position, Bool?), Int>()
    for (now, was_eastward), reversals in layer {
      for run in @runs(now) {
        if seen.has(run.after) { continue }
        count = reversals + Int(was_eastward == not run.is_eastward)
        edit fewest = next.get_or_insert((run.after, run.is_eastward), count)
        fewest = min(fewest, count)
      }
    }

    layer = next
  }

  best
}
