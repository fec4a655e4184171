// Checks a card from its two SVG files alone: a visitor sets out the start that's on the front, and
// follows the captions on the back.
import ./printout { Panel, PrintedSide, Spot }
import ./visitor { Position, Railway, Run }

// What a card turned out to be.
pub data Solved { railway: Railway, start: Position, goal: Position, runs: List<Run> }

pub fn Solved.par(self) -> Int { @runs.size }

pub fn Solved.reversals(self) -> Int {
  var count = 0
  for i in 1..@runs.size {
    count += Int(@runs[i].is_eastward != @runs[i - 1].is_eastward)
  }

  count
}

pub fn Solved.summary(self) -> Text {
  "par {@par()}, with {@reversals().with_noun("reversal", "reversals")}"
}

pub fn Solved.grade(self) -> Text {
  match @par() {
    0..=8 => "Easy"
    9..=16 => "Medium"
    else => "Hard"
  }
}

pub fn Solved.graded_summary(self) -> Text { "{@grade()}, {@summary()}" }

fn spaced(cars: Str) -> Text { cars.char_list().map(car => "{car}").join(" ") }

fn caption_for(railway: Railway, run: Run) -> Text {
  track = railway.tracks[run.to].name
  match (run.pushed.size, run.pulled.size) {
    (0, 0) => "Run alone to {track}"
    (_, 0) => "Push {spaced(run.pushed)} to {track}"
    (0, _) => "Pull {spaced(run.pulled)} to {track}"
    else => "Push {spaced(run.pushed)} and pull {spaced(run.pulled)} to {track}"
  }
}

// Whether a train that makes this run may be here, without meeting cars on some other track.
fn is_on_clear_rails(spot: Spot, side: PrintedSide, now: Position, run: Run) -> Bool {
  any id, track in side.rails {
    (id == now.engine_track() or id == run.to or now.rows[id].is_empty()) and spot.is_on(track.line)
  }
}

// The track holds the head of the row, as far as it has room. The rest is coupled on behind.
fn check_train(side: PrintedSide, now: Position, run: Run, picture: Panel) {
  row = run.after.rows[run.to]
  room = side.railway.tracks[run.to].room
  inside = if run.is_eastward { row.last_bytes(room) } else { row.first_bytes(room) }
  expect picture.row_on(side.rails[run.to]) == inside

  spots = row.bytes.map(letter => picture.vehicles[letter])
  expect spots.all(spot => is_on_clear_rails(spot, side, now, run))
  for i in 1..spots.size {
    expect spots[i - 1].x < spots[i].x and 36.0 < spots[i - 1].distance_to(spots[i]) < 40.05
  }
}

// No track shows more vehicles standing on it than it has room for. Those that don't fit are shown
// as waiting on the points, and no others are.
fn check_room(side: PrintedSide, run: Run, picture: Panel) {
  for id, track in side.rails {
    standing = picture.vehicles.count(
      (letter, spot) => spot.is_on(track.line) and not picture.waiting.bytes.has(letter)
    )
    expect standing <= side.railway.tracks[id].room
  }

  row = run.after.rows[run.to]
  excess = max(row.size - side.railway.tracks[run.to].room, 0)
  tail = if run.is_eastward { row.first_bytes(excess) } else { row.last_bytes(excess) }
  expect picture.waiting == tail
}

// Only what's coupled to the engine has moved, and only forward.
fn check_motion(run: Run, before: Panel, after: Panel) {
  expect after.vehicles.keys().sorted() == before.vehicles.keys().sorted()
  for letter, spot in after.vehicles {
    was = before.vehicles[letter]
    if spot.is_at(was) { continue }
    expect run.coupled().bytes.has(letter) and (spot.x > was.x) == run.is_eastward
  }
}

// The orange line leads along the rails from where the engine was to where it is.
fn check_trail(side: PrintedSide, now: Position, run: Run, before: Panel, after: Panel) {
  trail = after.trail
  expect trail[0].is_at(before.vehicles['*']) and trail[trail.size - 1].is_at(after.vehicles['*'])
  for i in 1..trail.size {
    (a, b) = (trail[i - 1], trail[i])
    expect a.is_at(b) or (a.x < b.x) == run.is_eastward
    expect is_on_clear_rails(Spot { x: (a.x + b.x) / 2.0, y: (a.y + b.y) / 2.0 }, side, now, run)
  }
}

// Makes each move on the back. A caption has to name exactly one move that the card allows.
fn follow(back: PrintedSide, start: Position, start_picture: Panel) -> List<Run> {
  var now = start, before = start_picture, runs = List<Run>()
  for picture in back.panels {
    [number, caption] = picture.words else panic("a move has a number and a caption")
    expect number == "{runs.size + 1}"

    [run] = back.railway.runs(now).filter(run => caption_for(back.railway, run) == caption)
      else panic("a visitor can't {caption} from {now.rows}")
    check_train(back, now, run, picture)
    check_room(back, run, picture)
    check_motion(run, before, picture)
    check_trail(back, now, run, before, picture)
    (now, before) = (run.after, picture)
    runs.push(run)
  }

  runs
}

fn check_words(
  front: PrintedSide,
  back: PrintedSide,
  title: Str,
  number: Int,
  is_graded: Bool,
  solved: Solved,
) {
  cars = (solved.start.rows.sum(row => row.size) - 1).with_noun("car", "cars")
  moves = solved.par().with_noun("move", "moves")
  challenge = "Challenge {number} · {cars} · Can you reach the goal in {moves}?"
  var heading: List<Text> = ["PAR", "{title}", "{solved.par()}", challenge]
  if is_graded { heading.insert(1, solved.grade()) }
  expect front.words[..heading.size] == heading
  expect front.words[heading.size..].join(" ") == visitor.rules.join(" ")

  summary = if is_graded { solved.graded_summary() } else { solved.summary() }
  expect back.words == [
    summary,
    "{title}: solution {number}",
    "Orange shows the way the engine came",
    "A vehicle in a dashed box doesn't fit on the train's track, and is waiting on the points",
  ]
}

// Expects that the back solves the front, that no visitor can do better, and that both sides say
// so.
pub fn check_card(
  front_svg: Str,
  back_svg: Str,
  title: Str,
  number: Int,
  is_graded: Bool = false,
) -> Solved {
  (front, back) = (PrintedSide.read(front_svg), PrintedSide.read(back_svg))
  expect front.railway == back.railway and front.rails == back.rails
  expect front.panels.map(panel => panel.words.join(" ")) == ["Start", "Goal"]
  expect front.panels.all(panel => panel.trail.is_empty() and panel.waiting.is_empty())

  (start, goal) = (front.position_in(front.panels[0]), front.position_in(front.panels[1]))
  runs = follow(back, start, front.panels[0])
  expect (runs.last()?.after else start) == goal

  solved = Solved { railway: front.railway, start, goal, runs }
  best = front.railway.best_scores(start, solved.par())
  expect best[goal.rows] == (solved.par(), solved.reversals())
  check_words(front, back, title, number, is_graded, solved)
  solved
}
