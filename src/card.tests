import random
import ./audit { Solved, check_card }
import ./color
import ./layout { Layout }
import ./layout_file
import ./lettering { collisions, random_word }
import ./printout { PrintedSide }
import ./samples { mill, position_of, railway_of, random_layout, random_yard, wharf, yard }
import ./survey { Limits, Survey }

fn card_for(layout: Layout, start: Str, goal: Str) -> Card {
  survey = Survey.explore(layout, yard(start), Limits { max_moves: 30, max_positions: 100_000 })
  Card(Puzzle.new(survey, yard(goal)), 7, :a4, Paint {})
}

test "the front shows the start, the goal and the par" {
  card = card_for(wharf(), "*|AB||C", "*|BA||C")
  front = card.front()
  expect PrintedSide.read(front).cells() == ["*..|.AB|..|.C", "*..|.BA|..|.C"]
  expect PrintedSide.read(front).rails.map(track => (track.cells[0].x, track.cells[0].y))
    == card.plan.tracks.map(track => (track.origin.x + 20.0, track.origin.y))
  expect front.contains("Challenge 7 · 3 cars · Can you reach the goal in 10 moves?")
  expect front.contains(">10</text>") and front.contains("Quay <tspan font-weight=\"bold\">(3)")
}

type Cars = Int where 1 <= it <= 8

// A card for one of the farthest goals from a start that has the engine anywhere.
fn random_card(layout: Layout, seed: Int, cars: Cars) -> Card {
  start = random_yard(layout, cars, seed)
  survey = Survey.explore(layout, start, Limits { max_moves: 12, max_positions: 300 })
  goals = survey.distances.keys().filter(goal => goal.came_from is none)
  Card(Puzzle.new(survey, goals[goals.size - 1]), 7, :a4, Paint {})
}

test "on any layout, the front has the tracks, and the start above the goal" (
  seed: Int,
  cars: Cars,
) {
  card = random_card(random_layout(seed), seed, cars)
  front = PrintedSide.read(card.front())
  expect front.railway == railway_of(card.puzzle.layout)
  expect front.panels.map(panel => (panel.words.join(" "), front.position_in(panel)))
    == [("Start", position_of(card.puzzle.start())), ("Goal", position_of(card.puzzle.goal()))]
}

test "names can't add markup" {
  layout = layout_file.parse("""
    title </title><script>
    siding <b>&Co 2 west of P
    siding B 1 east of P
    siding C 1 east of P
    engine <b>&Co
    """).layout
  front = card_for(layout, "*|A|", "*||A").front()
  expect front.contains("&lt;b&gt;&amp;Co")
    and not front.contains("<b>")
    and not front.contains("<script>")
}

test "the back has a picture of every move, and ends at the goal" {
  card = card_for(wharf(), "*|AB||", "*|B|A|")
  back = card.back()
  expect PrintedSide.read(back).cells()
    == ["...|*AB|..|..", "*A.|..B|..|..", "...|..B|*A|..", "*..|..B|.A|.."]
  expect back.contains("Pull A to Spur") and back.contains("par 4, with 3 reversals")
}

test "a painted car has its color in every picture, and the others keep theirs" {
  paint = Paint { given: Map.of_pairs([(u8('B'), color.Color("#102030"))]) }
  card = Card { ..card_for(wharf(), "*|AB||C", "*|BA||C"), paint }
  expect printout.car_colors(each(card.front(), card.back()))
    == ["A #f2705f", "B #102030", "C #6db7ec"]
}

fn audited(card: Card) -> Solved {
  check_card(card.front(), card.back(), card.puzzle.layout.title, card.number, card.is_graded)
}

test "on any layout, the back solves the front at par" (seed: Int, cars: Cars) {
  _ = audited(Card { ..random_card(random_layout(seed), seed, cars), is_graded: each(false, true) })
}

test "the back shows the engine running round its car" {
  solved = audited(card_for(mill(), "*A|||||", "A*|||||"))
  expect solved.par() == 5 and solved.goal.rows[0] == "A*"
}

test "the back shows a train on the points, at either end of a loop" {
  (start, goal) = each(("*|||||AB", "*A|||||B"), ("AB|||||*", "A|||||B*"))
  solved = audited(card_for(mill(), start, goal))
  expect solved.par() == 2 and solved.runs[0].after.must_return_to is not none
}

test "a waiting vehicle's box stands out in gray, and its car keeps its color" {
  paint = Paint { given: Map.of_pairs([(u8('A'), color.Color("#000000"))]) }
  back = Card { ..card_for(wharf(), "*A||BC|", "*AB||C|"), paint }.back()
  expect PrintedSide.read(back).panels.map(panel => panel.waiting) == ["*A", ""]
  expect printout.car_colors(back) == ["A #000000", "B #f7c948", "C #6db7ec"]
  for box in printout.parse(back).all("g")[0].all("rect") {
    expect lettering.contrast(box.attributes["stroke"], box.attributes["fill"]) >= 7.0
    expect box.number("stroke-width") >= 3.0
  }
}

test "the back shows the engine pushing and pulling at once" {
  (start, goal, pushed) = each(("A*B|||", "|A*B||", "B"), ("|A*B||", "A*B|||", "A"))
  expect audited(card_for(wharf(), start, goal)).runs[0].pushed == pushed
}

test "a train that's too long goes back to where its move began, and not to a track on the way" {
  layout = layout_file.parse("""
    siding Home 3 east of Q
    siding Stub 2 west of P
    track Main 2 from P to Q
    siding Spur 3 east of P
    engine Home
    """).layout

  // It would take one move fewer if the engine could back out of Stub and stop on Main.
  card = card_for(layout, "*|AB||", "*|A|B|")
  expect audited(card).par() == 4
  expect PrintedSide.read(card.front()).words.join(" ").contains("the track where this one began")
}

test "the rules allow a train to push on the car that it meets, as the back shows" {
  card = card_for(mill(), "*||A|||", "||*A|||")
  expect PrintedSide.read(card.front()).cells()[0] == "*.|..|A.|..|..|.."
  expect PrintedSide.read(card.back()).cells() == ["..|..|*A|..|..|.."]
  expect PrintedSide.read(card.front()).words.join(" ").contains("push them along it")
}

test "a title in capitals stays clear of the par" {
  text = samples.wharf_text.replace("Pocket Wharf", "WEST BROMWICH MODEL RAILWAY")
  expect collisions(card_for(layout_file.parse(text).layout, "*|A||", "*||A|").front()) == []
}

test "the names of short tracks stay apart, and inside their frame" {
  layout = layout_file.parse("""
    siding Headshunt 1 west of P
    track Weighbridge 1 from P to Q
    siding Warehouse 9 east of Q
    engine Warehouse
    """).layout
  expect collisions(card_for(layout, "|A|*", "A||*").front()) == []
}

test "on any layout, with any names, all the words stay apart and in their places" (
  seed: Int,
  cars: Cars,
) {
  var rng = random.new(seed), layout = random_layout(seed)
  layout.title = "{random_word(edit rng)} {random_word(edit rng)}"
  for id in 0..layout.tracks.size { layout.tracks[id].name = random_word(edit rng) }

  card = Card { ..random_card(layout, seed, cars), is_graded: each(false, true) }
  expect collisions(card.front()) + collisions(card.back()) == []
}

// A graded card for a goal that's `par` moves away.
fn graded_card(layout: Layout, par: Size) -> Card {
  survey =
    Survey.explore(layout, yard("*|AB|CD|E||F"), Limits { max_moves: par, max_positions: 100_000 })
  goal = survey.distances.keys().last_where(goal => goal.came_from is none) else panic("no goal")
  Card(Puzzle.new(survey, goal), 99, :a4, Paint {}, is_graded: true)
}

test "both sides show the grade, and on the front it's large and stands out in gray" {
  (par, word) = each((8, "Easy"), (9, "Medium"), (16, "Medium"), (17, "Hard"))
  title = each("Miller's Loop", "WWWWWWWWWWWWWWWWWWWWWWWW")
  card = graded_card(Layout { ..mill(), title }, Size(par))
  expect audited(card).par() == par and card.back().contains(">{word}, par {par}, with ")
  expect collisions(card.front()) + collisions(card.back()) == []

  (size, contrast) = lettering.size_and_contrast(card.front(), word)
  expect size >= 30.0 and contrast >= 7.0
}

test "on any layout, a grade leaves the pictures as they were" (seed: Int, cars: Cars) {
  plain = random_card(random_layout(seed), seed, cars)
  graded = Card { ..plain, is_graded: true }
  expect printout.parse(graded.front()).all("g") == printout.parse(plain.front()).all("g")
  expect printout.parse(graded.back()).all("g") == printout.parse(plain.back()).all("g")
}

type Count = Int where 1 <= it <= 300

test "the panels stay on the page and apart, however many there are" (
  count: Count,
  columns: Count,
) {
  panels = List.filled_by(count, i => move_panel(i, count, min(columns, count)))
  for i, panel in panels {
    expect panel.below_caption().height > 0.0 and panel.width > 0.0
    expect panel.x + panel.width < 822.0 and panel.y + panel.height < 1170.0
    expect panels[..i].all(
      other => other.x + other.width < panel.x or other.y + other.height < panel.y
    )
  }
}

test "a car is measured at the scale that's saved, when rounding takes it across 3 mm" {
  (paper, scale) = each((Paper.a4, 0.33334), (Paper.letter, 0.35434))
  card = Card { ..card_for(wharf(), "*|A||", "*||A|"), paper }
  area = Area { x: 0.0, y: 0.0, width: card.plan.width * scale, height: 1000.0 }
  [saved] = printout.car_lengths(card.page_with(:front, card.picture(card.scenes[0], area)))
    else panic("there's one car")
  expect 2.999 < saved < 3.0 and (area.car_mm(card.plan, paper) - saved).abs() < 1e-9
}
