// The command: reads a layout, picks puzzles for it, and saves them as cards.
import cli
import io
import system
import ./card { Card, Side }
import ./deck { CardCount, Deck, Findings, Request, Shortfall }
import ./grade
import ./graded_deck
import ./layout { Layout }
import ./layout_file { LayoutFile }
import ./paint { Paint }
import ./paper { Paper }
import ./parking { CarCount }
import ./picture
import ./plain_deck
import ./plan { Plan }
import ./scores
import ./survey { Limits }

// A side whose cars are shorter than this is saved with a warning.
const readable_car_mm = 3.0

type Par = Int where it >= 1

// Makes shunting puzzle cards for a model railway.
data Options {
  layout: cli.File,                 // the file that describes the tracks
  out: cli.File?,                   // the folder to save the cards in (cards by default)
  cars: CarCount = 5,               // how many cars to shunt
  cards: CardCount = 6,             // how many cards to make
  graded: Bool,                     // deal a deck that climbs from easy to hard
  min_moves: Par?,                  // the lowest par to allow in a graded deck (1 by default)
  max_moves: Size = 24,             // the highest par to allow
  max_positions: Size = 1_000_000,  // how many positions to explore from each start
  seed: Int = 1,                    // another seed deals another deck
  paper: Paper = :a4,               // the size of the pages
}
  where graded or min_moves is none, "--min-moves needs --graded",
    if min_moves is some(lowest) { lowest <= max_moves }, "--min-moves is above --max-moves",
    not graded or cards >= 2, "--cards has to be at least 2 with --graded"

Options is cli.Cli {
  layout as "LAYOUT", out as "-o --out FOLDER", paper as "--paper"
}

// Why a run ended early.
data Stop { exit_code: u8, message: Text }

fn read_layout(file: cli.File) -> LayoutFile {
  text = io.read_text(file.path()) catch e { fail Stop { exit_code: 2, message: "{e}" } }
  layout_file.parse(text) catch mistake {
    place = if mistake.line is some(line) { "{file.text()}:{line}" } else { "{file.text()}" }
    fail Stop { exit_code: 2, message: "{place}: {mistake.message}" }
  }
}

fn explain_findings(findings: Findings) -> Text {
  found = findings.puzzles.with_noun("puzzle", "puzzles")
  cut_short = "--max-positions ended the search, which had found {found}"
  untried = "not every start was tried: try another --seed"
  match (findings.was_cut_short, findings.has_untried_starts) {
    (true, true) => "{cut_short}, and {untried}"
    (true, false) => cut_short
    (false, true) => "found {found}, but {untried}"
    (false, false) if findings.puzzles == 0 =>
      "found no puzzle: try other --cars, more room, or higher limits"
    (false, false) => "--cards is too high: found only {found}"
  }
}

fn explain(shortfall: Shortfall, layout: Layout, min_moves: Par?) -> Text {
  match (shortfall, min_moves) {
    (:no_room, _) =>
      "--cars is too high: away from the engine's track, there's room for {layout.parking_room()}"
    (:too_few(findings), none) => explain_findings(findings)
    (:too_few(findings), some(lowest)) =>
      "{explain_findings(findings)} (--min-moves leaves out any par below {lowest})"
  }
}

fn deal(layout: Layout, options: Options) -> Deck {
  limits = Limits { max_moves: options.max_moves, max_positions: options.max_positions }
  request = Request { cars: options.cars, cards: options.cards, seed: options.seed, limits }
  {
    if options.graded {
      graded_deck.deal(layout, request, options.min_moves else 1)
    } else {
      plain_deck.deal(layout, request)
    }
  } catch shortfall {
    fail Stop { exit_code: 1, message: explain(shortfall, layout, options.min_moves) }
  }
}

spec fn dealt(layout: Layout, options: Options) -> Deck? {
  deal(layout, options) catch _ { none }
}

pub proof fn paper_never_changes_the_deck(layout: Layout, options: Options, paper: Paper) {
  claim dealt(layout, Options { ..options, paper }) == dealt(layout, options)
}

fn card_name(number: Int) -> Text { "card-{number.zero_pad(2)}" }

fn side_file_name(number: Int, side: Side) -> Text { "{card_name(number)}-{side.name}.svg" }

fn score_sheet_file(folder: Path) -> Path { "{folder}/card-scores.svg" }

fn save(deck: Deck, title: Str, paper: Paper, paint: Paint, folder: Path) {
  // A score sheet goes before any card changes, and comes after them all, so it's never out of
  // date.
  claim before io.save(_, _, _) { io.remove(score_sheet_file(folder), _) returned _ }
  claim before scores.sheet(_, pars, _) {
    io.save.calls.size == 2 * deck.puzzles.size
      and io.save never failed
      and pars == deck.puzzles.map(puzzle => puzzle.moves.size)
  }

  io.make_folders(folder)
  _lock = io.lock("{folder}/")
  io.remove(score_sheet_file(folder))

  for index, puzzle in deck.puzzles {
    number = index + 1
    card = Card(puzzle, number, paper, paint, deck.is_graded)
    front: Path = "{folder}/{side_file_name(number, :front)}"
    back: Path = "{folder}/{side_file_name(number, :back)}"

    // If the run stopped between the two saves, an earlier deck's back would pass for this card's.
    io.remove(back)
    io.save(front, card.front())
    io.save(back, card.back())
  }

  if deck.is_graded {
    pars = deck.puzzles.map(puzzle => puzzle.par())
    io.save(score_sheet_file(folder), scores.sheet(title, pars, paper))
  }
}

fn warn_of_small_print(deck: Deck, layout: Layout, paper: Paper) {
  plan = Plan(layout)
  for index, puzzle in deck.puzzles {
    for side in Side.all {
      if side.car_mm(plan, puzzle.par(), paper) < readable_car_mm {
        file = side_file_name(index + 1, side)
        io.print_error(
          "shunt: {file} is too small to read easily: its cars are under {readable_car_mm} mm long"
        )
      }
    }
  }
}

fn run(options: Options) {
  // Printing to a closed pipe ends the program at once, so nothing is left to save by then.
  claim before io.save(_, _, _) { Console.print never called }
  claim before io.save(_, _, _) { io.print_error never called }

  // Every car that's drawn has the one color that the layout file leads to.
  claim before picture.car(letter, body) {
    last read_layout returned file and body == file.paint.color_of(letter)
  }

  // The deck comes from the tracks and the options alone, so the colors have no say in it.
  claim before save(deck, _, _, _, _) {
    last read_layout returned file and dealt(file.layout, options) == deck
  }

  LayoutFile { layout, paint } = read_layout(options.layout)
  deck = deal(layout, options)
  folder: Path = if options.out is some(out) { out.path() } else { "cards" }
  save(deck, layout.title, options.paper, paint, folder) catch e {
    fail Stop { exit_code: 3, message: "{e}" }
  }

  // The warnings come before the list, so that a closed pipe can't lose them.
  warn_of_small_print(deck, layout, options.paper)

  for index, puzzle in deck.puzzles {
    Console.print("{card_name(index + 1)}: {grade.summary(puzzle, deck.is_graded)}")
  }

  if deck.was_cut_short {
    io.print_error(
      "shunt: every par is exact, but a higher --max-positions may find harder puzzles"
    )
  }
}

fn main() -> u8 {
  options = cli.read<Options>("shunt") catch e { return cli.report(e) }
  run(options) catch stop {
    return io.report(stop.exit_code, "shunt: {system.unquoted_line(stop.message)}")
  }

  0
}
