// Draws the two sides of a card, each as one page.
import markup
import ./caption
import ./font
import ./grade { Grade }
import ./page { number }
import ./paint { Paint }
import ./palette
import ./paper { Paper }
import ./picture
import ./plan { Plan }
import ./puzzle { Puzzle }
import ./scene { Scene }

// A short puzzle on a small layout would look like a toy if it filled the page.
const largest_scale = 1.7

// Par only holds if these words allow no more than rulebook.stet does. visitor.tests plays by them.
const rules: List<(Text, Text)> = [
  ("Moves", "A move is one run in one direction, from one track to another. Any stop ends it."),
  ("", "Change tracks only at the points, and never where two lines just cross."),
  ("Coupling", "Coupling and uncoupling are free, but uncouple only between moves."),
  ("", "Cars only move with the engine: push all ahead, and pull any you like."),
  ("No passing", "You may run through empty tracks. On a track with cars, couple up to them,"),
  ("", "push them along it if you like, and stop on that track. That's all one move."),
  ("Room", "The number by a track's name is the most it holds. The engine counts as one."),
  (
    "Too long?",
    "Let the train's tail wait on the points. The tail may be any length, even reaching",
  ),
  ("", "back onto the track that the train came from. Your next move must end on the track"),
  ("", "where this one began, with a train that fits there. Never leave a car on the points."),
  ("To win", "Match the goal's order on every track, engine included."),
]

pub type Side = front | back

pub type Card {
  puzzle: Puzzle,
  number: Int,
  paper: Paper,
  paint: Paint,
  is_graded: Bool,
  plan: Plan,
  // The plan as it's drawn, which both sides use.
  tracks: Html,
  scenes: List<Scene>,
}

pub fn Card.new(
  puzzle: Puzzle,
  card_number: Int,
  paper: Paper,
  paint: Paint,
  is_graded: Bool = false,
) -> Card {
  plan = Plan(puzzle.layout)
  tracks = picture.tracks(puzzle.layout, plan)
  scenes = scene.stage(plan, puzzle)
  Card { puzzle, number: card_number, paper, paint, is_graded, plan, tracks, scenes }
}

// A part of the page.
data Area { x: F64, y: F64, width: F64, height: F64 }

fn Area.scale_for(self, plan: Plan) -> F64 {
  min(largest_scale, min(@width / plan.width, @height / plan.height))
}

fn Area.written_scale(self, plan: Plan) -> Text { @scale_for(plan).to_fixed(4) }

fn Area.frame(self) -> Html {
  """
    <rect x="{number(@x)}" y="{number(@y)}" width="{number(@width)}" height="{number(@height)}" rx="8" fill="{palette.panel}" stroke="{palette.panel_edge}"/>
    """
}

// Draws a scene as large as it fits, in the middle of the area.
fn Card.picture(self, scene: Scene, area: Area) -> Html {
  scale = area.scale_for(@plan)
  x = area.x + (area.width - @plan.width * scale) / 2.0
  y = area.y + (area.height - @plan.height * scale) / 2.0
  place = "translate({number(x)} {number(y)}) scale({area.written_scale(@plan)})"
  "<g transform=\"{place}\">{picture.scene(scene, @paint)}</g>\n"
}

fn Card.page_with(self, side: Side, content: Html) -> Text {
  head: Html = """
    <title>{@puzzle.layout.title}, card {@number}, {side.name}</title>
    <defs>{@tracks}</defs>
    """
  page.svg(@paper, head, content)
}

// From left to right, the front's banner has the title, any grade's badge, and the par in a circle.
const front_title_x = 60.0
const badge_x = 524.0
const par_x = 736.0
const par_radius = 50.0

fn badge(grade: Grade) -> Html {
  """
    <rect x="{badge_x}" y="54" width="150" height="54" rx="12" fill="{grade.color}"/>
    <text x="{badge_x + 75.0}" y="92" font-size="32" font-weight="bold" text-anchor="middle" fill="{palette.badge_ink}">{grade.word}</text>
    """
}

fn Card.front_heading(self) -> Html {
  // The title stops a little short of whatever is next to it.
  title_end = if @is_graded { badge_x - 10.0 } else { par_x - par_radius - 26.0 }
  title = @puzzle.layout.title
  title_size = font.fitted_title_size(title, 46.0, title_end - front_title_x)
  grade_badge: Html = if @is_graded { badge(Grade.of(@puzzle.par())) } else { "" }
  cars = @puzzle.start().rows.sum(row => row.size) - 1
  """
    {page.banner(top: 36, bottom: 160)}
    {page.title(title, x: front_title_x, y: 98, size: title_size)}{grade_badge}
    <text x="{front_title_x}" y="136" font-size="20" fill="{palette.gold}">Challenge {@number} · {cars.with_noun("car", "cars")} · Can you reach the goal in {@puzzle.par().with_noun("move", "moves")}?</text>
    <circle cx="{par_x}" cy="98" r="{par_radius}" fill="{palette.red}" stroke="{palette.gold}" stroke-width="4"/>
    <text x="{par_x}" y="80" font-size="17" font-weight="bold" text-anchor="middle" fill="{palette.cream}">PAR</text>
    <text x="{par_x}" y="124" font-size="46" font-weight="bold" text-anchor="middle" fill="{palette.cream}">{@puzzle.par()}</text>
    """
}

fn front_picture_area(panel_y: F64) -> Area {
  Area { x: 46.0, y: panel_y + 36.0, width: 748.0, height: 310.0 }
}

fn Card.front_panel(self, name: Str, scene: Scene, y: F64) -> Html {
  panel = Area { x: page.margin, y, width: page.content_width, height: 360.0 }
  """
    {panel.frame()}
    <text x="56" y="{number(y + 36.0)}" font-family="{font.serif}" font-size="28" font-weight="bold" fill="{palette.green}">{name}</text>
    {@picture(scene, front_picture_area(y))}
    """
}

const printed_rules: Html = print_rules()

fn print_rules() -> Html {
  var lines = List<Html>()
  for i, (lead, rest) in rules {
    y = 939 + 21 * i
    lines.push("""
      <text x="146" y="{y}" font-size="16" font-weight="bold" text-anchor="end" fill="{palette.red}">{lead}</text>
      <text x="160" y="{y}" font-size="16">{rest}</text>

      """)
  }

  Html.join(lines)
}

pub fn Card.front(self) -> Text {
  @page_with(:front, """
    {@front_heading()}
    {@front_panel("Start", @scenes[0], 176.0)}
    {@front_panel("Goal", Scene { ..@scenes[@puzzle.par()], trail: none }, 552.0)}
    {printed_rules}
    """)
}

const solution_area = Area { x: 33.0, y: 101.0, width: 774.0, height: 1054.0 }

// The panel for one of `count` moves, which are read across and then down.
fn move_panel(index: Int, count: Int, columns: Int) -> Area {
  width = solution_area.width / F64(columns)
  height = solution_area.height / F64(count.ceil_div(columns))
  gutter = min(3.0, min(width, height) / 20.0)
  Area {
    x: solution_area.x + F64(index % columns) * width + gutter,
    y: solution_area.y + F64(index / columns) * height + gutter,
    width: width - 2.0 * gutter,
    height: height - 2.0 * gutter,
  }
}

fn Area.caption_height(self) -> F64 { min(30.0, min(@height / 5.0, @width / 9.0)) }

fn Area.below_caption(self) -> Area {
  Area { ..self, y: @y + @caption_height(), height: @height - @caption_height() }
}

// The number of columns that makes the pictures largest.
fn best_columns(plan: Plan, par: Int) -> Int {
  var best = 1, best_scale = 0.0
  for columns in 1..=par {
    scale = move_panel(0, par, columns).below_caption().scale_for(plan)
    if scale > best_scale { (best, best_scale) = (columns, scale) }
  }

  best
}

fn Card.move_picture(self, index: Int, panel: Area) -> Html {
  words = caption.of(@puzzle.layout, @puzzle.yards[index], @puzzle.moves[index])
  unit = panel.caption_height()
  baseline = number(panel.y + 0.8 * unit)
  size = font.fitted_size(words, 0.54 * unit, panel.width - 1.5 * unit)
  """
    {panel.frame()}
    <circle cx="{number(panel.x + 0.62 * unit)}" cy="{number(panel.y + 0.62 * unit)}" r="{number(0.44 * unit)}" fill="{palette.green}"/>
    <text x="{number(panel.x + 0.62 * unit)}" y="{baseline}" font-size="{number(0.5 * unit)}" font-weight="bold" text-anchor="middle" fill="{palette.cream}">{index + 1}</text>
    <text x="{number(panel.x + 1.25 * unit)}" y="{baseline}" font-size="{number(size)}">{words}</text>
    {@picture(@scenes[index + 1], panel.below_caption())}
    """
}

// On the back's banner, the title begins at the left, and the summary and notes end at the right.
const back_title_x = 56.0
const back_notes_x = 786.0

fn Card.back_heading(self) -> Html {
  // This is the room for "par 24, with 23 reversals", and for any grade before it.
  summary_width = if @is_graded { 310.0 } else { 240.0 }
  title = "{@puzzle.layout.title}: solution {@number}"
  title_size = font.fitted_title_size(title, 26.0, back_notes_x - summary_width - back_title_x)
  """
    {page.banner(top: 30, bottom: 98)}
    {page.title(title, x: back_title_x, y: 64, size: title_size)}
    <text x="{back_notes_x}" y="52" font-size="17" font-weight="bold" text-anchor="end" fill="{palette.gold}">{grade.summary(@puzzle, @is_graded)}</text>
    <text x="{back_notes_x}" y="71" font-size="13" text-anchor="end" fill="{palette.cream}">Orange shows the way the engine came</text>
    <text x="{back_notes_x}" y="89" font-size="13" text-anchor="end" fill="{palette.cream}">A vehicle in a dashed box doesn't fit on the train's track, and is waiting on the points</text>
    """
}

pub fn Card.back(self) -> Text {
  par = @puzzle.par()
  columns = best_columns(@plan, par)
  pictures = List.filled_by(par, i => @move_picture(i, move_panel(i, par, columns)))
  @page_with(:back, "{@back_heading()}\n{pictures}")
}

// How long the cars of a picture in this area are on the paper, whose whole height the page takes.
fn Area.car_mm(self, plan: Plan, paper: Paper) -> F64 {
  // The file's scale is rounded, which can take a car across the limit for a warning.
  scale = @written_scale(plan).to_float() else panic("a scale is written as a number")
  picture.car_length * scale * paper.height_mm / page.height
}

// All the pictures on a side are the same size, so any one of them will do.
pub fn Side.car_mm(self, plan: Plan, par: Int, paper: Paper) -> F64 {
  area = match self {
    :front => front_picture_area(0.0)
    :back => move_panel(0, par, best_columns(plan, par)).below_caption()
  }

  area.car_mm(plan, paper)
}
