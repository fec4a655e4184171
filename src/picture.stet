// Draws track plans and their vehicles as SVG, in the plan's own units.
import markup
import ./color { Color }
import ./font
import ./layout { Layout, Track }
import ./line { Line, Point }
import ./page { number }
import ./paint { Paint }
import ./palette
import ./plan { Plan, slot }
import ./scene { Figure, Scene }
import ./yard { Vehicle, engine }

// The length of a car's body, not counting its outline.
pub const car_length = 36.0

const name_color: Str = "#4a4438"
const sleeper_color: Str = "#b9a583"
const rail_color: Str = "#4f4b45"
const ballast_color: Str = "#efe8d6"
const trail_color: Str = "#f07c12"

// The parts of the engine.
const frame_color: Str = "#1d1d1b"
const buffer_beam_color: Str = "#d03a28"
const boiler_color: Str = "#2f7d54"
const cab_color: Str = "#56615c"
const chimney_color: Str = "#111"

const engine_shape: Html = """
  <g id="engine">
  <rect x="-18" y="-13" width="36" height="26" rx="3" fill="{frame_color}"/>
  <rect x="-18" y="-13" width="3" height="26" fill="{buffer_beam_color}"/>
  <rect x="15" y="-13" width="3" height="26" fill="{buffer_beam_color}"/>
  <rect x="-6" y="-8" width="20" height="16" rx="5" fill="{boiler_color}"/>
  <rect x="-14" y="-11" width="11" height="22" rx="2" fill="{cab_color}"/>
  <circle cx="2" r="3" fill="{palette.gold}"/>
  <circle cx="9.5" r="3" fill="{chimney_color}" stroke="{palette.gold}" stroke-width="1"/>
  </g>
  """

fn points(line: Line) -> Text {
  line.points.map(point => "{number(point.x)},{number(point.y)}").join(" ")
}

// The shaded strip on which vehicles may stand, with a cell for each, and the track's name.
fn standing_room(track: Track, origin: Point, name_width: F64) -> Html {
  var cells = List<Html>()
  for i in 0..track.room {
    x = number(origin.x + F64(i) * slot + 1.0)
    cells.push("""
      <rect x="{x}" y="{number(origin.y - 16.0)}" width="38" height="32" rx="3" fill="{palette.shading}"/>
      """)
  }

  length = F64(track.room) * slot
  size = font.fitted_size("{track.name} ({track.room})", 15.0, name_width)
  """
    {cells}<text x="{number(origin.x + length / 2.0)}" y="{number(origin.y - 20.0)}" font-size="{number(size)}" text-anchor="middle" fill="{name_color}">{track.name} <tspan font-weight="bold">({track.room})</tspan></text>
    """
}

fn buffer_stop(x: F64, y: F64) -> Html {
  """
    <rect x="{number(x - 2.5)}" y="{number(y - 11.0)}" width="5" height="22" rx="1.5" fill="{palette.red}"/>
    """
}

// The plan with no vehicles, for a card to define once and use in each picture.
pub fn tracks(layout: Layout, plan: Plan) -> Html {
  var rooms = List<Html>(), lines = List<Html>(), buffers = List<Html>()
  for id, drawn in plan.tracks {
    track = layout.tracks[id]
    rooms.push(standing_room(track, drawn.origin, plan.name_width(layout, id)))
    lines.push("<polyline points=\"{points(drawn.line)}\"/>")
    if track.west is none {
      buffers.push(buffer_stop(drawn.origin.x - 2.5, drawn.origin.y))
    }

    if track.east is none {
      buffers.push(buffer_stop(drawn.line.end().x + 2.5, drawn.origin.y))
    }
  }

  // A pale stroke on top of a dark one leaves a rail showing on either side.
  """
    <g id="lines" fill="none">{lines}</g>
    <g id="tracks">{rooms}
    <use href="#lines" stroke="{sleeper_color}" stroke-width="16" stroke-dasharray="3 5"/>
    <use href="#lines" stroke="{rail_color}" stroke-width="9"/>
    <use href="#lines" stroke="{ballast_color}" stroke-width="5.4"/>
    {buffers}</g>
    {engine_shape}
    """
}

fn car(letter: Vehicle, body: Color) -> Html {
  label = "{Char(letter)}"
  """
    <rect x="{-car_length / 2.0}" y="-13" width="{car_length}" height="26" rx="4" fill="{body}" stroke="{palette.ink}" stroke-width="1.5"/><text y="7.5" font-size="21" font-weight="bold" text-anchor="middle" fill="{color.for_letter_on(body)}">{label}</text>
    """
}

// Marks a vehicle that's waiting on the points. It's black and white, so it shows in gray too.
fn dashed_box(place: Str) -> Html {
  """
    <rect transform="{place}" x="-20" y="-17" width="40" height="34" fill="#ffffff" stroke="#000000" stroke-width="3" stroke-dasharray="8 4.33"/>
    """
}

fn vehicle(figure: Figure, paint: Paint) -> Html {
  angle = (figure.east.y - figure.west.y).atan2(figure.east.x - figure.west.x).to_degrees()
  place = "translate({number(figure.center.x)} {number(figure.center.y)}) rotate({number(angle)})"
  body: Html = if figure.vehicle == engine {
    "<use href=\"#engine\"/>"
  } else {
    car(figure.vehicle, paint.color_of(figure.vehicle))
  }

  mark: Html = if figure.is_waiting { dashed_box(place) } else { "" }
  "{mark}<g transform=\"{place}\">{body}</g>\n"
}

// Marks the way that the engine came, with a ring where it set off.
fn trail(line: Line) -> Html {
  start = line.points[0]
  """
    <polyline points="{points(line)}" fill="none" stroke="{trail_color}" stroke-width="10" stroke-linejoin="round"/>
    <circle cx="{number(start.x)}" cy="{number(start.y)}" r="8" fill="{palette.white}" stroke="{trail_color}" stroke-width="5"/>

    """
}

// The vehicles of one scene, on the plan that `tracks` defines.
pub fn scene(scene: Scene, paint: Paint) -> Html {
  var parts = List<Html>()
  if scene.trail is some(line) { parts.push(trail(line)) }
  for row in scene.rows {
    for figure in row { parts.push(vehicle(figure, paint)) }
  }

  "<use href=\"#tracks\"/>\n{parts}"
}
