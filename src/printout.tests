// Reads a card's side or the score sheet back from its SVG, by where things are on the page. It
// uses none of the code that drew it.
import ./visitor { Position, Railway, Stretch }

// `text` is all the text inside the element.
pub data Element { name: Text, attributes: Map<Text, Text>, children: List<Element>, text: Text }

fn unescaped(text: Str) -> Text {
  var plain: Text = text
  for (entity, letter) in [("&lt;", "<"), ("&gt;", ">"), ("&quot;", "\""), ("&#39;", "'")] {
    plain = plain.replace(entity, letter)
  }

  expect plain.count("&") == plain.count("&amp;")
  plain.replace("&amp;", "&")
}

fn opened_by(tag: Str) -> Element {
  (name, rest) = tag.cut(' ')
  parts = (rest else "").split('"').list()
  var attributes = Map<Text, Text>()
  for i in 1..parts.size by 2 { attributes[parts[i - 1].trim().trim_suffix("=")] = parts[i] }
  Element { name, attributes, children: [], text: "" }
}

pub fn parse(svg: Str) -> Element {
  var open: List<Element> = [opened_by("document")]
  for piece in svg.split('<').list()[1..] {
    (tag, some(text)) = piece.cut('>') else panic("a tag has no end")
    if not tag.starts_with("/") { open.push(opened_by(tag.trim_suffix("/"))) }
    if tag.starts_with("/") or tag.ends_with("/") {
      closed = open.pop() else panic("nothing is open")
      expect tag.ends_with("/") or tag == "/{closed.name}"
      open[open.size - 1].text.add(closed.text)
      open[open.size - 1].children.push(closed)
    }

    open[open.size - 1].text.add(unescaped(text))
  }

  expect open.size == 1 and open[0].children.map(child => child.name) == ["svg"]
  open[0].children[0]
}

pub fn Element.all(self, name: Str) -> List<Element> {
  @children.filter(child => child.name == name)
}

pub fn Element.with_id(self, id: Str) -> Element {
  @children.first_where(child => child.attributes.get("id") == id) else panic("{id} is missing")
}

// The numbers in a value such as "1,2 3,4" or "translate(1 2) scale(3)".
pub fn Element.numbers(self, attribute: Str) -> List<F64> {
  @attributes[attribute].split_in(ascii_set(" ,()")).filter_map(word => word.to_float())
}

pub fn Element.number(self, attribute: Str) -> F64 { @numbers(attribute)[0] }

// The vehicles in a picture, apart from the engine.
pub fn Element.cars(self) -> List<Element> {
  @all("g").filter(figure => figure.children[0].attributes.get("href") != "#engine")
}

fn millimeters(length: Str) -> F64 {
  amount = length[..length.size - 2].to_float() else panic("{length} isn't a length")
  match length.last_bytes(2) {
    "mm" => amount
    "in" => amount * 25.4
    else => panic("{length} has no unit")
  }
}

// How long one of the drawing's units is on paper.
fn unit_mm(page: Element) -> F64 {
  [_, _, width, height] = page.numbers("viewBox") else panic("a view has a corner and a size")
  min(
    millimeters(page.attributes["width"]) / width,
    millimeters(page.attributes["height"]) / height,
  )
}

pub fn smallest_type_mm(svg: Str) -> F64 {
  page = parse(svg)
  sizes = page.all("text").map(text => text.number("font-size") * unit_mm(page))
  sizes.min() else panic("there are no words")
}

// How long each car in each picture is on paper, in millimeters, not counting its outline.
pub fn car_lengths(svg: Str) -> List<F64> {
  page = parse(svg)
  unit = unit_mm(page)
  page.all("g").flat_map(picture => {
    scale = picture.numbers("transform")[2]
    picture.cars().map(car => car.children[0].number("width") * scale * unit)
  })
}

// Each letter and body color that are together in any picture, as in "A #f2705f", in order.
pub fn car_colors(svg: Str) -> List<Text> {
  cars = parse(svg).all("g").flat_map(picture => picture.cars())
  Set.of(cars.map(car => "{car.text} {car.children[0].attributes["fill"]}")).keys().sorted()
}

// The whole page, but for the colors of the cars' bodies and letters.
pub fn unpainted(svg: Str) -> Element {
  var page = parse(svg)
  for edit picture in page.children {
    if picture.name != "g" { continue }
    for edit figure in picture.children {
      for edit shape in figure.children { _ = shape.attributes.swap_remove("fill") }
    }
  }

  page
}

pub data Spot { x: F64, y: F64 }

pub fn Spot.distance_to(self, other: Spot) -> F64 { (other.x - @x).hypot(other.y - @y) }

// Numbers are written with two decimals.
pub fn Spot.is_at(self, other: Spot) -> Bool { @distance_to(other) < 0.05 }

// Whether this lies on a line that runs from west to east.
pub fn Spot.is_on(self, line: [Spot]) -> Bool {
  any i in 1..line.size {
    (a, b) = (line[i - 1], line[i])
    share = ((@x - a.x) / max(b.x - a.x, 0.001)).clamp(0.0, 1.0)
    @is_at(Spot { x: a.x + (b.x - a.x) * share, y: a.y + (b.y - a.y) * share })
  }
}

fn Element.corner(self) -> Spot { Spot { x: @number("x"), y: @number("y") } }

fn Element.center(self) -> Spot {
  Spot { x: @number("x") + @number("width") / 2.0, y: @number("y") + @number("height") / 2.0 }
}

fn Element.holds(self, spot: Spot) -> Bool {
  (spot.x - @center().x).abs() <= @number("width") / 2.0 + 0.05
    and (spot.y - @center().y).abs() <= @number("height") / 2.0 + 0.05
}

fn Element.points(self) -> List<Spot> {
  @numbers("points").chunks(2).map(pair => Spot { x: pair[0], y: pair[1] })
}

// A track's rails, and the middle of each place where a vehicle may stand.
pub data Rails { line: List<Spot>, cells: List<Spot> }

// A framed picture, with its words from left to right. `waiting` has the vehicles that are shown as
// waiting on the points, from west to east.
pub data Panel {
  words: List<Text>,
  vehicles: Map<u8, Spot>,
  angles: Map<u8, F64>,
  waiting: Text,
  trail: List<Spot>,
}

// The panels are in reading order, and so are the words that are outside them.
pub data PrintedSide {
  railway: Railway,
  rails: List<Rails>,
  panels: List<Panel>,
  words: List<Text>,
}

// The rails are shown, with a buffer stop at each end that leads nowhere, and at no other.
fn check_ends(plan: Element, lines: [List<Spot>]) {
  expect plan.all("use").any(layer => layer.attributes["href"] == "#lines")

  buffers = plan.all("rect").filter(rect => rect.number("width") < 10.0)
  ends = lines.flat_map(line => [line[0], line[line.size - 1]])
  for end in ends {
    is_dead_end = ends.count(other => other.is_at(end)) == 1
    expect buffers.any(buffer => buffer.holds(end)) == is_dead_end
  }
}

fn read_tracks(definitions: Element) -> (Railway, List<Rails>) {
  lines = definitions.with_id("lines").children.map(line => line.points())
  plan = definitions.with_id("tracks")
  check_ends(plan, lines)

  cells = plan.all("rect").filter(rect => rect.number("width") > 30.0).map(rect => rect.center())
  rails = lines.map(line => Rails { line, cells: cells.filter(cell => cell.is_on(line)) })
  tracks = rails.map(track => {
    (west, east) = (track.cells[0], track.cells[track.cells.size - 1])
    above = Spot { x: (west.x + east.x) / 2.0, y: west.y - 20.0 }
    label = plan.all("text").first_where(text => text.corner().is_at(above)) else panic("no name")
    (name, room) = label.text.cut(' ')
    expect room == "({track.cells.size})"

    end = track.line[track.line.size - 1]
    joins = List.filled_by(lines.size, id => id).filter(id => lines[id][0].is_at(end))
    Stretch { name, room: track.cells.size, joins }
  })

  (Railway { tracks }, rails)
}

// The vehicles that have a dashed box around them, from west to east.
fn boxed_vehicles(picture: Element, vehicles: Map<u8, Spot>) -> Text {
  boxes = picture.all("rect").sorted_by(box => box.number("transform"))
  letters = boxes.map(box => {
    [x, y, _] = box.numbers("transform") else panic("a box has a place and an angle")
    expect box.attributes.has("stroke-dasharray")

    // A vehicle is 36 by 26, and mustn't hide its box.
    expect box.holds(Spot { x: -20.0, y: -16.0 }) and box.holds(Spot { x: 20.0, y: 16.0 })
    vehicles.keys().first_where(letter => vehicles[letter].is_at(Spot { x, y }))
      else panic("a box is empty")
  })

  letters.utf8_lossy()
}

fn read_panel(frame: Element, page: Element, rails: [Rails]) -> Panel {
  [picture] = page.all("g").filter(group => {
    [x, y, scale] = group.numbers("transform") else panic("a picture has a place and a scale")
    rails.all(track => track.line.all(p => {
      frame.holds(Spot { x: x + p.x * scale, y: y + p.y * scale })
    }))
  }) else panic("a frame needs one whole picture")

  expect picture.children[0].attributes["href"] == "#tracks"

  var vehicles = Map<u8, Spot>(), angles = Map<u8, F64>()
  for figure in picture.all("g") {
    [x, y, angle] = figure.numbers("transform") else panic("a vehicle has a place and an angle")
    letter: Text = if figure.children[0].attributes.get("href") == "#engine" {
      "*"
    } else {
      figure.text
    }

    expect letter.size == 1 and not vehicles.has(letter[0])
    vehicles[letter[0]] = Spot { x, y }
    angles[letter[0]] = angle
  }

  words = in_reading_order(page.all("text").filter(text => frame.holds(text.corner())))
  Panel {
    words: words.map(word => word.text),
    vehicles,
    angles,
    waiting: boxed_vehicles(picture, vehicles),
    trail: picture.all("polyline").flat_map(line => line.points()),
  }
}

fn in_reading_order(elements: [Element]) -> List<Element> {
  elements.sorted_by(element => (element.number("y"), element.number("x")))
}

// The rows of a score sheet, down its left table and then its right, with bars between their cells.
pub fn table_rows(svg: Str) -> List<Text> {
  page = parse(svg)
  texts = page.all("text").map(text => (text.corner(), text.text))
  cells = page.all("rect").filter(rect => rect.attributes.get("stroke") == "#857a62")
  ordered = in_reading_order(cells)
  rows = ordered.chunks(5).list().sorted_by(row => row[0].number("x"))
  rows.map(
    row => row
      .map(cell => {
        (center, width, height) = (cell.center(), cell.number("width"), cell.number("height"))
        texts
          .filter(
            ((spot, _)) => (spot.x - center.x).abs() < width / 2.0
              and (spot.y - center.y).abs() < height / 2.0
          )
          .map(text => text.1)
          .join(" ")
      })
      .join("|")
  )
}

pub fn PrintedSide.read(svg: Str) -> PrintedSide {
  page = parse(svg)
  (railway, rails) = read_tracks(page.all("defs")[0])
  frames = page.all("rect").filter(rect => rect.attributes["fill"] == "#fffdf7")
  expect page.all("g").size == frames.size

  words = page.all("text").filter(text => not frames.any(frame => frame.holds(text.corner())))
  expect words.all(text => 18.0 < text.number("x") < 822.0 and 18.0 < text.number("y") < 1170.0)
  PrintedSide {
    railway,
    rails,
    panels: in_reading_order(frames).map(frame => read_panel(frame, page, rails)),
    words: in_reading_order(words).map(word => word.text).filter(word => not word.is_empty()),
  }
}

// The vehicles in a track's cells, from west to east.
pub fn Panel.row_on(self, track: Rails) -> Text {
  var row = List<u8>()
  for cell in track.cells {
    for letter, spot in @vehicles {
      if spot.is_at(cell) { row.push(letter) }
    }
  }

  row.utf8_lossy()
}

// What a panel shows, if it has nothing on the points.
pub fn PrintedSide.position_in(self, panel: Panel) -> Position {
  rows = @rails.map(track => panel.row_on(track))
  expect rows.sum(row => row.size) == panel.vehicles.size
  Position { rows }
}

// Each picture, as in "*..|.AB|..". There are bars between the tracks, and each cell has the
// vehicle that stands level in its very middle, or else a dot.
pub fn PrintedSide.cells(self) -> List<Text> {
  @panels.map(panel => {
    rows =
      @rails.map(track => track.cells.map(cell => panel.vehicle_in(cell) else '.').utf8_lossy())
    rows.join("|")
  })
}

fn Panel.vehicle_in(self, cell: Spot) -> u8? {
  @vehicles.keys().first_where(letter => @vehicles[letter] == cell and @angles[letter] == 0.0)
}
