// Checks that the words on one side of a card can be read, by measuring them in real fonts, and the
// cars' letters against their colors.
import random
import ./printout { Element }

// The width of each character from the space to the tilde, in thousandths of the font's size. The
// first two are Arial's. The third is DejaVu Serif's, a wide stand-in where there's no Georgia.
const sans: List<Int> = [
  278, 278, 355, 556, 556, 889, 667, 191, 333, 333, 389, 584, 278, 333, 278, 278, 556, 556, 556,
  556, 556, 556, 556, 556, 556, 556, 278, 278, 584, 584, 584, 556, 1015, 667, 667, 722, 722, 667,
  611, 778, 722, 278, 500, 667, 556, 833, 722, 778, 667, 778, 722, 667, 611, 722, 667, 944, 667,
  667, 611, 278, 278, 278, 469, 556, 333, 556, 556, 500, 556, 556, 278, 556, 556, 222, 222, 500,
  222, 833, 556, 556, 556, 556, 333, 500, 278, 556, 500, 722, 500, 500, 500, 334, 260, 334, 584,
]

const sans_bold: List<Int> = [
  278, 333, 474, 556, 556, 889, 722, 238, 333, 333, 389, 584, 278, 333, 278, 278, 556, 556, 556,
  556, 556, 556, 556, 556, 556, 556, 333, 333, 584, 584, 584, 611, 975, 722, 722, 722, 722, 667,
  611, 778, 722, 278, 556, 722, 611, 833, 722, 778, 667, 778, 722, 667, 611, 722, 667, 944, 667,
  667, 611, 333, 278, 333, 584, 556, 333, 556, 611, 556, 611, 556, 333, 611, 611, 278, 278, 556,
  278, 889, 611, 611, 611, 611, 389, 556, 333, 611, 556, 778, 556, 556, 500, 389, 280, 389, 584,
]

const serif_bold: List<Int> = [
  348, 439, 521, 838, 696, 950, 903, 306, 473, 473, 523, 838, 348, 415, 348, 365, 696, 696, 696,
  696, 696, 696, 696, 696, 696, 696, 369, 369, 838, 838, 838, 586, 1000, 776, 845, 796, 867, 762,
  710, 854, 945, 468, 473, 869, 703, 1107, 914, 871, 752, 871, 831, 722, 744, 872, 776, 1123, 776,
  714, 730, 473, 365, 473, 838, 500, 500, 648, 699, 609, 699, 636, 430, 699, 727, 380, 362, 693,
  380, 1058, 727, 667, 699, 699, 527, 563, 462, 727, 581, 861, 596, 581, 568, 643, 364, 643, 838,
]

// Any character that isn't ASCII is taken to be square, as in Chinese.
fn width_in(font: [Int], words: Str) -> F64 {
  F64(words.char_list().sum(c => if Int(c) < 127 { font[Int(c) - 32] } else { 1000 })) / 1000.0
}

// A word of up to 40 characters, which may all be the widest that there are.
pub fn random_word(edit rng: random.Rng) -> Text {
  var word = ""
  for _ in 0..=rng.below(4) {
    letter: Text = if rng.below(20) == 0 { "駅" } else { "{Char('!' + u8(rng.below(94)))}" }
    word.add(letter.repeat(1 + rng.below(10)))
  }

  word
}

data Bounds { left: F64, top: F64, right: F64, bottom: F64 }

fn Bounds.of_text(text: Element) -> Bounds {
  is_bold = text.attributes.has("font-weight")
  font = if text.attributes.has("font-family") {
    serif_bold
  } else if is_bold {
    sans_bold
  } else {
    sans
  }

  bolder = text.all("tspan").sum(span => width_in(sans_bold, span.text) - width_in(font, span.text))
  (x, y, size) = (text.number("x"), text.number("y"), text.number("font-size"))
  width = (width_in(font, text.text) + bolder) * size
  left = match text.attributes.get("text-anchor") else "start" {
    "middle" => x - width / 2.0
    "end" => x - width
    else => x
  }

  Bounds { left, top: y - 0.75 * size, right: left + width, bottom: y + 0.22 * size }
}

fn Bounds.of_shape(shape: Element) -> Bounds {
  if shape.name == "circle" {
    (x, y, r) = (shape.number("cx"), shape.number("cy"), shape.number("r"))
    return Bounds { left: x - r, top: y - r, right: x + r, bottom: y + r }
  }

  (left, top) = if shape.attributes.has("x") {
    (shape.number("x"), shape.number("y"))
  } else {
    (0.0, 0.0)
  }

  Bounds { left, top, right: left + shape.number("width"), bottom: top + shape.number("height") }
}

// Where this part of the plan is on the page.
fn Bounds.in_picture(self, picture: Element) -> Bounds {
  [x, y, scale] = picture.numbers("transform") else panic("a picture has a place and a scale")
  Bounds {
    left: x + @left * scale,
    top: y + @top * scale,
    right: x + @right * scale,
    bottom: y + @bottom * scale,
  }
}

fn Bounds.overlaps(self, other: Bounds) -> Bool {
  @left < other.right and other.left < @right and @top < other.bottom and other.top < @bottom
}

fn Bounds.holds(self, other: Bounds) -> Bool {
  @left <= other.left and other.right <= @right and @top <= other.top and other.bottom <= @bottom
}

// Lists the words that run into others, or across the edge of a frame, a banner or a badge.
pub fn collisions(svg: Str) -> List<Text> {
  page = printout.parse(svg)
  names = page.all("defs").flat_map(definitions => definitions.with_id("tracks").all("text"))
  var texts = page.all("text").map(text => (text.text, Bounds.of_text(text)))
  for picture in page.all("g") {
    for name in names {
      texts.push((name.text, Bounds.of_text(name).in_picture(picture)))
    }
  }

  shapes = (page.all("rect") + page.all("circle")).map(shape => Bounds.of_shape(shape))
  var found = List<Text>()
  for i, (words, bounds) in texts {
    if shapes.any(shape => shape.overlaps(bounds) and not shape.holds(bounds)) {
      found.push_unique("{words} crosses an edge")
    }

    for (earlier, other) in texts[..i] {
      if other.overlaps(bounds) { found.push_unique("{earlier} runs into {words}") }
    }
  }

  found
}

// WCAG's relative luminance of a color such as "#f2705f". It's all that a gray printout keeps.
fn luminance(color: Str) -> F64 {
  expect color.size == 7 and color.starts_with("#")
  light = [1, 3, 5].map(at => {
    level = F64(color[at..at + 2].parse_digits(16) else panic("{color} isn't a color")) / 255.0
    if level <= 0.04045 { level / 12.92 } else { ((level + 0.055) / 1.055).pow(2.4) }
  })

  0.2126 * light[0] + 0.7152 * light[1] + 0.0722 * light[2]
}

pub fn contrast(first: Str, second: Str) -> F64 {
  (a, b) = (luminance(first), luminance(second))
  (max(a, b) + 0.05) / (min(a, b) + 0.05)
}

test "contrast is measured as WCAG does" {
  colors = ["#000000", "#767676", "#777777", "#ff0000", "#0000ff", "#ffffff"]
  expect colors.map(color => contrast(color, "#ffffff").to_fixed(2))
    == ["21.00", "4.54", "4.48", "4.00", "8.59", "1.00"]
}

// The size of a text that's just `word`, and its contrast with the last shape that's drawn under
// it.
pub fn size_and_contrast(svg: Str, word: Str) -> (F64, F64) {
  page = printout.parse(svg)
  at = page.children.find_where(child => child.text == word) else panic("{word} is missing")
  text = page.children[at]
  under = page.children[..at].last_where(
    shape => shape.name == "rect" and Bounds.of_shape(shape).holds(Bounds.of_text(text))
  ) else panic("there's nothing under {word}")
  (text.number("font-size"), contrast(text.attributes["fill"], under.attributes["fill"]))
}

// The letter of each car in each picture, and its contrast with the body that it's drawn over.
pub fn car_contrasts(svg: Str) -> List<(Text, F64)> {
  printout.parse(svg).all("g").flat_map(picture => picture.cars()).map(car => {
    expect car.children.map(child => child.name) == ["rect", "text"]
    (car.text, contrast(car.children[0].attributes["fill"], car.children[1].attributes["fill"]))
  })
}
