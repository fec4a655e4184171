// The color of a car's body, and of a letter that can be read on it.
import colors

// A color as it's saved, such as "#ffcc00".
pub type Color = Text
  where it.size == 7 and it[0] == '#' and it.bytes[1..].all(digit => digit is '0'..='9' | 'a'..='f')

// A letter with this much contrast tells the cars apart on a gray printout too.
const min_contrast = 4.5

const near_black: Color = "#1d1d1b"

// WCAG's relative luminance, from 0 for black to 1 for white.
fn luminance(color: Color) -> F64 {
  rgb = colors.parse(color) else panic("a Color is valid CSS")
  0.2126 * light(rgb.red()) + 0.7152 * light(rgb.green()) + 0.0722 * light(rgb.blue())
}

fn light(channel: u8) -> F64 { colors.srgb_to_linear(F64(channel) / 255.0) }

fn contrast(first: Color, second: Color) -> F64 {
  (a, b) = (luminance(first), luminance(second))
  (max(a, b) + 0.05) / (min(a, b) + 0.05)
}

// Middle tones, such as pure red, are too dark for near-black and too light for white. Pure black
// has a contrast above 21 / 4.5 wherever white's is below 4.5, since the two multiply to 21.
pub fn for_letter_on(body: Color) -> Color {
  if contrast(near_black, body) >= min_contrast { return near_black }
  if contrast("#ffffff", body) >= min_contrast { "#ffffff" } else { "#000000" }
}
