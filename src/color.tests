import ./lettering

test "a letter is near-black on a light car, white on a dark one, and black in between" {
  expect for_letter_on(each("#ffffff", "#ffcc00", "#f2705f", "#848484")) == "#1d1d1b"
  expect for_letter_on(each("#838383", "#808080", "#ff0000", "#777777")) == "#000000"
  expect for_letter_on(each("#767676", "#0000ff", "#1d1d1b", "#000000")) == "#ffffff"
}

// Green counts the most, so its range takes most of these colors through all three kinds of letter.
test "a letter has a contrast of at least 4.5 with any color" (red: u8, blue: u8) {
  for green in 0..256 {
    body = Color("#{Int(red).hex(2)}{green.hex(2)}{Int(blue).hex(2)}")
    expect lettering.contrast(for_letter_on(body), body) >= 4.5
  }
}
