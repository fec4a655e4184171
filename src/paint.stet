// Which color each car is. This is kept out of Layout, so the code that deals puzzles never has it.
import ./color { Color }
import ./yard { Vehicle }

const default_colors: List<Color> = [
  "#f2705f", "#f7c948", "#6db7ec", "#8fd18a", "#cf9fe8", "#f9a8c8", "#5fd4c8", "#d9b48a",
]

// The colors that the layout file gives, by the cars' letters.
pub data Paint { given: Map<Vehicle, Color> = Map() }

pub fn Paint.color_of(self, car: Vehicle) -> Color {
  claim if @given.get(car) is some(color) { result == color }

  @given.get(car) else default_colors[Int(car - 'A') % default_colors.size]
}
