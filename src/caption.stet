// Says in words what a move does.
import ./layout { Layout }
import ./yard { Move, Vehicle, Yard, engine }

fn letters(cars: [Vehicle]) -> Text { cars.map(car => "{Char(car)}").join(" ") }

pub fn of(layout: Layout, before: Yard, move: Move) -> Text {
  (_, train) = before.uncouple(move)
  place = train.find(engine) else panic("every train has the engine")
  (west, east) = (letters(train[..place]), letters(train[place + 1..]))
  (pushed, pulled) = if move.heading is :east { (east, west) } else { (west, east) }
  action: Text = match (pushed.is_empty(), pulled.is_empty()) {
    (true, true) => "Run alone"
    (false, true) => "Push {pushed}"
    (true, false) => "Pull {pulled}"
    (false, false) => "Push {pushed} and pull {pulled}"
  }

  "{action} to {layout.tracks[move.to].name}"
}
