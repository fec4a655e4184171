// Finds a puzzle's twins as README.md defines them, by trying every way for like tracks to trade
// places. The tests compare the program with this, so it shares none of the program's code.
import ./layout { Layout }

// The rows of a start, and those of a goal.
pub type Ends = (List<Text>, List<Text>)

fn are_alike(layout: Layout, first: Int, second: Int) -> Bool {
  (a, b) = (layout.tracks[first], layout.tracks[second])
  (a.room, a.west, a.east) == (b.room, b.west, b.east) and not [first, second].has(layout.home)
}

// Each trade lists the track that takes the place of each track.
pub fn all(layout: Layout) -> List<List<Int>> {
  var trades: List<List<Int>> = [[]]
  for place in 0..layout.tracks.size {
    ids = List
      .filled_by(layout.tracks.size, id => id)
      .filter(id => id == place or are_alike(layout, id, place))
    trades = trades.flat_map(trade => ids.filter(id => not trade.has(id)).map(id => trade + [id]))
  }

  trades
}

// The puzzle after a trade, with its cars lettered in the order in which they now start.
pub fn traded(ends: Ends, trade: [Int]) -> Ends {
  cars = trade.map(id => ends.0[id]).join("").replace("*", "")
  [start, goal] = [ends.0, ends.1].map(rows => trade.map(id => {
    rows[id].bytes
      .map(car => if cars.find(car) is some(at) { 'A' + u8(at) } else { car })
      .utf8_lossy()
  })) else panic("there are two")

  (start, goal)
}

// The first of a puzzle's twins in alphabetical order, which stands for them all.
pub fn first_twin(ends: Ends, trades: [List<Int>]) -> Ends {
  trades.map(trade => traded(ends, trade)).min() else panic("no track has to move")
}
