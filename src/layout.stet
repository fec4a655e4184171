// The tracks of a layout and how they're joined. Every track runs from west to east.

// The spec asks for a small layout with short sidings, and a card can't show more than this.
pub const max_tracks = 16
pub const max_room = 20

// How many vehicles fit on a track. The engine takes the place of one car.
pub type Room = Int where 1 <= it <= max_room

// A position in `Layout.tracks`.
pub type TrackId = Size

// A set of points, where a train can run from any track on one side to any on the other. Junctions
// are numbered from west to east.
pub type Junction = Size

// An end with no junction has a buffer stop. The rulebook would overlook a route over a track whose
// junctions were numbered the wrong way round, and par would then be too high.
pub data Track { name: Text, room: Room, west: Junction?, east: Junction? }
  where if west is some(first) and east is some(second) { first < second }

// The tracks are in the order in which they're drawn, from the top down. The engine starts and
// finishes on `home`.
pub data Layout { title: Text, tracks: List<Track>, home: TrackId }
  where home < tracks.size <= max_tracks

// How many cars can stand on the layout while the engine has its home track to itself.
pub fn Layout.parking_room(self) -> Int {
  @tracks.sum(track => Int(track.room)) - @tracks[@home].room
}
