// Stands in for the person, by tapping starting patches wherever there's most room.
import random { Rng }
import ./block { Style }
import ./quilt { bed }
import ./quilter { Quilter }
import ./rect { Rect }

const first_blocks = 4
const pieces_between_blocks = 11

// A block needs this many centimeters on every side to be worth starting.
const elbow_room = 15

pub type Helper { rng: Rng }

pub fn Helper.new(seed: Int) -> Helper { Helper { rng: random.new(seed) } }

// Call this before each piece is sewn.
pub fn Helper.lend_a_hand(edit self, edit maker: Quilter) {
  sewn = maker.quilt.pieces.size
  if sewn >= first_blocks and sewn % pieces_between_blocks != 0 { return }
  _ = @start_block(edit maker, Style.all[@rng.below(Style.all.size)], elbow_room)
}

// Starts a block at the roomiest of a few spots. Returns false if that one hasn't enough room.
pub fn Helper.start_block(edit self, edit maker: Quilter, style: Style, least_room: Int) -> Bool {
  taken = maker.quilt.pieces.map(piece => piece.place) + maker.waiting.map(strip => strip.place)
  spots = List.filled_by(12, _ => (@rng.below(bed.width), @rng.below(bed.height)))
  (x, y) = spots.max_by(spot => room_around(spot.0, spot.1, taken)) else panic("twelve were drawn")
  room_around(x, y, taken) >= least_room and maker.start_block(x, y, style)
}

// The bed's edge doesn't grow toward a block as a neighbor does, so it can be nearer.
fn room_around(x: Int, y: Int, taken: [Rect]) -> Int {
  var room = min(min(x, bed.width - x), min(y, bed.height - y)) * 2
  for place in taken {
    room = min(room, max(max(place.x - x, x - place.right()), max(place.y - y, y - place.bottom())))
  }

  room
}

expect room_around(10, 70, []) == 20
expect room_around(90, 70, [Rect { x: 60, y: 60, width: 20, height: 20 }]) == 10
