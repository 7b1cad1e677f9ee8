// The quilter at work, with the passing of time.
import shading { Vec2 }
import ./rules/block { Style }
import ./rules/quilter { Quilter, full_bag }

const pieces_per_second = 4.0

// `due` counts up to 1, when the next piece is cut.
pub type World { pub quilter: Quilter, pub readonly time: F64 = 0.0, due: F64 = 0.0 }

pub fn World.new(seed: Int) -> World {
  var maker = Quilter(seed, :farmhouse, :barn_raising)
  maker.fill_bag(full_bag)
  World { quilter: maker }
}

// Starts a block at a point of the bed, and returns false if there's no room there.
pub fn World.tap(edit self, at: Vec2, style: Style) -> Bool {
  @quilter.start_block(at.x.floor().to_int_clamped(), at.y.floor().to_int_clamped(), style)
}

pub fn World.step(edit self, seconds: F64) {
  @time += seconds
  @due += seconds * pieces_per_second
  while @due >= 1.0 {
    @due -= 1.0
    _ = @quilter.sew_next()
  }
}
