// One cut, acted out. A scrap flies to the mat and is cut, and its parts fly to where they belong.
// Time is in beats, and a new journey starts on each beat.
import math { tau }
import shading { Vec2, direction, saturate }
import ../rules/bag { Scrap }
import ../rules/cutting { is_worth_keeping }
import ../rules/quilt { Piece }
import ../rules/rect { Rect }
import ./floor_plan { FloorPlan }
import ./heaps { pose_in_bag, pose_in_basket }
import ./shapes { center_of }
import ./swatch { Pose, Swatch }

pub const reaches_mat = 1.7
pub const cut_begins = 2.0
pub const cut_ends = 3.0
pub const lands = 6.0

// `origin` is where on the mat the corner of the whole remnant would lie.
pub data Journey { piece: Piece, from: Pose, origin: Vec2, age: F32 = 0 }

pub fn Journey.offcuts(self) -> List<Scrap> {
  parts = [@piece.cut.beside, @piece.cut.below].filter(part => part.area() > 0)
  parts.map(cloth => Scrap { ..@piece.source, cloth })
}

pub fn Journey.pose_on_mat(self, part: Rect, plan: FloorPlan) -> Pose {
  Pose { center: plan.mat + @origin + center_of(part) }
}

// The whole scrap until it's cut, and then the piece.
pub fn Journey.swatch(self, plan: FloorPlan) -> Swatch {
  Piece { source, cut, .. } = @piece
  if @age < cut_ends {
    return Swatch(source, @from.toward(@pose_on_mat(source.cloth, plan), @age / reaches_mat))
  }

  Swatch(@piece.scrap(), @pose_on_mat(cut.piece, plan).toward(pose_on_bed(@piece), @delivered()))
}

pub fn pose_on_bed(piece: Piece) -> Pose {
  Pose { center: center_of(piece.place), angle: if piece.cut.is_turned { tau / 4 } else { 0 } }
}

// Where the piece and each of its offcuts are now, even if they've yet to be cut apart.
pub fn Journey.parts(self, plan: FloorPlan) -> List<(Scrap, Pose)> {
  held = @swatch(plan).pose
  if @age >= cut_ends {
    return [(@piece.scrap(), held)]
      + @offcuts().map(offcut => (offcut, @pose_of_offcut(offcut, plan)))
  }

  ([@piece.scrap()] + @offcuts()).map(part => {
    offset = (center_of(part.cloth) - center_of(@piece.source.cloth)) * held.scale
    (part, Pose { ..held, center: held.center + offset.rotate(direction(held.angle)) })
  })
}

pub fn Journey.pose_of_offcut(self, offcut: Scrap, plan: FloorPlan) -> Pose {
  home = if is_worth_keeping(offcut.cloth) {
    pose_in_bag(offcut, plan.bag)
  } else {
    pose_in_basket(offcut, plan.basket)
  }

  // Offcuts linger on the mat, so that the piece is seen to leave them.
  @pose_on_mat(offcut.cloth, plan).toward(home, @delivered() * 1.3 - 0.3)
}

fn Journey.delivered(self) -> F32 { saturate((@age - cut_ends) / (lands - cut_ends)) }
