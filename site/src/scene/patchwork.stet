// The pieces that have been sewn, as they lie on the bed.
import shading { Quad, Rgba, Vec2, exp, noise, vec2 }
import ../rules/quilt { Piece }
import ../rules/seams { hand_sewn, wobble }
import ./cloth { Cloth }
import ./quilting { quilted }
import ./shapes { box, center_of, line, shadow, shadow_fall, size_of }

// `source` is the point of the remnant that's at the patch's center.
pub data Patch { cloth: Cloth, center: Vec2, size: Vec2, source: Vec2, is_turned: Bool }

pub fn Patch.new(piece: Piece) -> Patch {
  Patch {
    cloth: Cloth(piece.source.fabric),
    center: center_of(piece.place),
    size: size_of(piece.place),
    source: center_of(piece.cut.piece),
    is_turned: piece.cut.is_turned,
  }
}

pub fn Patch.quad(self, blur: F32) -> Quad {
  Quad.rectangle(@center, @size + (wobble + blur) * 2, 0)
}

pub fn Patch.shadow_quad(self) -> Quad { Quad.rectangle(@center + shadow_fall, @size + 4, 0) }

pub fn Patch.shadow_at(self, at: Vec2) -> Rgba {
  shadow(box(hand_sewn(at) - @center - shadow_fall * 0.5, @size / 2, 0), 0.9).opaque()
}

pub fn Patch.color_at(self, at: Vec2, quilting_done: F32, blur: F32) -> Rgba? {
  bent = hand_sewn(at)
  offset = bent - @center
  edge = box(offset, @size / 2, 0)
  if edge > 0.01 { return none }

  on_cloth = @source + (if @is_turned { vec2(offset.y, -offset.x) } else { offset })
  ditch = 1 - line(edge, 0.14, blur) * 0.55
  pieced = @cloth.color_at(on_cloth, blur) * (@puff(offset, at) * ditch)
  quilted(pieced, bent, quilting_done, blur).opaque()
}

// A patch rises from its seams, so it's lit along two edges and shaded along the others. Each seam
// puckers the cloth beside it.
fn Patch.puff(self, offset: Vec2, at: Vec2) -> F32 {
  puckers = vec2(noise(at * vec2(0.2, 1.1)), noise(at * vec2(1.1, 0.2))) + 0.4
  sunny = (@size / 2 + offset).map(depth => exp(-depth * 1.3))
  shady = (@size / 2 - offset).map(depth => exp(-depth * 1.1))
  0.96 + (sunny * 0.16 - shady * 0.3).dot(puckers)
}
