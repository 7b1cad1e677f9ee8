// Dashed lines of chalk. They show where a piece is about to be cut or sewn, and the page also uses
// them for the outlines of what's pointed at, the brush's circle and the keyboard's cursor.
import shading { Quad, Rgba, Vec2, black, srgb }
import ../rules/block { Strip }
import ../rules/rect { Rect }
import ./bench { Bench }
import ./journey { cut_ends, reaches_mat }
import ./shapes { box, center_of, line, size_of, stripes }

const yellow_chalk = srgb(0xffe27a)

pub data Mark { center: Vec2, size: Vec2, rounding: F32 = 0 }

pub fn Mark.around(place: Rect) -> Mark { Mark { center: center_of(place), size: size_of(place) } }

pub fn on_bed(waiting: [Strip], work: Bench) -> List<Mark> {
  waiting.map(strip => Mark.around(strip.place))
    + work.journeys.map(under_way => Mark.around(under_way.piece.place))
}

pub fn on_mat(work: Bench) -> List<Mark> {
  work.journeys.filter(under_way => reaches_mat <= under_way.age < cut_ends).map(under_way => {
    part = under_way.piece.cut.piece
    Mark { center: under_way.pose_on_mat(part, work.plan).center, size: size_of(part) }
  })
}

pub fn Mark.quad(self, blur: F32) -> Quad { Quad.rectangle(@center, @size + 1 + blur * 2, 0) }

// The dashes lie on a dark line, so that they show on any tone.
pub fn Mark.color_at(self, at: Vec2, blur: F32) -> Rgba {
  offset = at - @center
  edge = box(offset, @size / 2, @rounding)
  along = if @rounding > 0 {
    offset.y.atan2(offset.x + 0.0001) * @rounding
  } else {
    offset.x + offset.y
  }

  width = min(0.35, blur * 3)
  dashes = line(edge, width, blur) * stripes(along / 2, 0.6, blur / 2)
  black.with_alpha(line(edge, width * 1.3, blur) * 0.7).mix(yellow_chalk.opaque(), dashes)
}
