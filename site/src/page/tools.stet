// What each tool does where it's pointed, tapped or dragged.
//
// A brush can be brushed over, but what the ripper takes can't be put back. So they differ:
// - The ripper goes by sight. It aims at the quilt as that's drawn, and takes nothing that's
//   hidden. A brush aims at the bed, which isn't bent, and goes on under the controls so as to
//   leave no gap.
// - A brush dabs, so it shades wherever it's put down. The ripper has to tap or to move. It takes
//   nothing that lands under it while it's held still, and nothing more if a tap slips.
// - A brush outlines its reach, and the ripper just the piece that it would take.
import shading { Vec2, vec2 }
import ../rules/drag { Drag }
import ../rules/sketch { brush_radius }
import ../scene/floor_plan { bag_radius }
import ../scene/marks { Mark }
import ./lens
import ./pointing
import ./ripper
import ./studio
import ./toolbar

pub type Kind = patch | brush(shade: F32) | ripper

pub table Tool | label: Str | shortcut: Str | kind: Kind | tip: Str {
  patch        | "Patch"    | "p"           | :patch     | "Tap the bed to start a block, or press B"
  light        | "Light"    | "l"           | :brush(1)  | "Brush an area for light cloth"
  dark         | "Dark"     | "d"           | :brush(-1) | "Brush an area for dark cloth"
  rub_out      | "Rub out"  | "r"           | :brush(0)  | "Leave the tones to each block’s pattern"
  unpick       | "Unpick"   | "u"           | :ripper    | "Tap a piece to take it out, or drag across several"
}

// With Patch a drag moves the view, and with any other tool it's a stroke.
pub fn Tool.makes_strokes(self) -> Bool { @kind != :patch }

pub fn Tool.goes_by_sight(self) -> Bool { @kind == :ripper }

pub fn Tool.dabs(self) -> Bool { @kind is :brush(_) }

// Any tool can tap the bag.
pub fn Tool.tap(self, in_room: Vec2) {
  match @kind {
    :patch => studio.start_block(in_room, toolbar.style)
    :brush(_) => {}
    :ripper => ripper.tap(in_room)
  }

  if (in_room - lens.plan.bag).length() < bag_radius { studio.add_armful() }
}

pub fn Tool.stroke(self, path: Drag) {
  if path.from == path.to and not @dabs() { return }
  match @kind {
    :patch => {}
    :brush(shade) => if lens.part_in_picture(path) is some(part) {
      studio.brush(part.from, part.to, shade)
    }
    :ripper => for part in lens.parts_in_sight(path) { studio.unpick_along(part) }
  }
}

// Patch outlines every piece that shares a remnant with the one under the pointer.
pub fn Tool.outlines(self) -> List<Mark> {
  center = pointing.in_room else return []
  match (@kind, pointing.piece) {
    (:brush(_), _) => [Mark { center, size: vec2(2, 2) * brush_radius, rounding: brush_radius }]
    (_, none) => []
    (:ripper, some(chosen)) => [Mark.around(chosen.place)]
    (:patch, some(chosen)) => {
      kin = studio.current.quilter.quilt.pieces.filter(
        piece => piece.source.fabric == chosen.source.fabric
      )
      kin.map(piece => Mark.around(piece.place))
    }
  }
}
