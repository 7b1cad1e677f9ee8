// A loose piece of cloth: in the bag, on the mat, in the basket or in the air.
import shading { Quad, Rgba, Vec2, black, direction, mix, noise, sin, smoothstep, vec2 }
import ../rules/bag { Scrap }
import ./cloth { Cloth }
import ./shapes { box, center_of, cover, shadow_fall, size_of }

// `lift` is the height above whatever is below, in centimeters.
pub data Pose { center: Vec2, angle: F32 = 0, scale: F32 = 1, lift: F32 = 0 }

// A flight from this pose to another, as `progress` goes from 0 to 1.
pub fn Pose.toward(self, goal: Pose, progress: F32) -> Pose {
  eased = smoothstep(0, 1, progress)
  lift = eased * (1 - eased) * min((goal.center - @center).length() * 0.25, 26)
  Pose {
    center: @center.mix(goal.center, eased) - vec2(0, lift * 1.5),
    angle: mix(@angle, goal.angle, eased) - lift * 0.05,
    scale: mix(@scale, goal.scale, eased) * (1 + lift * 0.04),
    lift: mix(@lift, goal.lift, eased) + lift,
  }
}

// `source` is the point of the remnant that's at the swatch's center.
pub data Swatch { cloth: Cloth, source: Vec2, size: Vec2, pose: Pose }

pub fn Swatch.new(scrap: Scrap, pose: Pose) -> Swatch {
  Swatch {
    cloth: Cloth(scrap.fabric),
    source: center_of(scrap.cloth),
    size: size_of(scrap.cloth),
    pose,
  }
}

// This has room for the shadow too.
pub fn Swatch.quad(self) -> Quad {
  Quad.rectangle(@pose.center, @size * @pose.scale + 3.5 + @pose.lift * 2.6, @pose.angle)
}

// Finds a point of the room on the cloth, which is rumpled at rest and flutters in the air.
fn Swatch.offset_of(self, at: Vec2) -> Vec2 {
  flat = (at - @pose.center).rotate(direction(-@pose.angle)) / @pose.scale
  flat + (vec2(flat.y, flat.x) * 0.25 + @ripple()).map(sin) * (@looseness() * 0.8)
}

fn Swatch.ripple(self) -> Vec2 { @source + @pose.center * 0.12 }
fn Swatch.looseness(self) -> F32 { max(1 - @pose.scale, 0) * 1.5 + @pose.lift * 0.14 }

pub fn Swatch.color_at(self, at: Vec2, blur: F32) -> Rgba {
  below = box(@offset_of(at - shadow_fall * (0.4 + @pose.lift)), @size / 2, 0) * @pose.scale
  softness = 0.8 + @pose.lift * 0.25
  shade = black.with_alpha(smoothstep(softness, -softness, below) * 0.7 / (1 + @pose.lift * 0.12))
  offset = @offset_of(at)
  covered = cover(box(offset, @size / 2, 0) * @pose.scale, blur)
  if covered == 0 { return shade }

  folds = (noise(offset * vec2(0.2, 0.08) + @ripple()) - 0.5) * @looseness() * 0.7
  shade.mix(
    (@cloth.color_at(@source + offset, blur / @pose.scale) * (0.96 + folds)).opaque(),
    covered,
  )
}
