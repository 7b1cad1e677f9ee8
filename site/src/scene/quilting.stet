// Once the bed is covered, the top is quilted by hand in overlapping fans.
import math { tau }
import shading { Rgb, Vec2, abs, exp, fract, round, saturate, sign, sin, smoothstep, srgb, vec2 }
import ../rules/quilt { bed }
import ./shapes { line, shadow_fall, stripes }

const fan_spacing = 27.0
const fan_radius = 36.0
const arc_spacing = 4.5
const stitch_length = 1.1
const thread = srgb(0xfff3d6)

// Each fan tucks under those above it and to its left.
const earlier_fans = [vec2(0, 1), vec2(-1, 1), vec2(1, 0)]

// How far a point is from the center of the fan that it's in.
fn offset_in_fan(at: Vec2) -> Vec2 {
  own = (at / fan_spacing).map(fract) * fan_spacing
  for step in earlier_fans {
    offset = own + step * fan_spacing
    if offset.length() < fan_radius + 0.5 { return offset }
  }

  own
}

// As `progress` goes from 0 to 1, the stitches run round each arc, from one corner of the bed to
// the other.
pub fn quilted(cloth: Rgb, at: Vec2, progress: F32, blur: F32) -> Rgb {
  if progress == 0 { return cloth }

  offset = offset_in_fan(at)
  (center, angle) = (at - offset, offset.y.atan2(offset.x + 0.0001))
  turn = saturate((center.x + center.y) / F32(bed.width + bed.height)) * 0.7 + angle / tau * 0.5
  done = smoothstep(0, 0.02, progress - turn)
  arc = round(offset.length() / arc_spacing) * arc_spacing
  (across, along) = (offset.length() - arc, angle * arc / stitch_length)

  // The thread pulls the cloth down into a dimpled valley, one side of which faces the sun.
  valley = exp(-abs(across) * 1.3) * (1 + sin(along * tau) * 0.15)
  sunward = sign(across) * offset.normalize_or_zero().dot(shadow_fall)
  padded = cloth * (1.07 + valley * (sunward * 0.3 - 0.22))
  stitch = line(across, 0.11, blur) * stripes(along, 0.55, blur / stitch_length)
  cloth.mix(padded.mix(thread, stitch * 0.35), done)
}
