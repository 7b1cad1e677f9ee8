// The sketch, as it shows on the bare bed.
import graphics { Grid }
import shading { Rgba, Vec2, mix, noise, smoothstep, srgb, vec2 }
import ../rules/quilt { bed }
import ./shapes { box, center_of, size_of }

const white_chalk = srgb(0xfffcf2)
const blue_chalk = srgb(0x5a6b92)

pub fn color_at(shades: Grid<F32>, at: Vec2) -> Rgba {
  shade = shades.sample(at / size_of(bed), mix)
  hatching = noise(vec2((at.x + at.y) * 1.1, (at.x - at.y) * 0.08))
  margin = smoothstep(0, -1, box(at - center_of(bed), size_of(bed) / 2, 0) + hatching)
  strength = smoothstep(hatching * 0.3, 0.9, shade.abs()) * (0.92 - hatching * 0.14) * margin
  (if shade > 0 { white_chalk } else { blue_chalk }).with_alpha(strength)
}
