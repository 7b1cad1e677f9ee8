// The bag, the cutting mat and the waste basket. `at` is measured from the middle of each.
import math { tau }
import shading { Rgb, Vec2, abs, floor, fract, noise, sin, smoothstep, srgb, vec2 }
import ./cloth { weave }
import ./floor_plan { bag_radius, basket_radius, mat_size }
import ./shapes { box, cover, line, shadow, shadow_fall, stripes }

const sacking = srgb(0xe6d5ae)
const lining = srgb(0x8a7452)
const cord = srgb(0xb8413a)
const mat_green = srgb(0x2c6b58)
const mat_ink = srgb(0xc9e3bd)
const wicker = srgb(0xe0b46c)

// A flour sack with its top rolled down, and a red cord round it.
pub fn bag(under: Rgb, at: Vec2, blur: F32) -> Rgb {
  if at.length() > bag_radius + 14 { return under }

  angle = at.y.atan2(at.x + 0.0001)
  rim = at.length() - bag_radius - sin(angle * 5) * 0.6 - sin(angle * 3 + 1) * 0.8
  gathers = sin(angle * 23 + sin(angle * 7) * 2 + rim * 0.6)
  sunward = -at.normalize_or_zero().dot(shadow_fall)
  inside = lining * (
    0.6 + noise(at * 0.15) * 0.4 + smoothstep(-14, 0, rim) * (gathers * 0.1 - 0.3 - sunward * 0.2)
  )
  twist = 0.8 + sin(angle * 130 + rim * 4) * 0.25
  roundness = 0.95 - min((rim / 4.5).powi(2), 0.6) + sunward * rim * 0.06 + gathers * 0.08
  roll = sacking.mix(cord * twist, line(rim - 0.6, 0.9, blur)) * roundness
  sack = roll.mix(inside, cover(rim + 2.6 + gathers * 0.2, blur)) * weave(at, blur)
  shaded = under * shadow((at - shadow_fall * 4).length() - bag_radius - 3, 4)
  shaded.mix(sack, cover(rim - 3 - gathers * 0.25, blur))
}

pub fn mat(under: Rgb, at: Vec2, blur: F32) -> Rgb {
  edge = box(at, mat_size / 2, 2.5)
  if edge > 2 { return under }

  squares = max(stripes(at.x / 5, 0.03, blur / 5), stripes(at.y / 5, 0.03, blur / 5))
  ticks = max(stripes(at.x, 0.05, blur), stripes(at.y, 0.05, blur))
  bias = line(abs(at.x) - abs(at.y), 0.14, blur)
  ruling = max(max(squares, bias), ticks * 0.4) * cover(edge + 2, blur) + line(edge + 2, 0.25, blur)
  face = mat_green.mix(mat_ink, ruling * 0.4) * (0.92 + noise(at * 0.2) * 0.14)
  (under * shadow(box(at - shadow_fall * 0.5, mat_size / 2, 2.5), 0.7)).mix(face, cover(edge, blur))
}

pub fn basket(under: Rgb, at: Vec2, blur: F32) -> Rgb {
  rim = at.length() - basket_radius
  if rim > 6 { return under }

  coil = rim / 1.4
  over_and_under = sin(at.y.atan2(at.x + 0.0001) * 16 + floor(coil) * tau / 2)
  depth = 1 - cover(rim + 1.4, blur) * (0.5 - at.dot(shadow_fall) * 0.025)
  face = wicker * ((0.6 + sin(fract(coil) * tau / 2) * 0.35 + over_and_under * 0.12) * depth)
  (under * shadow((at - shadow_fall * 2.5).length() - basket_radius, 2)).mix(face, cover(rim, blur))
}
