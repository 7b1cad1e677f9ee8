// A ginger cat, curled up asleep. `at` is measured from the middle of its body.
import math { tau }
import shading { Rgb, Vec2, abs, clamp, direction, noise, sin, smoothstep, srgb, vec2 }
import ./shapes { cover, line, oval, shadow, shadow_fall }

const ginger = srgb(0xeb9a45)
const tabby = srgb(0xb45d22)
const cream = srgb(0xfdebd0)
const pink = srgb(0xe08585)
const lashes = srgb(0x4a2410)

pub fn asleep(under: Rgb, at: Vec2, time: F32, blur: F32) -> Rgb {
  if at.length() > 22 { return under }

  breath = 1 + sin(time * 1.6) * 0.018
  with_tail = tail(body(under, at / breath, blur), at, time, blur)
  head(with_tail, (at - vec2(7, 2.5)).rotate(direction(0.35)), blur)
}

// Lays one furry part over what's under it, with a shadow and a rounded edge.
fn lay(under: Rgb, fur: Rgb, edge: F32, at: Vec2, blur: F32) -> Rgb {
  tufts = noise(at * 2.2) - 0.5
  rounded = fur * (0.72 + smoothstep(0.5, -3.5, edge) * 0.28 + tufts * 0.1)
  (under * shadow(edge - 0.5, 1.1)).mix(rounded, cover(edge + tufts * 0.25, blur))
}

fn body(under: Rgb, at: Vec2, blur: F32) -> Rgb {
  from_belly = at - vec2(2, 3)
  bands = sin(from_belly.y.atan2(from_belly.x + 0.0001) * 15 + noise(at * 0.4) * 3)
  fur = ginger.mix(tabby, smoothstep(0, 0.6, bands - 1.4 + from_belly.length() * 0.1))
  shaded = under * shadow(oval(at - shadow_fall * 2, vec2(13, 12)), 2.5)
  lay(shaded, fur, oval(at, vec2(13, 12)), at, blur)
}

// The tail lies round the body, and its tip flicks now and then.
fn tail(under: Rgb, at: Vec2, time: F32, blur: F32) -> Rgb {
  (tip, root) = (F32(tau * 0.14), F32(tau * 0.5))
  angle = clamp((-at.x).atan2(at.y + 0.0001) + tau / 4, tip, root)
  along = (root - angle) / (root - tip)
  flick = smoothstep(0.6, 1, sin(time * 0.7)) * (1 + sin(time * 6))
  spine = direction(angle) * (10.8 + along * 2.6 + along.powi(4) * flick * 1.6)
  fur = ginger
    .mix(tabby, smoothstep(0, 0.6, sin(along * 34)))
    .mix(cream, smoothstep(0.88, 0.95, along))
  under.mix(lay(under, fur, (at - spine).length() - 2.3, at, blur), smoothstep(0, 0.15, along))
}

fn head(under: Rgb, at: Vec2, blur: F32) -> Rgb {
  side = vec2(abs(at.x), at.y)
  on_ear = (side - vec2(5.8, -8.6)).rotate(direction(-0.42))
  ear = max(abs(on_ear.x) * 0.88 - on_ear.y * 0.48, on_ear.y - 5.6)
  with_ears = lay(under, tabby.mix(pink.mix(cream, 0.4), cover(ear + 0.65, 0.4)), ear, at, blur)
  lay(with_ears, face(side, blur), oval(at, vec2(6.9, 5.6)), at, blur)
}

// `side` is a point on the right half of the face, which the left half mirrors.
fn face(side: Vec2, blur: F32) -> Rgb {
  brow = smoothstep(0, 0.7, shading.cos(side.x * 4)) * smoothstep(-1.5, -3.5, side.y + side.x * 0.5)
  eye = line((side - vec2(2.8, -0.7)).length() - 1.3, 0.35, blur) * cover(-0.2 - side.y, blur)
  mouth = line((side - vec2(0.8, 2.3)).length() - 0.8, 0.18, blur) * cover(2.3 - side.y, blur)
  ginger
    .mix(tabby, brow)
    .mix(cream, cover(oval(side - vec2(0, 3.1), vec2(3.2, 2.3)), 0.8))
    .mix(lashes, max(eye, mouth))
    .mix(pink, cover(oval(side - vec2(0, 1.7), vec2(0.8, 0.55)), blur))
}
