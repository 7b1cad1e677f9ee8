// The prints that are left until last. `at` and `blur` are measured in repeats of the print.
import math { tau }
import shading { Rgb, Vec2, abs, direction, floor, fract, noise, rgb, sqrt, vec2 }
import ./cloth { Cloth }
import ./quiet_prints { brick, flower }
import ./shapes { cover, line, oval, scatter, stripes }

const ivory = rgb(0.92, 0.86, 0.72)
const soot = rgb(0.015, 0.012, 0.025)
const yolk = rgb(0.9, 0.52, 0.05)

pub fn daisies(cloth: Cloth, at: Vec2, blur: F32) -> Rgb {
  (cell, offset) = brick(at)
  petals = flower(offset.rotate(direction(scatter(cell) * tau)), 0.3 + scatter(cell) * 0.14, 8)
  cloth.ground.mix(cloth.accent, cover(petals, blur)).mix(yolk, cover(offset.length() - 0.1, blur))
}

pub fn zigzag(cloth: Cloth, at: Vec2, blur: F32) -> Rgb {
  across = at.x + abs(fract(at.y * 1.3) - 0.5) * 0.8
  cloth.ground
    .mix(cloth.ink, stripes(across, 0.28, blur * 1.4))
    .mix(cloth.accent, stripes(across + 0.5, 0.14, blur * 1.4))
}

pub fn harlequin(cloth: Cloth, at: Vec2, blur: F32) -> Rgb {
  tall = at * vec2(1.2, 0.8)
  offset = (tall.map(fract) - 0.5).abs()
  diamond = if fract(tall.x / 2) < 0.5 { cloth.ink } else { cloth.accent }
  cloth.ground.mix(diamond, cover(offset.x + offset.y - 0.45, blur * 1.4))
}

pub fn moons(cloth: Cloth, at: Vec2, blur: F32) -> Rgb {
  (cell, offset) = brick(at)
  turned = offset.rotate(direction(scatter(cell) * 2))
  if fract(cell.x / 2) < 0.25 {
    crescent = max(turned.length() - 0.36, 0.3 - (turned - vec2(0.18, 0)).length())
    return cloth.ground.mix(yolk, cover(crescent, blur))
  }

  points = sqrt(abs(turned.x)) + sqrt(abs(turned.y))
  cloth.ground.mix(cloth.accent, cover(points * points - 0.42, blur * 2.5))
}

pub fn leopard(cloth: Cloth, at: Vec2, blur: F32) -> Rgb {
  (_, offset) = brick(at * 1.3 + vec2(noise(at * 2.5), noise(at * 2.5 + 9)) * 0.35)
  spot = offset.length() - 0.27
  rim = abs(spot) - (noise(at * 5) - 0.25) * 0.24
  cloth.ground.mix(cloth.accent, cover(spot, blur * 1.3)).mix(soot, cover(rim, blur * 1.3))
}

pub fn maze(cloth: Cloth, at: Vec2, blur: F32) -> Rgb {
  var offset = (at * 2).map(fract)
  if scatter((at * 2).map(floor)) < 0.5 { offset.x = 1 - offset.x }
  from_corner = min(offset.length(), (offset - 1).length())
  cloth.ground.mix(cloth.accent, line(from_corner - 0.5, 0.22, blur * 2))
}

pub fn fish(cloth: Cloth, at: Vec2, blur: F32) -> Rgb {
  (cell, offset) = brick(at * vec2(0.85, 1.7))
  heading: F32 = if fract(cell.y / 2) < 0.25 { 1 } else { -1 }
  spot = offset * vec2(heading / 0.85, 1 / 1.7)
  body = oval(spot - vec2(0.12, 0), vec2(0.36, 0.19))
  tail = max(abs(spot.y) + (spot.x + 0.16) * 0.65, -0.46 - spot.x)
  eye = (spot - vec2(0.31, -0.03)).length()
  cloth.ground
    .mix(if scatter(cell) < 0.25 { yolk } else { cloth.accent }, cover(min(body, tail), blur))
    .mix(cloth.ground, line(eye - 0.17, 0.025, blur))
    .mix(ivory, cover(eye - 0.065, blur))
    .mix(soot, cover(eye - 0.035, blur))
}

pub fn eyes(cloth: Cloth, at: Vec2, blur: F32) -> Rgb {
  (cell, offset) = brick(at * vec2(1, 1.5))
  spot = offset / vec2(1, 1.5)
  lids = vec2(spot.x, abs(spot.y) + 0.3).length() - 0.52
  gaze = (spot - vec2(scatter(cell) * 0.3 - 0.15, 0)).length()
  eyeball =
    ivory.mix(cloth.accent * 0.7, cover(gaze - 0.18, blur)).mix(soot, cover(gaze - 0.1, blur))
  cloth.ground.mix(eyeball, cover(lids, blur)).mix(soot, line(lids, 0.04, blur))
}
