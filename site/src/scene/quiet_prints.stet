// The prints that read as one tone. `at` and `blur` are measured in repeats of the print.
import math { tau }
import shading { Rgb, Vec2, cos, direction, floor, fract, sin, vec2 }
import ./cloth { Cloth }
import ./shapes { cover, line, oval, scatter, stripes }

// Lays cells like bricks, and returns the one that a point is in and the offset from its middle.
pub fn brick(at: Vec2) -> (Vec2, Vec2) {
  shifted = vec2(at.x + floor(at.y) * 0.5, at.y)
  (shifted.map(floor), shifted.map(fract) - 0.5)
}

pub fn flower(at: Vec2, radius: F32, petals: F32) -> F32 {
  at.length() - radius * (0.78 + 0.22 * cos(at.y.atan2(at.x + 0.0001) * petals))
}

pub fn pinstripe(cloth: Cloth, at: Vec2, blur: F32) -> Rgb {
  cloth.ground
    .mix(cloth.ink, stripes(at.x * 2, 0.3, blur * 2))
    .mix(cloth.accent, stripes(at.x + 0.25, 0.04, blur))
}

pub fn dots(cloth: Cloth, at: Vec2, blur: F32) -> Rgb {
  (_, offset) = brick(at * 1.7)
  cloth.ground.mix(cloth.accent, cover(offset.length() - 0.2, blur * 1.7))
}

pub fn gingham(cloth: Cloth, at: Vec2, blur: F32) -> Rgb {
  bands = stripes(at.x * 1.5, 0.5, blur * 1.5) + stripes(at.y * 1.5, 0.5, blur * 1.5)
  cloth.ground.mix(cloth.ink, bands / 2)
}

pub fn plaid(cloth: Cloth, at: Vec2, blur: F32) -> Rgb {
  bands = stripes(at.x * 0.7, 0.4, blur) + stripes(at.y * 0.7, 0.4, blur)
  threads = stripes(at.x * 0.7 + 0.5, 0.06, blur) + stripes(at.y * 0.7 + 0.5, 0.06, blur)
  cloth.ground.mix(cloth.ink, bands * 0.4).mix(cloth.accent, threads / 2)
}

pub fn calico(cloth: Cloth, at: Vec2, blur: F32) -> Rgb {
  (cell, offset) = brick(at)
  sprig = offset.rotate(direction(scatter(cell) * tau))
  leaves = oval(vec2(sprig.x.abs() - 0.22, sprig.y - 0.2).rotate(direction(-0.6)), vec2(0.16, 0.07))
  bloom = max(flower(sprig, 0.22, 5), 0.05 - sprig.length())
  cloth.ground.mix(cloth.ink, cover(leaves, blur)).mix(cloth.accent, cover(bloom, blur))
}

pub fn vines(cloth: Cloth, at: Vec2, blur: F32) -> Rgb {
  off_stem = fract(at.y) - 0.5 - sin(at.x * tau) * 0.1
  side: F32 = if fract(at.x) < 0.5 { -1 } else { 1 }
  shoot = vec2((fract(at.x * 2) - 0.5) / 2, off_stem * side)
  leaf = oval((shoot - vec2(0, 0.2)).rotate(direction(-0.9)), vec2(0.22, 0.1))
  berry = (shoot + vec2(0, 0.17)).length() - 0.07
  cloth.ground
    .mix(cloth.ink, max(line(off_stem, 0.05, blur), cover(leaf, blur)))
    .mix(cloth.accent, cover(berry, blur))
}

pub fn scallops(cloth: Cloth, at: Vec2, blur: F32) -> Rgb {
  (_, offset) = brick(at * vec2(1, 2))
  (x, y) = (offset.x.abs(), offset.y / 2 + 0.25)
  own = vec2(x, y - 0.5).length()
  radius = if own < 0.5 { own } else { vec2(x - 0.5, y).length() }
  cloth.ground.mix(cloth.ink, stripes(radius * 4 + 0.15, 0.35, blur * 4))
}
