// The light and dark areas that are brushed onto the bed.
import shading { Vec2, abs, cos, mix, sin, smoothstep, sqrt, vec2 }
import ./block { Lean }
import ./quilt { bed }
import ./rect { Cm, Rect }

const cell_size = 2
pub const columns = bed.width / cell_size
pub const rows = bed.height / cell_size
pub const brush_radius = 13.0

// Anything fainter counts as bare bed.
const faintest_shade = 0.15

// Sketches that come ready brushed.
pub table Design | label: Str {
  blank          | "Bare bed"
  barn_raising   | "Barn raising"
  star           | "Star"
  heart          | "Heart"
  moon           | "Crescent moon"
  furrows        | "Furrows"
}

// Each cell's shade runs from -1 for dark, through 0 for bare, to 1 for light.
pub type Sketch { pub readonly shades: List<F32> }
  claim @shades.size == columns * rows

// Whether a shade calls for light cloth or for dark. It's 0 if it's faint enough to count as bare.
pub fn lean_of(shade: F32) -> Lean {
  if shade > faintest_shade { 1 } else if shade < -faintest_shade { -1 } else { 0 }
}

pub fn Sketch.new(design: Design) -> Sketch {
  middle = vec2(F32(bed.width), F32(bed.height)) / 2
  Sketch {
    shades: List.filled_by(columns * rows, cell => shade_of(design, center_of(cell) - middle)),
  }
}

fn center_of(cell: Int) -> Vec2 {
  (vec2(F32(cell % columns), F32(cell / columns)) + 0.5) * cell_size
}

// `at` is measured from the middle of the bed.
fn shade_of(design: Design, at: Vec2) -> F32 {
  (far, near) = (max(abs(at.x), abs(at.y)), min(abs(at.x), abs(at.y)))
  depth_in_light = match design {
    :blank => return 0
    :barn_raising => -cos((far + near - 8) / 15) * 15
    :star => eight_pointed_star(far, near)
    :heart => 47 - vec2(at.x * 0.78, at.y - 17 + sqrt(abs(at.x) * 27)).length()
    :moon => min(60 - (at + vec2(4, 0)).length(), (at - vec2(30, -12)).length() - 46)
    :furrows => sin((at.x + at.y) / 14) * 14
  }

  smoothstep(-4, 4, depth_in_light) * 2 - 1
}

// The quilter's sawtooth star: a square, with two points on each side.
fn eight_pointed_star(far: F32, near: F32) -> F32 { min(33 - near, (33 + near - far) * 0.7) }

// Brushes a soft-edged stroke of a shade. Returns false if that changed nothing.
pub fn Sketch.brush(edit self, from: Vec2, to: Vec2, shade: F32) -> ignorable Bool {
  claim result == (self != old self)
  claim result or identical(self, old self)

  brushed = List.filled_by(@shades.size, cell => {
    distance = distance_to_line(center_of(cell), from, to)
    mix(@shades[cell], shade, smoothstep(brush_radius, brush_radius * 0.7, distance))
  })

  if brushed == @shades { return false }
  @shades = brushed
  true
}

fn distance_to_line(at: Vec2, from: Vec2, to: Vec2) -> F32 {
  along = shading.saturate((at - from).dot(to - from) / max((to - from).length_squared(), 0.0001))
  (at - from.mix(to, along)).length()
}

// The shade of one square centimeter of the bed.
pub fn Sketch.shade_at(self, x: Cm, y: Cm) -> F32 {
  @shades[y / cell_size * columns + x / cell_size]
}

pub fn Sketch.mean_shade(self, place: Rect) -> F32 {
  require bed.contains(place) and place.area() > 0

  var total: F32 = 0
  for y in place.y..place.bottom() {
    for x in place.x..place.right() { total += @shade_at(x, y) }
  }

  total / F32(place.area())
}

// How much of the bed wants light cloth, from 0 to 1. Half of a bare bed does.
pub fn Sketch.light_share(self) -> F64 { (F64(@mean_shade(bed)) + 1.0) / 2.0 }
