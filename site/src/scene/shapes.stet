// Shapes for shaders. Each gives a point's distance from its edge, which is negative inside.
import shading { Rgb, Vec2, abs, fract, rgb, saturate, smoothstep, vec2, white }
import ../rules/rect { Rect }

pub fn corner_of(area: Rect) -> Vec2 { vec2(F32(area.x), F32(area.y)) }
pub fn size_of(area: Rect) -> Vec2 { vec2(F32(area.width), F32(area.height)) }
pub fn center_of(area: Rect) -> Vec2 { corner_of(area) + size_of(area) / 2 }

// How much of a pixel is inside a shape. Here and in every shader, `blur` is one pixel's width.
pub fn cover(distance: F32, blur: F32) -> F32 { saturate(0.5 - distance / blur) }

// The same for a line, which fades rather than flickers when it's thinner than a pixel.
pub fn line(distance: F32, width: F32, blur: F32) -> F32 {
  cover(abs(distance) - max(width, blur) / 2, blur) * min(width / blur, 1)
}

// Parallel lines, one at each whole number.
pub fn stripes(across: F32, width: F32, blur: F32) -> F32 {
  line(fract(across + 0.5) - 0.5, width, blur)
}

pub fn box(at: Vec2, half_size: Vec2, rounding: F32) -> F32 {
  past = at.abs() - half_size + rounding
  past.max(Vec2.zero()).length() + min(max(past.x, past.y), 0) - rounding
}

// This is only close to the true distance, which is enough to smooth an edge.
pub fn oval(at: Vec2, radii: Vec2) -> F32 { ((at / radii).length() - 1) * min(radii.x, radii.y) }

// A number from 0 to 1 that's fixed for each cell of a grid.
pub fn scatter(cell: Vec2) -> F32 { fract(shading.sin(cell.dot(vec2(1.27, 3.11))) * 437.585) }

// The sun is at the top left, so a thing that's 1 cm high casts its shadow this far.
pub const shadow_fall = vec2(0.5, 0.7)

// What to multiply a color by, at this distance from the edge of a shadow.
pub fn shadow(distance: F32, softness: F32) -> Rgb {
  rgb(0.4, 0.37, 0.44).mix(white, smoothstep(-softness, softness, distance))
}
