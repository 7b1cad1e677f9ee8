// The scissors, which snip along each piece and then go back to their corner of the mat.
import math { tau }
import shading { Quad, Rgba, Vec2, abs, black, direction, exp, mix, sin, smoothstep, srgb, vec2 }
import ./journey { Journey, cut_begins, cut_ends }
import ./shapes { box, corner_of, cover, oval, shadow_fall, size_of }

const steel = srgb(0xdfe5ea)
const brass = srgb(0xe8ac3c)

// `pivot` is measured from the middle of the mat, and each blade is open by the angle `gape`.
pub data Scissors { pivot: Vec2 = vec2(-22, 18), angle: F32 = -0.4, gape: F32 = 0.08 }

pub fn Scissors.follow(edit self, journeys: [Journey], beats: F32) {
  cutting = journeys.first_where(under_way => cut_begins <= under_way.age < cut_ends)
  goal = cutting.map(under_way => at_work_on(under_way)) else Scissors {}
  pull = 1 - exp(-beats * (if cutting is none { 2 } else { 9 }))
  @pivot = @pivot.mix(goal.pivot, pull)
  (@angle, @gape) = (mix(@angle, goal.angle, pull), mix(@gape, goal.gape, pull))
}

// They run along the piece's bottom or its right side, whichever has more cloth to part.
fn at_work_on(under_way: Journey) -> Scissors {
  cut = under_way.piece.cut
  is_across =
    cut.beside.area() == 0 or (cut.below.area() > 0 and cut.piece.width >= cut.piece.height)
  progress = under_way.age - cut_begins
  reached = if is_across { vec2(progress, 1) } else { vec2(1, progress) }
  Scissors {
    pivot: under_way.origin + corner_of(cut.piece) + size_of(cut.piece) * reached,
    angle: if is_across { 0 } else { tau / 4 },
    gape: 0.24 + sin(progress * tau * 2) * 0.3,
  }
}

pub fn Scissors.quad(self, mat: Vec2) -> Quad { Quad.square(mat + @pivot, 15) }

// `at` is measured from the middle of the mat.
pub fn Scissors.color_at(self, at: Vec2, blur: F32) -> Rgba {
  (own, fallen) = (at - @pivot, at - @pivot - shadow_fall * 1.2)
  shade = min(half(@on_half(fallen, 1)), half(@on_half(fallen, -1)))
  ground = black.with_alpha(smoothstep(0.7, -0.7, shade) * 0.6)
  paint_half(paint_half(ground, @on_half(own, -1), 0.7, blur), @on_half(own, 1), 1, blur)
}

// The two halves mirror each other, so this turns a point to where one shape serves for both.
fn Scissors.on_half(self, offset: Vec2, side: F32) -> Vec2 {
  offset.rotate(direction(-@angle - @gape * side)) * vec2(1, side)
}

fn half(at: Vec2) -> F32 {
  blade = max(oval(at - vec2(1, -0.5), vec2(11, 1.7)), max(-at.y - 0.5, -at.x - 1.5))
  shank = box((at - vec2(-3, -0.6)).rotate(direction(-0.35)), vec2(2.4, 0.55), 0.4)
  bow = abs(oval(at - vec2(-7.6, -2.2), vec2(2.8, 1.8))) - 0.45
  min(blade, min(shank, bow))
}

fn paint_half(under: Rgba, at: Vec2, light: F32, blur: F32) -> Rgba {
  metal = if at.x < -1.4 { brass } else { steel }
  bevel = 0.55 + smoothstep(0, -0.45, half(at)) * 0.45 - cover(at.length() - 0.4, blur) * 0.6
  under.mix((metal * (light * bevel)).opaque(), cover(half(at), blur))
}
