// The floor, the bare bed and the sunlight. Each function paints over the color that it's given.
import shading {
  Rgb, Vec2, abs, direction, floor, fract, noise, rgb, saturate, sin, smoothstep, srgb, vec2,
}
import ../rules/quilt { bed }
import ./cloth { weave }
import ./shapes { box, center_of, cover, line, scatter, shadow, shadow_fall, size_of, stripes }

const pine = srgb(0xc99a68)
const old_pine = srgb(0xa87748)
const walnut = srgb(0x5b3522)
const sheet = srgb(0xcfc6b6)
const ticking = srgb(0x8f9aa6)
const pillowcase = srgb(0xf8f2e6)
const embroidery = srgb(0xb8413a)

// The mattress runs on past the quilt's left edge, under the pillows.
const mattress_center = center_of(bed) - vec2(16, 0)
const mattress_half = size_of(bed) / 2 + vec2(18, 2)

pub fn floorboards(at: Vec2, blur: F32) -> Rgb {
  row = floor(at.y / 13)
  along = at.x / 150 + scatter(vec2(row, 1))
  board = scatter(vec2(floor(along), row))
  figure = noise(vec2(at.x * 0.018, at.y * 0.16) + board * 50)
  grain = sin(figure * 34) * 0.035 + noise(vec2(at.x * 0.07, at.y * 2.2)) * 0.12
  cracks = max(stripes(at.y / 13, 0.025, blur / 13), stripes(along, 0.002, blur / 150))
  pine.mix(old_pine, board * 0.7 + figure * 0.3) * ((0.9 + grain) * (1 - cracks * 0.6))
}

pub fn bedstead(under: Rgb, at: Vec2, blur: F32) -> Rgb {
  offset = at - mattress_center
  edge = box(offset, mattress_half, 4)
  if edge > 14 { return under }

  lines = stripes(at.y / 4, 0.16, blur / 4) + stripes(at.y / 4 + 0.22, 0.05, blur / 4)
  mattress =
    sheet.mix(ticking, lines * 0.4) * (weave(at, blur) * creases(at) * smoothstep(5, -3, edge))
  shaded = under * shadow(box(offset - shadow_fall * 5, mattress_half + vec2(3, 0), 5), 4)
  woodwork(shaded.mix(mattress, cover(edge, blur)), offset, blur)
}

// The slope of a rumpled sheet toward the sun.
fn creases(at: Vec2) -> F32 {
  bent = at.rotate(direction(0.5)) * vec2(0.025, 0.08) + noise(at * 0.03) * 1.5
  1 + (noise(bent + 0.1) - noise(bent)) * 0.5
}

// The headboard and the footboard, with a turned knob at each corner.
fn woodwork(under: Rgb, offset: Vec2, blur: F32) -> Rgb {
  from_post = offset - offset.map(shading.sign) * (mattress_half + vec2(1.5, 0))
  rail = box(vec2(from_post.x, offset.y), vec2(2, mattress_half.y), 0)
  polish =
    0.7 + noise(offset * vec2(2, 0.06)) * 0.5 + smoothstep(1.2, 0, abs(from_post.x + 0.7)) * 0.7
  gleam = 0.6 + smoothstep(4.5, 0, (from_post + 1.2).length()).powi(3) * 3
  under.mix(walnut * polish, cover(rail, blur))
    .times(shadow((from_post - shadow_fall * 2).length() - 4, 1.5))
    .mix(walnut * gleam, cover(from_post.length() - 4, blur))
}

pub fn pillows(under: Rgb, at: Vec2, blur: F32) -> Rgb {
  (center, tilt) = if at.y < mattress_center.y {
    (vec2(-17.5, 36), F32(0.02))
  } else {
    (vec2(-17.5, 104), F32(-0.03))
  }

  offset = (at - center).rotate(direction(tilt))

  // The stuffing pulls each side in, and leaves the corners sticking out.
  half =
    vec2(13, 28) + vec2((offset.y / 28).powi(2), (offset.x / 13).powi(2)).min(vec2(1.3, 1.3)) * 1.5
  edge = box(offset, half, 2)
  if edge > 4 { return under }

  slope = (offset / half).map(part => part * part * part).dot(vec2(0.14, 0.16))
  plumpness = (0.95 - slope) * smoothstep(14, -6, edge) * creases(at * 2)
  trim = line(abs(offset.y) - 22 - abs(fract(offset.x / 2) - 0.5) * 2, 0.45, blur)
    + line(abs(offset.y) - 24.3, 0.25, blur)
  shaded = under * shadow(box(offset - shadow_fall * 1.6, half, 3), 2)
  shaded.mix(pillowcase.mix(embroidery, trim) * (plumpness * weave(at, blur)), cover(edge, blur))
}

// The light from a window with a tree outside. It's gentle, so as not to be taken for a tone.
pub fn daylight(at: Vec2, time: F32) -> Rgb {
  on_window = vec2(at.x - at.y * 0.55 - 75, at.y - at.x * 0.12 - 45)
  pane =
    box((on_window / vec2(95, 80)).map(fract) * vec2(95, 80) - vec2(47.5, 40), vec2(45, 37.5), 0)
  glass = smoothstep(2, -2, max(pane, box(on_window, vec2(190, 80), 0)))
  sway = vec2(sin(time * 0.5 + at.y * 0.03), sin(time * 0.37 + at.x * 0.02)) * 0.2
  leaves = noise(at * 0.1 + sway * 2) * 0.4 + noise(at * 0.025 + sway * 0.4) * 0.6
  rgb(0.86, 0.84, 0.83).mix(rgb(1, 0.99, 0.95), glass * smoothstep(0.75, 0.5, leaves))
}
