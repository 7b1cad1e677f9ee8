// A long strip is pieced from several scraps. This decides the size and tone of its next piece.
import ./bag { Scrap, Wish }
import ./block { Strip }
import ./cutting { fits, seam_allowance }
import ./fabric { Tone, lightest }
import ./quilt { bed }
import ./rect { Cell, Cm, Rect }
import ./sketch { Sketch, lean_of }

// Pieces are at least this long, if the bag and what's left of the strip allow it.
const shortest_piece = 8

// A piece ends where the sketch has changed by this much since its start.
const shade_tolerance = 0.9

// How broad to make new strips. It follows the scraps, so strips narrow as the bag is used up.
pub fn strip_breadth(scraps: [Scrap]) -> Cm {
  proved require scraps.sum(scrap => scrap.area()) <= Int.max_value() / 2000
  claim never panics
  claim 2 <= result <= 7

  area = scraps.sum(scrap => scrap.area())

  // No scrap is over 1,000 cm broad, so the next sum can't overflow.
  prove every n in 0..=scraps.size {
    0
      <= scraps[..n].sum(scrap => scrap.area() * scrap.cloth.breadth())
      <= 1000 * scraps[..n].sum(scrap => scrap.area())
  }

  prove every n in 0..=scraps.size { scraps[..n].sum(scrap => scrap.area()) <= area }
  typical = scraps.sum(scrap => scrap.area() * scrap.cloth.breadth()) / max(area, 1)
  ((typical + 2) / 4).clamp(2, 7)
}

// Whether a piece of any size could be cut from this scrap.
pub fn is_usable(scrap: Scrap) -> Bool { scrap.cloth.breadth() > seam_allowance }

// The part isn't empty, and lies in the top left corner of the whole.
spec fn is_corner_of(part: Rect, whole: Rect) -> Bool {
  part.x == whole.x and part.y == whole.y and whole.contains(part) and part.breadth() > 0
}

// What to ask the bag for, at the start of this strip. It's none if no scrap is any use.
pub fn next_wish(strip: Strip, sketch: Sketch, scraps: [Scrap]) -> Wish? {
  proved require bed.contains(strip.place) and strip.place.breadth() > 0
  claim never panics
  claim (result is none)
    == every scrap in scraps { not fits(scrap.cloth, Rect { width: 1, height: 1 }) }
  claim if result is some(wish) { is_corner_of(wish.place, strip.place) }
  claim if result is some(wish) {
    any scrap in scraps { fits(scrap.cloth, wish.place) }
  }

  // The tone goes by the shade under the piece itself, however little of the strip that is.
  claim if result is some(wish) {
    wish.tone == wanted_tone(sketch.mean_shade(wish.place), strip)
  }

  claim if result is some(wish) and strip.role == :starting_patch { wish.tone == 4 }

  usable = scraps.filter(is_usable)
  var run = even_run(strip.place, sketch)
  loop {
    invariant is_corner_of(run, strip.place)
    decreases run.width + run.height

    tone = wanted_tone(sketch.mean_shade(run), strip)
    place = part_from(try likeliest(usable, run, tone), run)
    if wanted_tone(sketch.mean_shade(place), strip) == tone { return Wish { place, tone } }

    // The part that one scrap covers is shaded differently from the whole, so size it afresh.
    run = place
  }
}

// The scrap that sets a piece's size. A shorter piece of the right tone is better than a long one
// of the wrong tone, but a stub or a sliver is a last resort.
fn likeliest(usable: [Scrap], run: Rect, tone: Tone) -> Scrap? {
  usable.min_by(scrap => {
    part = part_from(scrap, run)
    is_skimpy = part.breadth() < min(run.breadth(), shortest_piece)
      or part.length() < min(run.length(), shortest_piece)
    (is_skimpy, scrap.fabric.mismatch(tone), -part.area())
  })
}

// The sketch says whether a strip is light or dark, and on a bare bed the block's own pattern does.
// Each round asks for a tone that's a step off the last one's, so that the rounds stand out from
// each other. A starting patch is medium, to stand out from both light and dark.
fn wanted_tone(shade: F32, strip: Strip) -> Tone {
  claim if strip.role == :starting_patch { result == 4 }
  claim if strip.role != :starting_patch and shade > 0.15 { result >= 6 }
  claim if strip.role != :starting_patch and shade < -0.15 { result <= 2 }
  claim if strip.role != :starting_patch and -0.15 <= shade <= 0.15 {
    (result >= 6) == (strip.lean == 1) and (result <= 2) == (strip.lean == -1)
  }

  if strip.role == :starting_patch { return lightest / 2 }
  sketched = lean_of(shade)
  lean = if sketched == 0 { strip.lean } else { sketched }
  lightest / 2 + lean * 3 + strip.round % 3 - 1
}

// The start of a strip, for as far as the sketch under it stays much the same.
fn even_run(place: Rect, sketch: Sketch) -> Rect {
  margin = shortest_piece / 2
  first = sketch.mean_shade(stretch(place, 0, min(margin, place.length())))
  for along in margin..place.length() - margin {
    here = sketch.mean_shade(stretch(place, along, 1))
    if (here - first).abs() > shade_tolerance { return stretch(place, 0, along) }
  }

  place
}

// Part of a strip's length, at its full breadth.
fn stretch(place: Rect, from: Cm, length: Cm) -> Rect {
  if place.width >= place.height { return Rect { ..place, x: place.x + from, width: length } }
  Rect { ..place, y: place.y + from, height: length }
}

// As much of a place as one scrap could cover.
fn part_from(scrap: Scrap, place: Rect) -> Rect {
  (long, short) = (scrap.cloth.length() - seam_allowance, scrap.cloth.breadth() - seam_allowance)
  (width, height) = if place.width >= place.height { (long, short) } else { (short, long) }
  Rect { ..place, width: min(place.width, width), height: min(place.height, height) }
}

pub spec fn strips_over(cell: Cell, strips: [Strip]) -> Int {
  strips.count(strip => strip.place.covers(cell))
}

// What's left of a strip once a piece has been sewn in its top left corner.
pub fn remainder(strip: Strip, sewn: Rect) -> List<Strip> {
  proved require bed.contains(strip.place) and is_corner_of(sewn, strip.place)
  claim never panics
  claim every rest in result {
    strip.place.contains(rest.place)
      and rest.place.breadth() > 0
      and rest == Strip { ..strip, place: rest.place }
  }

  // Each cell of the strip has either been sewn, or is in just one of these.
  claim every cell: Cell {
    strips_over(cell, result)
      == if strip.place.covers(cell) and not sewn.covers(cell) { 1 } else { 0 }
  }

  var beside = Rect { ..strip.place, x: sewn.right(), width: strip.place.width - sewn.width }
  var below = Rect { ..strip.place, y: sewn.bottom(), height: strip.place.height - sewn.height }
  if strip.place.width >= strip.place.height {
    below.width = sewn.width
  } else {
    beside.height = sewn.height
  }

  [beside, below].filter(place => place.area() > 0).map(place => Strip { ..strip, place })
}
