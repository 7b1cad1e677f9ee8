import shading { vec2 }
import ./samples { sample }

const light_log = Strip { place: Rect { y: 50, width: 60, height: 5 }, role: :log, lean: 1 }

test "a piece ends where the sketch turns from dark to bare" {
  var sketch = Sketch(:blank)
  sketch.brush(vec2(0, 52), vec2(20, 52), -1)
  wish = next_wish(light_log, sketch, [sample(90, 90, 4)])
  expect wish == Wish { place: Rect { ..light_log.place, width: 32 }, tone: 0 }
}

test "an upright strip follows the sketch too" {
  var sketch = Sketch(:blank)
  sketch.brush(vec2(52, 0), vec2(52, 20), -1)
  upright = Strip { ..light_log, place: Rect { x: 50, width: 5, height: 60 } }
  wish = next_wish(upright, sketch, [sample(90, 90, 4)])
  expect wish == Wish { place: Rect { ..upright.place, height: 32 }, tone: 0 }
}

test "a piece runs on through a slighter change of shade" {
  var sketch = Sketch(:blank)
  sketch.brush(vec2(0, 52), vec2(20, 52), -0.8)
  expect next_wish(light_log, sketch, [sample(90, 90, 4)])?.place == light_log.place
}

test "a short piece goes by the shade that it lies on, and not by the rest of its strip" {
  var sketch = Sketch(:blank)
  sketch.brush(vec2(0, 43), vec2(22, 43), -1)
  across_the_bed = Strip { ..light_log, place: Rect { ..light_log.place, width: 180 } }
  wish = next_wish(across_the_bed, sketch, [sample(21, 6, 7), sample(16, 6, 0)])
  expect sketch.mean_shade(Rect { ..light_log.place, width: 20 }) < -0.7
  expect wish == Wish { place: Rect { ..light_log.place, width: 15 }, tone: 0 }
}

test "of two scraps with the same tone, the longer sets the piece's size" {
  expect next_wish(light_log, Sketch(:blank), [sample(6, 21, 7), sample(6, 31, 7)])?.place.width
    == 30
}

test "the right tone wins only if it gives 8 cm at the strip's full breadth" {
  (width, height, length) = each((6, 9, 8), (6, 8, 60), (5, 40, 60))
  wish = next_wish(light_log, Sketch(:blank), [sample(90, 90, 0), sample(width, height, 7)])
  expect wish?.place == Rect { ..light_log.place, width: length }
}

test "a short piece of the right tone is chosen over a long one, but a stub isn't" {
  (sketch, wrong_tone) = (Sketch(:blank), sample(90, 90, 0))
  expect next_wish(light_log, sketch, [wrong_tone, sample(6, 21, 7)])?.place.width == 20
  expect next_wish(light_log, sketch, [wrong_tone, sample(6, 6, 7)])?.place.width == 60
}

test "a sliver is used when there's nothing else, and the rest of the strip waits" {
  sewn = Rect { y: 50, width: 9, height: 2 }
  expect next_wish(light_log, Sketch(:blank), [sample(10, 3, 0)])?.place == sewn
  expect remainder(light_log, sewn).map(strip => strip.place)
    == [Rect { x: 9, y: 50, width: 51, height: 5 }, Rect { y: 52, width: 9, height: 3 }]
}

fn brushed(shade: F32) -> Sketch {
  var sketch = Sketch(:blank)
  sketch.brush(vec2(0, 52), vec2(60, 52), shade)
  sketch
}

fn tone_asked_for(strip: Strip, shade: F32) -> Tone? {
  next_wish(strip, brushed(shade), [sample(90, 90, 0)])?.tone
}

test "a starting patch asks for a medium tone, whatever is brushed under it" {
  patch = Strip { place: Rect { y: 48, width: 9, height: 9 }, role: :starting_patch, lean: 0 }
  expect tone_asked_for(patch, each(-1, 0, 1)) == 4
}

test "the sketch overrules a block's pattern, unless it's faint" {
  dark_log = Strip { ..light_log, lean: -1 }
  expect tone_asked_for(light_log, -0.2) == 0 and tone_asked_for(light_log, -0.1) == 6
  expect tone_asked_for(dark_log, 0.2) == 6 and tone_asked_for(dark_log, 0.1) == 0
}

test "each round is a step off the last" {
  expect List.filled_by(4, round => tone_asked_for(Strip { ..light_log, round }, 0)) == [6, 7, 8, 6]
}

test "strips are about a quarter as broad as most of the cloth, from 2 to 7 cm" {
  expect strip_breadth([]) == 2 and strip_breadth([sample(40, 2, 0)]) == 2
  expect strip_breadth([sample(40, 20, 0), sample(5, 2, 0), sample(5, 2, 0)]) == 5
  expect strip_breadth([sample(90, 90, 0)]) == 7
}
