import shading { vec2 }
import ./fabric { Fabric }

const light_log = Strip { place: Rect { y: 50, width: 60, height: 5 }, role: :log, lean: 1 }

fn scrap(width: Cm, height: Cm, tone: Tone) -> Scrap {
  Scrap { fabric: Fabric { tone }, cloth: Rect { width, height } }
}

test "a piece ends where the sketch turns from dark to bare" {
  var sketch = Sketch(:blank)
  sketch.brush(vec2(0, 52), vec2(20, 52), -1)
  wish = next_wish(light_log, sketch, [scrap(90, 90, 4)])
  expect wish == Wish { place: Rect { ..light_log.place, width: 32 }, tone: 0 }
}

test "a short piece of the right tone is chosen over a long one, but a stub isn't" {
  (sketch, wrong_tone) = (Sketch(:blank), scrap(90, 90, 0))
  expect next_wish(light_log, sketch, [wrong_tone, scrap(6, 21, 7)])?.place.width == 20
  expect next_wish(light_log, sketch, [wrong_tone, scrap(6, 6, 7)])?.place.width == 60
}

test "a sliver is used when there's nothing else, and the rest of the strip waits" {
  sewn = Rect { y: 50, width: 9, height: 2 }
  expect next_wish(light_log, Sketch(:blank), [scrap(10, 3, 0)])?.place == sewn
  expect remainder(light_log, sewn).map(strip => strip.place)
    == [Rect { x: 9, y: 50, width: 51, height: 5 }, Rect { y: 52, width: 9, height: 3 }]
}
