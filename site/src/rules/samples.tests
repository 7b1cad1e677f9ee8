// Cloth for the tests to sew with.
import ./bag { Scrap }
import ./fabric { Fabric, Print, Tone }
import ./rect { Cm, Rect }

// A whole remnant. Unless it's told otherwise, it's linen of the middle tone.
pub fn sample(width: Cm, height: Cm, tone: Tone = 4, print: Print = :plain) -> Scrap {
  Scrap { fabric: Fabric { tone, print }, cloth: Rect { width, height } }
}
