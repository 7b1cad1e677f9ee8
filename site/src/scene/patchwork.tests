import ../rules/bag { Scrap }
import ../rules/block { Strip }
import ../rules/cutting { best_cut }
import ../rules/fabric { Fabric }
import ../rules/rect { Rect }
import ./floor_plan { wide }
import ./journey { Journey, lands }
import ./swatch { Pose }

test "a sewn patch shows the same part of the print as the piece that landed there" {
  cloth = Rect { x: 7, y: 3, width: 40, height: 14 }
  source = Scrap { fabric: Fabric { print: :fish, accent: :gold, tone: 1 }, cloth }
  (width, height) = each((30, 12), (12, 30))
  place = Rect { x: 50, y: 40, width, height }
  strip = Strip { place, role: :log, lean: 1 }
  piece = Piece { place, source, cut: best_cut(cloth, place), strip }
  arrival = Journey { piece, from: Pose { center: wide.bag }, origin: Vec2.zero(), age: lands }
  for k in 0..25 {
    at = center_of(place) + vec2(F32(k % 5 - 2), F32(k / 5 - 2))
    sewn = Patch(piece).color_at(at, 0, 0.2) else panic("this point is inside the patch")
    expect sewn.r.is_near(arrival.swatch(wide).color_at(hand_sewn(at), 0.2).r, 0.02)
  }
}
