import ../rules/bag { Scrap }
import ../rules/cutting { best_cut }
import ../rules/fabric { Fabric }
import ../rules/rect { Rect }

test "a piece's story has its size, its scrap and what that left" {
  gingham = Fabric { remnant: 7, print: :gingham, dye: :indigo, tone: 1 }
  (cloth, place) = (Rect { width: 22, height: 15 }, Rect { width: 20, height: 4 })
  expect describe(Piece {
    place,
    source: Scrap { fabric: gingham, cloth },
    cut: best_cut(cloth, place),
  })
    == "4 × 20 cm of Aunt Ida’s work shirt, in dark indigo gingham. "
      + "Its scrap was 15 × 22, and left 1 offcut and 5 cm² of waste."
}
