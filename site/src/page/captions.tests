import shading { vec2 }
import ../choices { Setup }
import ../rules/bag { Scrap }
import ../rules/block { Strip }
import ../rules/cutting { best_cut }
import ../rules/fabric { Fabric }
import ../rules/rect { Rect }
import ../rules/samples { sample }

test "a piece's story has its size, its scrap and what that left" {
  gingham = Fabric { remnant: 7, print: :gingham, dye: :indigo, tone: 1 }
  (cloth, place) = (Rect { width: 22, height: 15 }, Rect { width: 20, height: 4 })
  expect describe(Piece {
    place,
    source: Scrap { fabric: gingham, cloth },
    cut: best_cut(cloth, place),
    strip: Strip { place, role: :log, lean: 1 },
  })
    == "4 × 20 cm of Granny Mae’s smock, in dark indigo gingham. "
      + "Its scrap was 15 × 22, and left 1 offcut and 5 cm² of waste."
}

test "each cut is described only when there's time to read about it" {
  var shown = World(1, Setup { palette: :harvest, design: :blank })
  shown.start_block(vec2(90, 70), :log_cabin)
  shown.step(3.0, :slow)
  expect caption(shown, each(:paused, :slow), none).starts_with("9 × 9 cm of ")
  expect caption(shown, each(:steady, :fast), none).starts_with("Tap the bare bed")
}

test "pointing at a piece doesn't hide that the bag is empty" {
  var shown = World(1, Setup { palette: :harvest, design: :blank, supply: :nothing })
  _ = shown.add_remnant(sample(10, 10))
  shown.start_block(vec2(90, 70), :log_cabin)
  shown.step(3.0, :steady)
  patch = shown.piece_at(vec2(90, 70))
  expect caption(shown, :steady, patch).starts_with("The bag is empty.")
  shown.add_armful()
  expect caption(shown, :steady, patch).starts_with("9 × 9 cm of ")
}

test "if the helper is leaving a finished quilt on the bed, the caption says why" {
  var shown = World.opening(1)
  is_joined_in = each(false, true)
  if is_joined_in { shown.add_armful() }
  shown.is_unattended = true
  while shown.quilting_done < 1 { shown.step(0.25, :fast) }
  expect caption(shown, :fast, none).starts_with("It’s finished.")
  expect caption(shown, :fast, none).contains("it stays until") == is_joined_in
}

expect notice(Shortfall { darks: 0, lights: -5 }) is none

expect notice(Shortfall { darks: 1, lights: 0 })
  == "The bag is 1 cm² short of darks. Try adding cloth."

expect notice(Shortfall { darks: 0, lights: 1200 })
  == "The bag is 1,200 cm² short of lights. Try adding cloth."

test "the caption asks for a different cloth when a hole has none, whatever is pointed at" {
  var shown = World(1, Setup { palette: :harvest, design: :blank, supply: :nothing })
  _ = shown.add_remnant(sample(16, 10))
  shown.start_block(vec2(90, 70), :log_cabin)
  shown.step(5.0, :steady)
  shown.unpick(shown.piece_at(vec2(90, 70)) else panic("the patch has landed"))
  strip = shown.piece_at(vec2(95, 70)) else panic("so has the first strip")
  expect caption(shown, :steady, strip).starts_with("The hole needs a different cloth.")
  shown.add_armful()
  expect caption(shown, :paused, none).starts_with("Each hole is sewn again")
}
