// The sentences under the picture.
import ../choices { Pace }
import ../rules/cutting { is_worth_keeping }
import ../rules/fabric { tone_name }
import ../rules/quilt { Piece }
import ../rules/remnants { story }
import ../rules/shortfall { Shortfall }
import ../scene/journey { reaches_mat }
import ../world { World }

pub fn caption(shown: World, pace: Pace, inspected: Piece?) -> Text {
  stage = shown.quilter.stage()

  // A pointer that's resting on the quilt mustn't hide the reason that the work has stopped.
  if not stage.wants_cloth() and inspected is some(piece) { return describe(piece) }
  match stage {
    :needs_a_patch =>
      "Brush light and dark onto the bed, and then pick Patch and tap where blocks should start."
    :out_of_cloth =>
      "The bag is empty. Tap it to toss in an armful of remnants, or make up your own."
    :needs_other_cloth =>
      "The hole needs a different cloth. Tap the bag to toss in an armful, or make up your own."
    :finished if shown.quilting_done < 1 => "The bed is covered. Now for the quilting, in fans."
    :finished if shown.is_personal and shown.is_unattended =>
      "It’s finished. Since you had a hand in it, it stays until you start a new quilt."
    :finished => "It’s finished. Zoom in on the stitches, or point at any piece for its story."
    :sewing => sewing_caption(shown, pace)
  }
}

// Each cut is described, if there's time to read it.
fn sewing_caption(shown: World, pace: Pace) -> Text {
  on_mat = shown.bench.journeys.last_where(under_way => under_way.age >= reaches_mat)
  if pace is :paused | :slow and on_mat is some(under_way) { return describe(under_way.piece) }
  if shown.quilter.waiting.any(strip => strip.is_hole) {
    return "Each hole is sewn again, from some other cloth than was unpicked there."
  }

  if shown.quilter.waiting.any(strip => strip.role == :filler) {
    return "The blocks have met, and filler strips are closing the gaps with whatever is left."
  }

  "Tap the bare bed to start another block, or brush it light and dark ahead of the strips."
}

pub fn describe(piece: Piece) -> Text {
  Piece { place, source, cut, .. } = piece
  look = "{tone_name(source.fabric.tone)} {source.fabric.dye.name} {source.fabric.print.label}"
  kept = [cut.beside, cut.below].count(is_worth_keeping).with_noun("offcut", "offcuts")
  "{place.breadth()} × {place.length()} cm of {story(source.fabric)}, in {look}. "
    + "Its scrap was {source.cloth.breadth()} × {source.cloth.length()}, "
    + "and left {kept} and {cut.waste()} cm² of waste."
}

// Names each tone that the bag is short of, if there are any.
pub fn notice(short: Shortfall) -> Text? {
  claim (result is not none) == (short.darks > 0 or short.lights > 0)

  (darks, lights) = (short.darks.with_commas(), short.lights.with_commas())
  lack = match (short.darks > 0, short.lights > 0) {
    (true, true) => "{darks} cm² short of darks and {lights} cm² of lights"
    (true, false) => "{darks} cm² short of darks"
    (false, true) => "{lights} cm² short of lights"
    (false, false) => return none
  }

  "The bag is {lack}. Try adding cloth."
}
