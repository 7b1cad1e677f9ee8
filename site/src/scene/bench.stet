// The rules cut and sew a piece in an instant, and the picture catches up over a few beats. A Bench
// keeps track of the cloth that's on its way, so that each bit is drawn just once.
import shading { Vec2, vec2 }
import ../rules/bag { Scrap }
import ../rules/quilt { Piece, Quilt }
import ./floor_plan { FloorPlan }
import ./journey { Journey, cut_ends, lands, pose_on_bed }
import ./patchwork { Patch }
import ./scissors { Scissors }
import ./shapes { center_of }
import ./swatch { Swatch }
import ./tosses { Tosses }

// Scraps are laid at these two places on the mat in turn.
const cutting_places = [vec2(-14, -9), vec2(14, 9)]

// `sewn` has the pieces that have landed, in the quilt's order, and `journeys` has the rest.
pub type Bench {
  pub plan: FloorPlan = floor_plan.wide,
  pub tosses: Tosses = Tosses(),
  pub readonly sewn: List<Patch> = [],
  pub readonly journeys: List<Journey> = [],
  pub readonly scissors: Scissors = Scissors {},
}

pub fn Bench.new() -> Bench { Bench {} }

pub fn Bench.begin(edit self, piece: Piece) {
  source = piece.source
  var next = Journey {
    piece,
    from: @tosses.pose_of(source, @plan.bag),
    origin: cutting_places[(@sewn.size + @journeys.size) % 2] - center_of(source.cloth),
  }

  // An offcut is often wanted again before it's back in the bag, or has even left the mat.
  if @cutter_of(source) is some(parent) {
    next.from = parent.pose_of_offcut(source, @plan)
    if parent.age < cut_ends { next.origin = parent.origin }
  }

  @journeys.push(next)
}

// The quilt's piece at this position has been unpicked, and flies off from wherever it had got to.
pub fn Bench.unpick(edit self, at: Int, piece: Piece) {
  if at < @sewn.size {
    _ = @sewn.remove(at)
    @tosses.throw_back(piece.scrap(), pose_on_bed(piece))
    return
  }

  turn = at - @sewn.size
  for (part, pose) in @journeys.remove(turn).parts(@plan) { @tosses.throw_back(part, pose) }

  // Its cloth may still be part of an earlier scrap, which then has to come apart at once.
  if @cutter_of(piece.source) is not none {
    for edit earlier in @journeys[..turn] { earlier.age = max(earlier.age, cut_ends) }
  }
}

// The journey that this scrap is an offcut of, if that's still under way.
fn Bench.cutter_of(self, scrap: Scrap) -> Journey? {
  @journeys.first_where(earlier => earlier.offcuts().has(scrap))
}

pub fn Bench.advance(edit self, beats: F32) {
  for edit under_way in @journeys { under_way.age += beats }
  @scissors.follow(@journeys, beats)
  while @journeys.first() is some(oldest) and oldest.age >= lands {
    @sewn.push(Patch(@journeys.remove(0).piece))
  }
}

// All of the cloth that isn't sewn down, from the lowest to the highest.
pub fn Bench.loose_cloth(self, made: Quilt) -> List<Swatch> {
  away = @journeys.flat_map(under_way => under_way.offcuts())
  in_bag = made.scraps.filter(scrap => not away.has(scrap))
  in_basket = made.waste.filter(sliver => not away.has(sliver))
  in_bag.map(scrap => Swatch(scrap, @tosses.pose_of(scrap, @plan.bag)))
    + in_basket.map(sliver => Swatch(sliver, @tosses.pose_of_sliver(sliver, @plan.basket)))
    + @traveling(made).sorted_by(moving => moving.pose.lift)
}

fn Bench.traveling(self, made: Quilt) -> List<Swatch> {
  var swatches = List<Swatch>()
  for under_way in @journeys {
    if @cutter_of(under_way.piece.source) is some(parent) and parent.age < cut_ends { continue }
    swatches.push(under_way.swatch(@plan))
    if under_way.age < cut_ends { continue }
    for offcut in under_way.offcuts() {
      // It may have been cut again since.
      if not made.scraps.has(offcut) and not made.waste.has(offcut) { continue }
      swatches.push(Swatch(offcut, under_way.pose_of_offcut(offcut, @plan)))
    }
  }

  swatches
}
