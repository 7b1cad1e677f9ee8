// New remnants and unpicked pieces, on their way to the bag or the basket. They fall in real time,
// even while the work is paused.
import shading { Vec2, vec2 }
import ../rules/bag { Scrap }
import ./heaps { pose_in_bag, pose_in_basket }
import ./swatch { Pose }

const falling_seconds = 0.8

// `age` is negative while a remnant waits for its turn. One that's new has no `from`, and comes
// from out of sight.
data Toss { scrap: Scrap, age: F32 = 0, from: Pose? = none }

pub type Tosses { falling: List<Toss> = [] }

pub fn Tosses.new() -> Tosses { Tosses {} }

pub fn Tosses.add(edit self, remnants: [Scrap]) {
  for turn, scrap in remnants {
    @falling.push(Toss { scrap, age: -F32(turn) / F32(remnants.size) })
  }
}

pub fn Tosses.throw_back(edit self, scrap: Scrap, from: Pose) {
  @falling.push(Toss { scrap, from })
}

pub fn Tosses.advance(edit self, seconds: F32) {
  for edit toss in @falling { toss.age += seconds }
  @falling.retain(toss => toss.age < falling_seconds)
}

pub fn Tosses.have_landed(self) -> Bool { @falling.is_empty() }

// Where one of the bag's scraps is, whether or not it has landed.
pub fn Tosses.pose_of(self, scrap: Scrap, bag: Vec2) -> Pose {
  @on_way_to(pose_in_bag(scrap, bag), scrap)
}

pub fn Tosses.pose_of_sliver(self, sliver: Scrap, basket: Vec2) -> Pose {
  @on_way_to(pose_in_basket(sliver, basket), sliver)
}

// At a fast pace a scrap can be sewn and unpicked before its first toss is over, so the last
// counts.
fn Tosses.on_way_to(self, home: Pose, scrap: Scrap) -> Pose {
  toss = @falling.last_where(other => other.scrap == scrap) else return home
  out_of_sight = Pose { center: home.center + vec2(260, -60), angle: home.angle + 3, lift: 8 }
  (toss.from else out_of_sight).toward(home, toss.age / falling_seconds)
}
