// New remnants, on their way into the bag. They fall in real time, even while the work is paused.
import shading { Vec2, vec2 }
import ../rules/bag { Scrap }
import ./heaps { pose_in_bag }
import ./swatch { Pose }

const falling_seconds = 0.8

// `age` is negative while a remnant waits for its turn.
data Toss { remnant: Scrap, age: F32 }

pub type Tosses { falling: List<Toss> = [] }

pub fn Tosses.new() -> Tosses { Tosses {} }

pub fn Tosses.add(edit self, remnants: [Scrap]) {
  for turn, remnant in remnants {
    @falling.push(Toss { remnant, age: -F32(turn) / F32(remnants.size) })
  }
}

pub fn Tosses.advance(edit self, seconds: F32) {
  for edit toss in @falling { toss.age += seconds }
  @falling.retain(toss => toss.age < falling_seconds)
}

pub fn Tosses.have_landed(self) -> Bool { @falling.is_empty() }

// Where one of the bag's scraps is, whether or not it has landed.
pub fn Tosses.pose_of(self, scrap: Scrap, bag: Vec2) -> Pose {
  home = pose_in_bag(scrap, bag)
  toss = @falling.first_where(other => other.remnant == scrap) else return home
  out_of_sight = Pose { center: home.center + vec2(260, -60), angle: home.angle + 3, lift: 8 }
  out_of_sight.toward(home, toss.age / falling_seconds)
}
