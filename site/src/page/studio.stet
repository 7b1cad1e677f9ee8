// The page's one World, and the ways in which the page may change it.
import shading { Vec2 }
import ../rules/block { Style }
import ../scene/floor_plan { FloorPlan }
import ../world { Pace, Setup, World, armful }
import ../rules/bag { Scrap }

pub var current = World(any_seed(), Setup { palette: :farmhouse, design: :star })

fn any_seed() -> Int { Random.below(1_000_000) }

pub fn start_over(setup: Setup) { @current = World(any_seed(), setup) }

pub fn step(seconds: F64, pace: Pace, plan: FloorPlan) {
  @current.bench.plan = plan
  @current.step(seconds, pace)
}

pub fn tap(at: Vec2, style: Style) { @current.tap(at, style) }

pub fn brush(from: Vec2, to: Vec2, shade: F32) { @current.quilter.brush(from, to, shade) }

pub fn add_armful() { @current.fill_bag(armful) }

pub fn add_remnant(devised: Scrap) -> Scrap { @current.add_remnant(devised) }
