// The page's one World, and the ways in which the page may change it.
import router
import shading { Vec2 }
import ../choices { Pace, Setup }
import ../rules/bag { Scrap }
import ../rules/block { BlockId, Style }
import ../rules/drag { Drag }
import ../rules/quilt { Piece }
import ../scene/floor_plan { FloorPlan }
import ../world { World }

pub var current = World.opening(any_seed())

// The quilt isn't saved anywhere, so it goes when the page does.
task warn_of_loss {
  run while @current.is_personal

  await router.ask_before_leaving("Leave, and lose your quilt?")
}

fn any_seed() -> Int { Random.below(1_000_000) }

pub fn start_over(setup: Setup) { @current = World(any_seed(), setup) }

pub fn step(seconds: F64, pace: Pace, plan: FloorPlan) {
  @current.step(seconds, pace)
  @current.rearrange(plan)
}

pub fn set_unattended(is_on: Bool) { @current.is_unattended = is_on }

pub fn start_block(in_room: Vec2, style: Style) { @current.start_block(in_room, style) }

pub fn start_block_anywhere(style: Style) { @current.start_block_anywhere(style) }

pub fn brush(from: Vec2, to: Vec2, shade: F32) { @current.brush(from, to, shade) }

pub fn unpick(piece: Piece) { @current.unpick(piece) }

pub fn unpick_along(path: Drag) { @current.unpick_along(path) }

pub fn take_out(block: BlockId) { @current.take_out(block) }

pub fn add_armful() { @current.add_armful() }

pub fn add_remnant(devised: Scrap) -> Scrap { @current.add_remnant(devised) }
