// How the tests work the picture, by mouse, finger or keyboard, so that one test can ask the same
// of each.
import shading { Vec2, vec2 }
import test_tabs { BrowserTab, css }
import ../../scene/floor_plan { FloorPlan }

pub type Device = mouse | finger | second_finger | keyboard

// Centimeters are from the bed's top left corner, and are only right while the whole room is in
// view. A square is the middle of a square centimeter. Pixels are from the window's top left
// corner.
pub type Target = cm(x: F32, y: F32) | square(x: Int, y: Int) | pixel(x: F64, y: F64)

pub fn target_at(in_room: Vec2) -> Target { :cm(in_room.x, in_room.y) }

// How many pixels it is from the top left corner of an element.
pub fn Target.offset_in(self, tab: BrowserTab, element: Str) -> (F64, F64) {
  box = tab.bounding_box(element)
  in_room = match self {
    :pixel(x, y) => return (x - box.x, y - box.y)
    :cm(x, y) => vec2(x, y)
    :square(x, y) => vec2(F32(x), F32(y)) + 0.5
  }

  if element != css("main canvas") { panic("only the picture is measured in centimeters") }
  window = vec2(F32(box.width), F32(box.height))
  camera = FloorPlan.for_window(window).camera(window)
  offset = (in_room - camera.top_left) / camera.size * window
  (offset.x, offset.y)
}

// A step fails unless it's on the element that the hand is `over`, or is part of a drag from there.
// `target` begins where the keyboard's cursor does.
pub type Hand {
  tab: BrowserTab,
  device: Device,
  over: Text,
  target: Target = :square(90, 70),
  is_down: Bool = false,
}

// The keyboard begins by tabbing to the bed.
pub fn Hand.new(tab: BrowserTab, device: Device = :mouse, over: Str = "main canvas") -> Hand {
  if device == :keyboard { tab.press_in("New quilt", "tab") }
  Hand { tab, device, over: css(over) }
}

pub fn Hand.move_to(edit self, target: Target) {
  match @device {
    :mouse => {
      (x, y) = target.offset_in(@tab, @over)
      @tab.point_at(@over, x, y)
    }
    :finger | :second_finger => if @is_down {
      (x, y) = target.offset_in(@tab, @over)
      @tab.finger_move(@over, x, y, finger: @finger())
    }
    :keyboard => {
      (:square(from_x, from_y), :square(x, y)) =
        (@target, target) else panic("the keyboard's cursor only goes to squares")
      press_arrows(@tab, x - from_x, "left", "right")
      press_arrows(@tab, y - from_y, "up", "down")
    }
  }

  @target = target
}

pub fn Hand.put_down(edit self) {
  @is_down = true
  match @device {
    :mouse => @tab.pointer_down()
    :finger | :second_finger => {
      (x, y) = @target.offset_in(@tab, @over)
      @tab.finger_down(@over, x, y, finger: @finger())
    }
    :keyboard => @tab.key_down("space")
  }
}

pub fn Hand.lift(edit self) {
  @is_down = false
  match @device {
    :mouse => @tab.pointer_up()
    :finger | :second_finger => @tab.finger_up(finger: @finger())
    :keyboard => @tab.key_up("space")
  }
}

// Presses at the start of a path, follows it, and stays down.
pub fn Hand.hold_along(edit self, path: [Target]) {
  @move_to(path[0])
  @put_down()
  for target in path[1..] { @move_to(target) }
}

pub fn Hand.drag(edit self, path: [Target]) {
  @hold_along(path)
  @lift()
}

pub fn Hand.tap(edit self, target: Target) { @drag([target]) }

fn Hand.finger(self) -> Int {
  if @device == :second_finger { 2 } else { 1 }
}

fn press_arrows(tab: BrowserTab, distance: Int, back: Str, forward: Str) {
  arrow = if distance < 0 { back } else { forward }
  for _ in 0..distance.abs() / 5 { tab.press(arrow) }
  for _ in 0..distance.abs() % 5 { tab.press("shift+{arrow}") }
}
