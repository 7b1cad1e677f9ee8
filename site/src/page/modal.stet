// The page's dialogs are all drawn by this, so that a double click on one doesn't reach the
// picture.
import widgets/dialog { Dialog }

// How soon and how near a press has to come, in milliseconds and pixels, to be an echo.
const echo_time = 500.0
const echo_reach = 30.0

// The last thing done in a dialog, if it was a click or a touch. The picture can only be pressed
// once the dialog has gone, and by then this is what closed it.
var last_click: PointerEvent? = none

// Whether a press on the picture is just the second half of the click that closed a dialog.
pub fn is_echo(press: PointerEvent) -> Bool {
  click = @last_click else return false
  distance = (press.client_x - click.client_x).hypot(press.client_y - click.client_y)
  press.time_stamp - click.time_stamp <= echo_time and distance <= echo_reach
}

pub view Modal(label: Str, on.close, children: view()) {
  <Dialog
    aria-label={label}
    on.close={on.close()}
    on.pointerup={@last_click = event}
    on.keydown={@last_click = none}
  >
    children()
  </Dialog>
}
