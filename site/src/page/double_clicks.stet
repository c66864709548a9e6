// A menu or a dialog may close at the first half of a double-click, so the second half lands on the
// city or on a control that it had covered. This keeps that half from doing anything. Stet's own
// guard isn't enough, since it lets every press through, and the click of an unsteady finger too.
import browser

// This is a desktop's usual setting. It's longer than extra/gestures allows.
const longest_gap_ms = 500.0

// How many pixels the second half may be from the first.
const mouse_slack = 8.0
const finger_slack = 32.0

// The end of the last click in a menu or a dialog.
var first_half: PointerEvent? = none
pub var is_in_second_half = false

// This goes by the events' own times, since the first half may stall the page to plan a show.
pub fn is_second_half(press: PointerEvent) -> Bool {
  first = @first_half else return false
  distance = (press.client_x - first.client_x).hypot(press.client_y - first.client_y)
  press.time_stamp - first.time_stamp <= longest_gap_ms
    and distance <= (if press.touch or press.pen { finger_slack } else { mouse_slack })
    and not is_in_popup(press)
}

fn is_in_popup(event: PointerEvent) -> Bool {
  browser.event_of(event.handle)?.target_element?.closest("[role=menu], dialog") is not none
}

pub fn hear_lift(lift: PointerEvent) {
  if is_in_popup(lift) { @first_half = lift }
}

// A slider moves at a mouse's press, and doesn't wait for the click.
pub fn hear_press(press: PointerEvent) {
  @is_in_second_half = is_second_half(press)
  if @is_in_second_half { press.prevent_default() }
}

// The second half's click is stopped on its way down to a control. A key's click has no count.
pub fn guard_controls() {
  // Every press starts afresh, even one in a dialog, which never reaches `hear_press`.
  document.on_pointerdown(_ => @is_in_second_half = false, capture: true)
  document.on_click(
    click => if @is_in_second_half and click.detail > 0 { click.stop_propagation() },
    capture: true,
  )
}
