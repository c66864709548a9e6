// A menu or a dialog may close at the first half of a double-click, so the second half lands on the
// city or on a control that it had covered. This keeps that half from doing anything. Stet's own
// guard isn't enough, since it lets every press through, and the click of an unsteady finger too.
import browser

// This is a desktop's usual setting. It's longer than extra/gestures allows.
const longest_gap_ms = 500.0

// How many pixels the second half may be from the first.
const mouse_slack = 8.0
const finger_slack = 32.0

// The end of the last click in a menu or a dialog.
var first_half: PointerEvent? = none

// This goes by the events' own times, since the first half may stall the page to plan a show.
pub fn is_second_half(press: PointerEvent) -> Bool {
  first = @first_half else return false
  distance = (press.client_x - first.client_x).hypot(press.client_y - first.client_y)
  press.time_stamp - first.time_stamp <= longest_gap_ms
    and distance <= (if press.touch or press.pen { finger_slack } else { mouse_slack })
    and not is_in_popup(press)
}

fn is_in_popup(event: PointerEvent) -> Bool { is_in(event.handle, "[role=menu], dialog") }

fn is_in(event: EventHandle, selector: Str) -> Bool {
  browser.event_of(event)?.target_element?.closest(selector) is not none
}

// Hears first halves anywhere inside it, and keeps second halves from the controls in `children`.
// The city takes its presses before they bubble up to here, so it asks `is_second_half` itself.
pub view Guard(children: view(), dialogs: view()) {
  var is_blocking = false

  // A slider moves at a mouse's press or a finger's touch, and doesn't wait for the click.
  fn hear_press(press: PointerEvent) {
    @is_blocking = is_second_half(press)
    if @is_blocking { press.prevent_default() }
  }

  // A click is stopped on its way down to a control. A key's click has no count.
  fn block_clicks(guarded: HTMLElement) {
    guarded.on_click(
      click => if @is_blocking and click.detail > 0 { click.stop_propagation() },
      capture: true,
    )
  }

  <div on.pointerup={if is_in_popup(event) { @first_half = event }}>
    <div
      on.pointerdown={hear_press(event)}
      on.touchstart={if @is_blocking and is_in(event.handle, "input") { event.prevent_default() }}
      on.mount={block_clicks(element)}
    >
      children()
    </div>
    dialogs()
  </div>
}
