// What a finger, a pen or a mouse does on the city.
import shading { Vec2 }
import extra/gestures
import ./cursor
import ./double_clicks
import ./keyboard
import ./stroke { Input }
import ./tools
import ./zoom

var pressed = gestures.Pointers()

pub fn is_down() -> Bool { @pressed.count() > 0 }

fn input_of(event: PointerEvent) -> Input { :pointer(event.id) }
fn point_of(event: PointerEvent) -> Vec2 { zoom.point_under(event.x, event.y) }

// A second finger or another button drops the stroke, and moves the view instead.
pub fn press(event: PointerEvent) {
  if double_clicks.is_second_half(event) { return }
  keyboard.leave()
  @pressed.press(event)
  if event.button == 0 and @pressed.count() == 1 and tools.nib() is some(nib) {
    stroke.begin(input_of(event), nib, point_of(event))
  } else {
    stroke.drop()
  }

  move(event)
}

pub fn move(event: PointerEvent) {
  if @pressed.move(event) is some(motion) and not stroke.is_under_way() { zoom.follow(motion) }
  cursor.move(input_of(event), point_of(event))
}

pub fn lift(event: PointerEvent) {
  @pressed.lift(event)
  stroke.end(input_of(event))
}

pub fn cancel(event: PointerEvent) {
  @pressed.cancel(event)
  stroke.cancel(input_of(event))
}

// A finger leaves as soon as it's lifted, but still counts as pointing at what it touched.
pub fn leave(event: PointerEvent) {
  if not event.touch and not cursor.is_steered_by_keys { cursor.move(input_of(event), none) }
}

pub fn turn_wheel(event: PointerEvent) { zoom.follow(gestures.wheel(event, always_zooms: true)) }
