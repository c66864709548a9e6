// The keys that stand in for a pointer, while the city has the focus.
import shading { Vec2 }
import ../layout
import ./cursor
import ./pointer
import ./stroke
import ./tools
import ./zoom

pub const hint = "Arrows move, and Home, End, Page Up and Page Down go diagonally. "
  + "Space begins and ends a stroke."

// Columns to the right, and floors up. The diagonals are where a number pad has them.
table direction_of(key: Str) -> (Int, Int)? {
  "ArrowLeft"  => (-1, 0)
  "ArrowRight" => (1, 0)
  "ArrowUp"    => (0, 1)
  "ArrowDown"  => (0, -1)
  "Home"       => (-1, 1)
  "PageUp"     => (1, 1)
  "End"        => (-1, -1)
  "PageDown"   => (1, -1)
  else         => none
}

pub fn press(event: KeyEvent) {
  if event.ctrl or event.alt or event.meta or pointer.is_down() { return }
  match event.key {
    " " | "Enter" => if not event.repeat { begin_or_end_stroke() }
    "Escape" => stroke.cancel(:keys)
    else => {
      (across, up) = direction_of(event.key) else return
      nudge(across, up)
    }
  }

  event.prevent_default()
}

// The keys go on from the pointer, or else from the middle of the view, and the view follows them.
// Returns where they are now.
fn nudge(across: Int, up: Int) -> ignorable Vec2 {
  point = layout.spot_nearest(cursor.at else zoom.viewpoint.center).moved(across, up).center()
  cursor.move(:keys, point)
  zoom.look_at(point)
  point
}

fn begin_or_end_stroke() {
  if stroke.is_under_way() { return stroke.end(:keys) }
  start = nudge(0, 0)
  if tools.nib() is some(nib) { stroke.begin(:keys, nib, start) }
}

// What the keys have drawn is kept when a person turns to something else.
pub fn leave() {
  stroke.end(:keys)
  cursor.release_from_keys()
}
