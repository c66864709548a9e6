// The keys that stand in for a pointer, while the city has the focus.
import ./pointer

pub const hint = "Arrows move, and Home, End, Page Up and Page Down go diagonally. "
  + "Space begins and ends a stroke."

// Columns to the right, and floors up. The diagonals are where a number pad has them.
table direction_of(key: Str) -> (Int, Int)? {
  "ArrowLeft"  => (-1, 0)
  "ArrowRight" => (1, 0)
  "ArrowUp"    => (0, 1)
  "ArrowDown"  => (0, -1)
  "Home"       => (-1, 1)
  "PageUp"     => (1, 1)
  "End"        => (-1, -1)
  "PageDown"   => (1, -1)
  else         => none
}

pub fn press(event: KeyEvent) {
  if event.ctrl or event.alt or event.meta or pointer.is_down() { return }
  match event.key {
    " " | "Enter" => if not event.repeat { pointer.begin_or_end_stroke() }
    "Escape" => pointer.drop_stroke()
    else => {
      (across, up) = direction_of(event.key) else return
      pointer.nudge(across, up)
    }
  }

  event.prevent_default()
}
