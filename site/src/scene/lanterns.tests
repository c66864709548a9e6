import test_tabs { role, wait }
import ../design/design { Design }
import ../festival { Festival }
import ../testing/looking { paper_at, sample_windows }
import ../testing/visiting { open_city }

test "in the middle of a beat, each lantern is on its way to the next window" with test_tabs {
  set_time_limit(12m)
  tab = open_city()
  wait(750ms)
  looking.draw(tab)

  // A second and a half is nine beats, and most of the way through a tenth.
  var show = Festival(Design()).show
  for _ in 0..9 { show.play_beat() }
  expect tab.texts(role(:timer)) == ["On beat 137, {show.beats_left()} to go"]

  var looked_at = 0
  for window in sample_windows() {
    some(:to(next)) = show.next_move(window) else continue
    point = layout.center_of(window).mix(layout.center_of(next), 0.8)
    expect paper_at(tab, point) == show.lanterns[window]
    looked_at += 1
  }

  expect looked_at > 20
}
