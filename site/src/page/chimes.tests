import test_tabs { wait }
import ../rules/helpers { all_in, shafts }
import ../testing/visiting { open_city }

test "the bell climbs through the last beats, and ends on a chord" {
  var show = Show(shafts([0]), all_in(:red)), tune = List<F64>()
  while show.beats_left() > 0 {
    if show.beats_left() <= 3 { tune += notes_for(show).map(note => note.hertz) }
    show.play_beat()
  }

  expect tune == [554.4, 659.3, 740.0] and notes_for(show).size == 5
}

test "the chimes are off until they're asked for" with test_tabs {
  set_time_limit(5m)
  tab = open_city()
  expect tab.attribute("Chimes", "aria-pressed") == "false"
  tab.click("Chimes")
  wait(2s)
  expect tab.attribute("Chimes", "aria-pressed") == "true"
}
