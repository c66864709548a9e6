// The journey of the one lantern that's meant for a window.
import ./rules/color { Color }
import ./rules/rehearsal { Entry }
import ./rules/show { Show }
import ./rules/skyline { WindowId }

// `windows` has the lantern's place after each beat, from the one on which it enters.
pub data Journey { color: Color, entry: Entry, windows: List<WindowId> }

pub fn ending_at(show: Show, window: WindowId) -> Journey? {
  entry = try show.rehearsal.trace_back(window, show.rehearsal.length())
  var windows: List<WindowId> = [entry.door]
  for beat in show.rehearsal.passings[entry.beat + 1..] {
    :to(next) = beat.moves[windows[windows.size - 1]] else panic("a traced lantern left early")
    windows.push(next)
  }

  Journey { color: show.picture[window], entry, windows }
}

pub fn describe(show: Show, window: WindowId) -> Text {
  journey = ending_at(show, window) else return "No new lantern reaches this window in time."
  entry = journey.entry

  // Doors are numbered from the left.
  door = show.rehearsal.routes.offices[..entry.door + 1].count(office => office.has_street_door)
  verb = if entry.beat < show.played { "went" } else { "goes" }
  beat = show.first_beat + entry.beat + 1
  "This window's {journey.color.name} lantern {verb} in at door {door} on beat {beat}."
}
