// The journey of the one lantern that's meant for a window.
import ./rules/color { Color }
import ./rules/loading
import ./rules/rehearsal { Entry, stays_indoors_until, trace_back_is_exact }
import ./rules/show { Show }
import ./rules/skyline { WindowId }

// `windows` has the lantern's place after each beat, from the one on which it enters.
pub data Journey { color: Color, entry: Entry, windows: List<WindowId> }

// It's the way that one lantern really takes, and that lantern is loaded in the journey's color.
spec fn Journey.is_real(self, show: Show) -> Bool {
  loading.loaded_at(show.loads, @entry) == @color
    and @entry.beat + @windows.size == show.rehearsal.length()
    and every k, window in @windows {
      show.rehearsal.place_of(@entry, @entry.beat + k + 1) == window
    }
}

pub fn ending_at(show: Show, window: WindowId) -> Journey? {
  // A trace goes one call deep for each beat, and a test tries the longest.
  claim never panics except ["deep recursion"]
  claim terminates
  claim (result is not none) == show.is_reachable[window]
  claim if result is some(journey) {
    journey.is_real(show)
      and journey.windows.last() == window
      and journey.color == show.picture[window]
  }

  // The bead on the thread is where the lantern is now.
  claim if result is some(journey) and journey.entry.beat < show.played {
    show.lanterns[journey.windows[show.played - journey.entry.beat - 1]] == journey.color
  }

  entry = try show.rehearsal.trace_back(window, show.rehearsal.length())
  proof trace_back_is_exact(show.rehearsal, window, entry, show.rehearsal.length())
  proof stays_indoors_until(show.rehearsal, entry, show.rehearsal.length())

  var windows: List<WindowId> = [entry.door]
  for done, beat in show.rehearsal.passings[entry.beat + 1..] {
    invariant windows.size == done + 1
    invariant every k, place in windows {
      show.rehearsal.place_of(entry, entry.beat + k + 1) == place
    }

    :to(next) = beat.moves[windows[windows.size - 1]] else panic("a traced lantern left early")
    windows.push(next)
  }

  if entry.beat < show.played {
    proof trace_back_is_exact(
      show.rehearsal,
      windows[show.played - entry.beat - 1],
      entry,
      show.played,
    )
  }

  Journey { color: show.picture[window], entry, windows }
}

pub fn describe(show: Show, window: WindowId) -> Text {
  claim never panics except ["deep recursion"]

  journey = ending_at(show, window) else return "No new lantern reaches this window in time."
  entry = journey.entry
  door = show.rehearsal.routes.door_number(entry.door)
  verb = if entry.beat < show.played { "went" } else { "goes" }
  beat = show.first_beat + entry.beat + 1
  "This window's {journey.color.name} lantern {verb} in at door {door} on beat {beat}."
}
