// The loading order: which lantern goes in at which door on each beat.
import ./color { Color }
import ./passing { Load }
import ./rehearsal { Entry, Rehearsal, traces_never_meet }
import ./skyline { PerWindow, WindowId, grid_size }

// The color that's intended for each window.
pub type Picture = PerWindow<Color>

// Starts from a load for each beat, and replaces the lanterns that end up in the picture.
pub fn load_picture(edit loads: List<Load>, rehearsal: Rehearsal, picture: Picture) {
  require loads.size == rehearsal.length()
  claim loads.size == rehearsal.length()
  claim every window in 0..grid_size { delivers(loads, rehearsal, window, picture[window]) }

  for window in 0..grid_size {
    entry = rehearsal.trace_back(window, rehearsal.length()) else continue

    // This lantern wasn't chosen for any earlier window.
    prove every done in 0..window { rehearsal.trace_back(done, rehearsal.length()) != entry } by {
      traces_never_meet(rehearsal, window, done, rehearsal.length())
    }

    loads[entry.beat][skyline.column_of(entry.door)] = picture[window]
  }
}

// Whether the lantern that's loaded for this window, if there is one, has this color.
pub spec fn delivers(loads: [Load], rehearsal: Rehearsal, window: WindowId, color: Color) -> Bool {
  if rehearsal.trace_back(window, rehearsal.length()) is some(entry) {
    loaded_at(loads, entry) == color
  }
}

pub spec fn loaded_at(loads: [Load], entry: Entry) -> Color? {
  if entry.beat < loads.size { loads[entry.beat][skyline.column_of(entry.door)] } else { none }
}
