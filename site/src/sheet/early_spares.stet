// What Fewer spares may take off a sheet. spares.stet decides how much of it goes.
import ../rules/rehearsal { stays_indoors_until, trace_back_is_exact }
import ../rules/show { Show }
import ../rules/skyline { WindowId }
import ./sheet { Door, Goal, Lantern, Sheet, are_taken_in }

// The spares that go in before the door's first lantern of the picture.
pub fn early_spares_of(door: Door) -> [Lantern] {
  count = door.lanterns.find_where(lantern => lantern.goal is not none) else door.lanterns.size
  door.lanterns[..count]
}

// Each door loses the early spares that go in up to its beat in `cuts`.
pub fn without_early_spares(whole: Sheet, cuts: [Int]) -> Sheet {
  require cuts.size == whole.doors.size
  claim lacks_only_early_spares(result, whole)

  doors = List.filled_by(whole.doors.size, k => {
    gone = early_spares_of(whole.doors[k]).count(spare => spare.beat <= cuts[k])
    Door { ..whole.doors[k], lanterns: whole.doors[k].lanterns[gone..] }
  })

  Sheet { ..whole, doors, left_out: whole.lantern_count() - doors.sum(door => door.lanterns.size) }
}

// Each door has lost some spares from the start of its list, and `left_out` counts them. Nothing
// else differs.
pub spec fn lacks_only_early_spares(fewer: Sheet, whole: Sheet) -> Bool {
  identical(fewer, Sheet { ..whole, doors: fewer.doors, left_out: fewer.left_out })
    and fewer.left_out is some(count)
    and count + fewer.doors.sum(door => door.lanterns.size)
      == whole.doors.sum(door => door.lanterns.size)
    and fewer.doors.size == whole.doors.size
    and every k, door in fewer.doors {
      was = whole.doors[k]
      gone = was.lanterns.size - door.lanterns.size
      (door.number, door.column, door.name) == (was.number, was.column, was.name)
        and gone >= 0
        and door.lanterns == was.lanterns[gone..]
        and every spare in was.lanterns[..gone] { spare.goal is none }
    }
}

// Leaving out early spares takes no window's lantern off the sheet.
pub proof fn reachable_windows_stay_listed(
  fewer: Sheet,
  whole: Sheet,
  show: Show,
  window: WindowId,
) {
  require show.first_beat == 0 and whole.is_for(show) and lacks_only_early_spares(fewer, whole)
  require show.is_reachable[window]
  claim any door in fewer.doors {
    any lantern in door.lanterns { lantern.goal == Goal { window, paper: show.picture[window] } }
  }

  // The window's lantern came in by one of the doors, and isn't a spare there.
  entry = show.rehearsal.trace_back(window, whole.beat) else return
  trace_back_is_exact(show.rehearsal, window, entry, whole.beat)
  stays_indoors_until(show.rehearsal, entry, whole.beat)
  prove show.rehearsal.place_of(entry, entry.beat + 1) is not none
  prove show.rehearsal.passings[entry.beat].sources[entry.door] == :street
  k = whole.doors.find_where(door => door.column == entry.door) else return
  prove fewer.doors[k].column == entry.door
  prove are_taken_in(show, entry.door, whole.doors[k].lanterns, whole.beat)
}
