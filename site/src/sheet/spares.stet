// Finds the early spares that a sheet can do without. A spare may take a turn at a merge or a fork
// that the picture depends on, so none is left out until the sheet has been played without it.
import ../rules/skyline { PerWindow, grid_size }
import ./early_spares { early_spares_of, lacks_only_early_spares, without_early_spares }
import ./sheet { Sheet }
import ./staging { Staging }

// The page stands still during a search, so it begins no more trials after playing this many beats.
const most_beats = 20_000

// Some of a sheet's doors, by their places in its list.
type Doors = List<Size>

// `cuts` is the best found so far: for each door, the last beat whose early spare can be left out.
type Search { whole: Sheet, cuts: List<Int>, beats_left: Int }

pub fn leave_out(whole: Sheet, beats: Int = most_beats) -> Sheet {
  claim terminates
  claim lacks_only_early_spares(result, whole)

  // This holds because of the check at the end. That the check passes is only tested.
  claim any played: Staging { played.shows_to_be_true(result) }

  var search = Search { whole, cuts: List.filled(whole.doors.size, 0), beats_left: beats }
  groups = groups_of(whole)

  // The large savings are quick to find, so they come first.
  search.drop_all(untroubled_doors(whole, groups))
  for group in groups { search.drop_all(group) }
  for group in groups { search.pare(group) }

  // The search reuses beats from one trial to the next, so its answer is played from the start.
  shorter = without_early_spares(whole, search.cuts)
  var staging = Staging()
  if not staging.bears_out(shorter) { panic("the sheet with fewer spares doesn't come true") }
  shorter
}

// The doors of the groups that need no early spares. One trial tells for them all.
fn untroubled_doors(whole: Sheet, groups: [Doors]) -> Doors {
  is_right = staging.verdicts(without_early_spares(whole, whole.doors.map(_ => whole.beat)))
  groups.filter(group => group.all(door => is_right[door])).flat_map(group => group)
}

// Leaves out every early spare of these doors, or failing that, tries each half of them.
fn Search.drop_all(edit self, doors: [Size]) {
  var staging = Staging()
  last = @spare_beats(doors).max() else return
  if @try_cut(edit staging, doors, last) or doors.size < 2 { return }
  @drop_all(doors[..doors.size / 2])
  @drop_all(doors[doors.size / 2..])
}

// Goes round until no door of the group can open any later, alone or with all the others.
fn Search.pare(edit self, group: Doors) {
  var parts: List<Doors> = group.map(door => [door])
  if group.size > 1 { parts.push(group) }
  var settled = 0, turn = 0
  while settled < parts.size and @beats_left > 0 {
    decreases (max(@beats_left, 0), parts.size - settled)

    settled = if @drop_most(parts[turn]) { 1 } else { settled + 1 }
    turn = (turn + 1) % parts.size
  }
}

// Leaves out every early spare of these doors, and puts them back from the latest until the sheet
// comes true. Returns whether any stayed out.
fn Search.drop_most(edit self, doors: Doors) -> Bool {
  var beats = @spare_beats(doors), staging = Staging()
  while @beats_left > 0 and beats.max() is some(last) {
    if @try_cut(edit staging, doors, last) { return true }

    // A spare is no help if it goes in after the beat that went wrong.
    put_back = beats.filter(beat => beat <= staging.length()).max() else break
    beats.retain(beat => beat < put_back)
    staging.rewind(put_back - 1)
  }

  false
}

// Leaves out these doors' early spares up to the beat `last`, if the sheet then comes true.
fn Search.try_cut(edit self, edit staging: Staging, doors: [Size], last: Int) -> Bool {
  if @beats_left <= 0 { return false }
  var cuts = copy @cuts
  for door in doors { cuts[door] = max(cuts[door], last) }

  start = staging.length()
  comes_true = staging.bears_out(without_early_spares(@whole, cuts))

  // Making the trial's sheet counts as a beat too.
  @beats_left -= staging.length() - start + 1
  if comes_true { @cuts = cuts }
  comes_true
}

// The beats of these doors' early spares that are still listed.
fn Search.spare_beats(self, doors: [Size]) -> List<Int> {
  doors.flat_map(door => {
    early_spares_of(@whole.doors[door]).map(spare => spare.beat).filter(beat => beat > @cuts[door])
  })
}

// The doors, in groups whose routes meet.
fn groups_of(sheet: Sheet) -> List<Doors> {
  var labels: PerWindow<Int> = List.filled_by(grid_size, window => window)
  for from in skyline.windows {
    for way in sheet.routes.offices[from].ways() {
      :to(next) = way else continue
      (joined, kept) = (labels[next], labels[from])
      for edit label in labels {
        if label == joined { label = kept }
      }
    }
  }

  var groups = Map<Int, Doors>()
  for k, door in sheet.doors { groups.get_or_insert(labels[door.column], []).push(k) }
  groups.values()
}
