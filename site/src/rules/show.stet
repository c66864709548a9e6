// A show runs from the announcement of a picture to the beat on which it appears. Other modules
// can't write its fields, so its claims hold whatever they do.
import random
import ./color { Color }
import ./loading { Picture }
import ./passing { Lanterns, Load, Move }
import ./rehearsal { Entry, Rehearsal, all_are_new_in_an_empty_city, trace_back_is_exact }
import ./routes { Routes }
import ./skyline { Column, PerWindow, WindowId, column_count, grid_size }
import ./turns { Traffic }

// `first_beat` counts the beats of all earlier shows, and `played` those of this one so far.
pub type Show {
  pub readonly picture: Picture,
  pub readonly rehearsal: Rehearsal,
  pub readonly loads: List<Load>,
  pub readonly is_reachable: PerWindow<Bool>,
  pub readonly lanterns: Lanterns,
  pub readonly first_beat: Int,
  pub readonly played: Size = 0,
}
  claim @played <= @rehearsal.length() and @loads.size == @rehearsal.length()
  claim @rehearsal.ends_on_time()
  claim @first_beat == @rehearsal.traffic[0].beat
  // The windows that hold a lantern are just those that held one in the rehearsal.
  claim every window in 0..grid_size {
    (@lanterns[window] is not none) == @rehearsal.traffic[@played].is_held[window]
  }
  // Each lantern that has come in still has the color that it had at the door.
  claim every window in 0..grid_size {
    if @rehearsal.trace_back(window, @played) is some(entry) {
      @lanterns[window] == loading.loaded_at(@loads, entry)
    }
  }
  // A window is reachable if it traces back to a door, and its color is loaded there.
  claim every window in 0..grid_size {
    @is_reachable[window] == (@rehearsal.trace_back(window, @rehearsal.length()) is not none)
      and loading.delivers(@loads, @rehearsal, window, @picture[window])
  }

// The festival's promise.
pub proof fn picture_is_perfect_on_the_announced_beat(show: Show) {
  claim if show.beat() == show.announced_beat() {
    every window in 0..grid_size {
      if show.is_reachable[window] { show.lanterns[window] == show.picture[window] }
    }
  }
}

// No window is outlined for repair if a new lantern gets there, and none is promised a color if
// not.
pub proof fn reachable_means_that_a_new_lantern_arrives(show: Show, window: WindowId) {
  spec beats = show.rehearsal.length()
  claim show.is_reachable[window]
    == any entry: Entry { show.rehearsal.place_of(entry, beats) == window }

  prove every entry: Entry {
    (show.rehearsal.trace_back(window, beats) == entry)
      == (show.rehearsal.place_of(entry, beats) == window)
  } by {
    trace_back_is_exact(show.rehearsal, window, entry, beats)
  }
}

// There's always time to see a picture coming, and nobody waits for one forever.
pub proof fn announced_beat_is_neither_too_soon_nor_too_late(show: Show) {
  claim 16 <= show.announced_beat() - show.first_beat <= 600
}

// The first show, in a city with no lanterns.
pub fn Show.new(routes: Routes, picture: Picture) -> Show {
  claim terminates
  claim never panics except [turns.run_out_of_beats, "deep recursion"]
  claim result.lanterns.all(lantern => lantern is none) and result.beat() == 0
  claim result.picture == picture and identical(result.rehearsal.routes, routes)

  // Outlining every window would keep the promise too, but here only the empty ones are outlined.
  claim every window in 0..grid_size {
    result.is_reachable[window]
      == result.rehearsal.traffic[result.rehearsal.length()].is_held[window]
  }

  claim every window in 0..grid_size {
    if routes.offices[window].has_street_door { result.is_reachable[window] }
  }

  rehearsal = Rehearsal(routes, Traffic.empty())
  prove every window in 0..grid_size {
    (rehearsal.trace_back(window, rehearsal.length()) is not none)
      == rehearsal.traffic[rehearsal.length()].is_held[window]
  } by {
    all_are_new_in_an_empty_city(rehearsal, window, rehearsal.length())
  }

  plan(rehearsal, picture, List.filled(grid_size, none), 0)
}

// Starts the next show, at any beat of this one. The lanterns that are indoors stay as they are.
pub fn Show.announce(edit self, routes: Routes, picture: Picture) {
  claim terminates
  claim never panics except [turns.run_out_of_beats, "deep recursion"]
  claim @lanterns == old @lanterns and @beat() == old @beat()
  claim @picture == picture and identical(@rehearsal.routes, routes)

  // Forks and merges keep their turns.
  claim identical(@rehearsal.traffic[@played], old @rehearsal.traffic[@played])

  self = plan(Rehearsal(routes, @rehearsal.traffic[@played]), picture, @lanterns, @beat())
}

fn plan(
  take rehearsal: Rehearsal,
  picture: Picture,
  take lanterns: Lanterns,
  first_beat: Int,
) -> Show {
  proved require rehearsal.ends_on_time() and first_beat == rehearsal.traffic[0].beat
  proved require every window in 0..grid_size {
    (lanterns[window] is not none) == rehearsal.traffic[0].is_held[window]
  }

  length = rehearsal.length()
  var loads = List.filled_by(length, beat => confetti(first_beat + beat))
  loading.load_picture(edit loads, rehearsal, picture)
  is_reachable =
    List.filled_by(grid_size, window => rehearsal.trace_back(window, length) is not none)
  Show { picture, rehearsal, loads, is_reachable, lanterns, first_beat }
}

// Lanterns that will have left before the picture forms can be of any color.
pub fn confetti(beat: Int) -> Load {
  var rng = random.new(beat)
  List.filled_by(column_count, _ => Color.all[rng.below(Color.all.size)])
}

pub fn Show.beat(self) -> Int { @first_beat + @played }
pub fn Show.announced_beat(self) -> Int { @first_beat + @rehearsal.length() }
pub fn Show.beats_left(self) -> Int { @rehearsal.length() - @played }
pub fn Show.out_of_reach(self) -> Int { skyline.windows.size - @is_reachable.count(it => it) }

// These three look one beat ahead, and so give none once the picture has formed.
pub fn Show.next_move(self, window: WindowId) -> Move? {
  (try @rehearsal.passings.get(@played)).moves[window]
}

pub fn Show.entering(self, window: WindowId) -> Color? {
  next = try @rehearsal.passings.get(@played)
  if next.sources[window] == :street { @loads[@played][skyline.column_of(window)] } else { none }
}

pub fn Show.next_lantern(self, window: WindowId) -> Color? {
  next = try @rehearsal.passings.get(@played)
  if next.sources[window] is :window(from) { @lanterns[from] } else { @entering(window) }
}

// The next few lanterns that this show takes in at a street door, in order.
pub fn Show.line_at(self, door: Column, most: Size) -> List<Color> {
  var line = List<Color>()
  for beat in @played..@rehearsal.length() {
    if line.size == most { break }
    if @rehearsal.passings[beat].sources[door] == :street { line.push(@loads[beat][door]) }
  }

  line
}

pub fn Show.play_beat(edit self) {
  require @beats_left() > 0
  spec beat = old @rehearsal.passings[@played]
  claim beat.keeps_to(@rehearsal.routes) and beat.is_prompt(@rehearsal.routes)
  claim beat.accounts_for(old @lanterns, @lanterns)

  // What the beat says of held windows is true of the real lanterns.
  claim every window in 0..grid_size {
    beat.starts_held(window) == (old @lanterns[window] is not none)
      and beat.ends_held(window) == (@lanterns[window] is not none)
  }

  // The lanterns arrive as they were drawn on their way.
  claim every window in 0..grid_size { @lanterns[window] == old @next_lantern(window) }

  claim never panics
  claim identical(self, Show { ..old self, lanterns: @lanterns, played: old @played + 1 })

  @lanterns = @rehearsal.passings[@played].carry(@lanterns, @loads[@played])
  @played += 1
}
