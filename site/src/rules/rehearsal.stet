// A run through the coming beats without colors, in which any window can be traced back in time.
import ./passing { Passing }
import ./routes { Routes }
import ./skyline { PerWindow, WindowId, grid_size }
import ./turns { Traffic }

// A rehearsal ends once this many beats have brought new lanterns to no more windows.
const patience = 16
const most_beats = 600

// A lantern's way in: the window behind its street door, and the beat, counted from 0.
pub data Entry { door: WindowId, beat: Size }

// `traffic` is how things stand before each passing, and after the last.
pub type Rehearsal {
  pub readonly routes: Routes,
  pub readonly passings: List<Passing>,
  pub readonly traffic: List<Traffic>,
}
  claim @traffic.size == @passings.size + 1
  claim every beat in 0..@passings.size {
    @passings[beat].keeps_to(@routes) and @traffic[beat + 1].beat == @traffic[0].beat + beat + 1
  }
  claim every beat in 0..@passings.size {
    every window in 0..grid_size {
      @passings[beat].starts_held(window) == @traffic[beat].is_held[window]
        and @passings[beat].ends_held(window) == @traffic[beat + 1].is_held[window]
    }
  }
  claim every beat in 0..@passings.size {
    @passings[beat].is_prompt(@routes)
      and @passings[beat].turns_full_loops(@routes, @traffic[beat])
      and @passings[beat].forks_take_turns(@routes, @traffic[beat])
      and @passings[beat].forks_avoid_jams(@routes, @traffic[beat])
      and @passings[beat].merges_take_turns(@routes, @traffic[beat])
      and @passings[beat].is_recorded(@traffic[beat], @traffic[beat + 1])
  }

// How many windows hold a lantern that came in during the rehearsal, after this many beats.
pub spec fn Rehearsal.reached(self, beats: Int) -> Int {
  require 0 <= beats <= @length()

  range_list(0, grid_size).count(window => @trace_back(window, beats) is not none)
}

// New lanterns gain ground when they're in more windows than ever before. The start counts too.
spec fn Rehearsal.gains_ground(self, beat: Int) -> Bool {
  require 0 <= beat <= @length()

  every earlier in 0..beat { @reached(earlier) < @reached(beat) }
}

// The announced beat is the first that's 16 after new lanterns last gained ground, or else the
// 600th. The numbers are README.md's, and are written out so that a slip in a constant is caught.
pub spec fn Rehearsal.ends_on_time(self) -> Bool {
  claim if result { 16 <= @length() <= 600 } by {
    prove if @length() > 600 { @is_time(600) }
  }

  (every beat in 0..@length() { not @is_time(beat) }) and @is_time(@length())
}

spec fn Rehearsal.is_time(self, beat: Int) -> Bool {
  require 0 <= beat <= @length()

  beat == 600 or (beat >= 16 and every recent in beat - 15..=beat { not @gains_ground(recent) })
}

pub fn Rehearsal.new(routes: Routes, start: Traffic) -> Rehearsal {
  claim identical(result.routes, routes) and identical(result.traffic[0], start)
  claim result.ends_on_time()

  var rehearsal = Rehearsal { routes, passings: [], traffic: [start] }
  var is_new: PerWindow<Bool> = List.filled(grid_size, false)
  var most_reached = 0, length = patience
  spec var last_gain = 0
  while rehearsal.length() < length {
    invariant identical(rehearsal.routes, routes) and identical(rehearsal.traffic[0], start)
    invariant every w in 0..grid_size {
      is_new[w] == (rehearsal.trace_back(w, rehearsal.length()) is not none)
    }

    invariant 0 <= last_gain <= rehearsal.length() <= length
    invariant length == min(last_gain + patience, most_beats)
    invariant rehearsal.gains_ground(last_gain) and rehearsal.reached(last_gain) == most_reached
    invariant every beat in 0..=rehearsal.length() { rehearsal.reached(beat) <= most_reached }
    invariant every beat in 0..rehearsal.length() { not rehearsal.is_time(beat) }

    rehearsal.add_beat()
    is_new = spread(is_new, rehearsal.passings[rehearsal.length() - 1])
    reached = is_new.count(it => it)
    prove reached == rehearsal.reached(rehearsal.length())
    if reached > most_reached {
      spec last_gain = rehearsal.length()
      most_reached = reached
      length = min(rehearsal.length() + patience, most_beats)
    }
  }

  rehearsal
}

pub fn Rehearsal.length(self) -> Size { @passings.size }

fn Rehearsal.add_beat(edit self) {
  claim @length() == old @length() + 1 and identical(@routes, old @routes)
  claim identical(@traffic[0], old @traffic[0])
  claim every beats in 0..@length() {
    every window in 0..grid_size {
      @trace_back(window, beats) == (old self).trace_back(window, beats)
    }
  }

  claim every beats in 0..@length() { @reached(beats) == (old self).reached(beats) }

  before = @traffic[@length()]
  next = Passing(@routes, before)
  @traffic.push(next.traffic_after(before))
  @passings.push(next)
}

// Which windows hold a lantern that came in during the rehearsal, one beat later.
fn spread(is_new: PerWindow<Bool>, beat: Passing) -> PerWindow<Bool> {
  beat.sources.map(source => if source is :window(from) { is_new[from] } else { source == :street })
}

// Where the lantern that's in a window after this many beats came in. It's none if the window is
// empty by then, or holds a lantern that was indoors from the start.
pub fn Rehearsal.trace_back(self, window: WindowId, beats: Size) -> Entry? {
  require beats <= @length()
  claim if result is some(entry) { entry.beat < beats and skyline.floor_of(entry.door) == 0 }

  if beats == 0 { return none }
  match @passings[beats - 1].sources[window] {
    :nobody => none
    :street => Entry { door: window, beat: beats - 1 }
    :window(from) => @trace_back(from, beats - 1)
  }
}

// Follows one lantern forward from its door, by the moves that the beats make. It's none before the
// lantern comes in, after it leaves, and if no lantern came in then. The entry's beat counts from
// 0, unlike those that a sheet lists and `Staging` takes.
pub spec fn Rehearsal.place_of(self, entry: Entry, beats: Size) -> WindowId? {
  require beats <= @length()

  if beats <= entry.beat { return none }
  last = @passings[beats - 1]
  if beats == entry.beat + 1 {
    return if last.sources[entry.door] == :street { entry.door } else { none }
  }

  if last.moves[try @place_of(entry, beats - 1)] is :to(next) { next } else { none }
}

// Where a lantern that came in is when the rehearsal ends. It's none if it has left by then. The
// entry's beat counts from 0 here too.
pub fn Rehearsal.last_place_of(self, entry: Entry) -> WindowId? {
  require entry.beat < @length(), @passings[entry.beat].sources[entry.door] == :street
  claim result == @place_of(entry, @length())

  var window = entry.door
  for beat in entry.beat + 1..@length() {
    invariant @place_of(entry, beat) == window

    :to(next) = @passings[beat].moves[window] else return none
    window = next
  }

  window
}

// A trace finds the very lantern that gets to a window, and misses none that does.
pub proof fn trace_back_is_exact(
  rehearsal: Rehearsal,
  window: WindowId,
  entry: Entry,
  beats: Size,
) {
  require beats <= rehearsal.length()
  claim (rehearsal.trace_back(window, beats) == entry)
    == (rehearsal.place_of(entry, beats) == window)

  if beats == 0 { return }
  if rehearsal.passings[beats - 1].sources[window] is :window(from) {
    trace_back_is_exact(rehearsal, from, entry, beats - 1)
  }
}

pub proof fn stays_indoors_until(rehearsal: Rehearsal, entry: Entry, beats: Size) {
  require beats <= rehearsal.length(), rehearsal.place_of(entry, beats) is not none
  claim every earlier in entry.beat + 1..=beats { rehearsal.place_of(entry, earlier) is not none }

  if beats > entry.beat + 1 { stays_indoors_until(rehearsal, entry, beats - 1) }
}

pub proof fn all_are_new_in_an_empty_city(rehearsal: Rehearsal, window: WindowId, beats: Size) {
  require beats <= rehearsal.length()
  require every w in 0..grid_size { not rehearsal.traffic[0].is_held[w] }
  claim (rehearsal.trace_back(window, beats) is not none)
    == rehearsal.traffic[beats].is_held[window]

  if beats > 0 and rehearsal.passings[beats - 1].sources[window] is :window(from) {
    all_are_new_in_an_empty_city(rehearsal, from, beats - 1)
  }
}

// Two windows never need the same lantern, so any picture can be loaded.
pub proof fn traces_never_meet(rehearsal: Rehearsal, a: WindowId, b: WindowId, beats: Size) {
  require beats <= rehearsal.length()
  claim if rehearsal.trace_back(a, beats) is some(entry)
      and rehearsal.trace_back(b, beats) == entry {
    a == b
  }

  if beats == 0 { return }
  sources = rehearsal.passings[beats - 1].sources
  if sources[a] is :window(before_a) and sources[b] is :window(before_b) {
    traces_never_meet(rehearsal, before_a, before_b, beats - 1)
  }
}
