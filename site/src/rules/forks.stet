// Which way each fork offers its lantern. Whether a branch has room depends on what the forks
// further along do on the same beat, so a beat is tried until no fork changes its mind.
import ./routes { Parity, Routes, Way }
import ./skyline { PerWindow, WindowId, grid_size }
import ./turns { Sides, Traffic }

// Forks can undo each other's choices without end. After this many retries, it counts as gridlock.
const most_retries = 8

// A detour is taken back if the branch turns out to have room, but a way out of gridlock isn't.
type Choice = in_turn | detour | back_in_turn | out_of_gridlock

// `choices` has the forks that hold a lantern.
pub type Steering {
  pub readonly sides: Sides,
  pub readonly retries_left: Size = most_retries,
  choices: Map<WindowId, Choice>,
}

// Why the forks always settle: each switch takes a fork further down the list of choices, except
// in a retry, and those run out.
pub spec fn Steering.switches_left(self) -> Int { @choices.values().sum(switches_after) }

spec fn switches_after(choice: Choice) -> Int {
  match choice {
    :in_turn => 3
    :detour => 2
    :back_in_turn => 1
    :out_of_gridlock => 0
  }
}

pub spec fn Steering.is_sound(self, routes: Routes, traffic: Traffic) -> Bool {
  every fork in 0..grid_size {
    is_set(routes, traffic, fork, @sides[fork], @choices.get(fork))
  }
}

// Whether a fork offers its lantern on the side that its choice calls for.
spec fn is_set(
  routes: Routes,
  traffic: Traffic,
  fork: WindowId,
  side: Parity,
  choice: Choice?,
) -> Bool {
  if not routes.offices[fork].is_fork() { return side == :even and choice is none }
  match choice {
    none => not traffic.is_held[fork]
    some(chosen) => match chosen {
      :in_turn => side == turn_of(routes, traffic, fork)
      :detour => side != turn_of(routes, traffic, fork)
      :back_in_turn => side == turn_of(routes, traffic, fork) and routes.way(fork, side) != :nowhere
      :out_of_gridlock =>
        side != turn_of(routes, traffic, fork) and was_held_up(routes, traffic, fork)
    }
  }
}

// A fork is on a detour if its branch is jammed, and not otherwise. That leaves out the forks that
// have been back and forth.
spec fn Steering.detours_just_at_jams(
  self,
  routes: Routes,
  traffic: Traffic,
  waits: PerWindow<Bool>,
) -> Bool {
  every fork, choice in @choices { suits(routes, traffic, waits, fork, choice) }
}

spec fn suits(
  routes: Routes,
  traffic: Traffic,
  waits: PerWindow<Bool>,
  fork: WindowId,
  choice: Choice?,
) -> Bool {
  is_jammed = not has_room(routes.way(fork, turn_of(routes, traffic, fork)), waits)
  (if choice == :detour { is_jammed }) and (if choice == :in_turn { not is_jammed })
}

// A fork that went back to its branch only waits there needlessly on the first beat of a jam.
spec fn Steering.is_patient_only_once(
  self,
  routes: Routes,
  traffic: Traffic,
  waits: PerWindow<Bool>,
  fork: WindowId,
) -> Bool {
  if waits[fork] and @waits_needlessly(routes, waits, fork) {
    not was_held_up(routes, traffic, fork)
  }
}

pub fn Steering.new(routes: Routes, traffic: Traffic) -> Steering {
  claim result.is_sound(routes, traffic)

  var sides: Sides = List.filled(grid_size, Parity.even), choices = Map<WindowId, Choice>()
  for window in 0..grid_size {
    invariant every w in 0..window { is_set(routes, traffic, w, sides[w], choices.get(w)) }
    invariant every w, _ in choices { w < window }

    if routes.offices[window].is_fork() and traffic.is_held[window] {
      sides[window] = turn_of(routes, traffic, window)
      choices[window] = :in_turn
    }
  }

  Steering { sides, choices }
}

fn turn_of(routes: Routes, traffic: Traffic, fork: WindowId) -> Parity {
  if routes.is_paired(fork) { traffic.parity() } else { lone_turn_of(traffic, fork) }
}

// It's the turn of the way that the fork didn't use last. Its first lantern goes by the beat.
pub fn lone_turn_of(traffic: Traffic, fork: WindowId) -> Parity {
  (even, odd) = (traffic.last_used.even[fork], traffic.last_used.odd[fork])
  if even == odd { traffic.parity() } else if even < odd { :even } else { :odd }
}

// A merge has room even if it's someone else's turn there, so a fork waits for its own.
fn has_room(way: Way, waits: PerWindow<Bool>) -> Bool {
  match way {
    :nowhere => false
    :to(next) => not waits[next]
    :roof_door => true
  }
}

// Whether the branch whose turn it is has been without room since the fork last sent a lantern.
fn was_held_up(routes: Routes, traffic: Traffic, fork: WindowId) -> Bool {
  last_sent = max(traffic.last_used.even[fork], traffic.last_used.odd[fork])
  routes.way(fork, turn_of(routes, traffic, fork)) is :to(next)
    and traffic.last_waited[next] > last_sent
}

// Takes the lanterns that would wait with the forks as they are. Returns whether any fork switched.
pub fn Steering.revise(
  edit self,
  routes: Routes,
  traffic: Traffic,
  waits: PerWindow<Bool>,
) -> Bool {
  proved require @is_sound(routes, traffic)
  claim @is_sound(routes, traffic)
  claim if not result {
    @sides == old @sides
      and @detours_just_at_jams(routes, traffic, waits)
      and every fork, _ in @choices { @is_patient_only_once(routes, traffic, waits, fork) }
  }

  claim if result {
    @retries_left < old @retries_left
      or (@retries_left == old @retries_left and @switches_left() < old @switches_left())
  }

  @avoid_jams(routes, traffic, waits) or @retry_detours(routes, traffic, waits)
}

fn Steering.switch(edit self, fork: WindowId, choice: Choice) {
  @sides[fork] = @sides[fork].other()
  @choices[fork] = choice
}

// A fork goes back if its branch was only held up by another fork, which has found a way round.
fn Steering.avoid_jams(
  edit self,
  routes: Routes,
  traffic: Traffic,
  waits: PerWindow<Bool>,
) -> Bool {
  proved require @is_sound(routes, traffic)
  claim @is_sound(routes, traffic)
  claim if not result {
    identical(self, old self) and @detours_just_at_jams(routes, traffic, waits)
  }

  claim @retries_left == old @retries_left
  claim if result { @switches_left() < old @switches_left() }

  var has_switched = false
  forks = @choices.keys()
  for done, fork in forks {
    invariant @is_sound(routes, traffic)
    invariant if has_switched { @switches_left() < old @switches_left() }
    invariant if not has_switched {
      identical(self, old self)
        and every w in forks[..done] { suits(routes, traffic, waits, w, @choices.get(w)) }
    }

    (way, other) = (routes.way(fork, @sides[fork]), routes.way(fork, @sides[fork].other()))
    match @choices.get(fork) {
      some(:in_turn) if not has_room(way, waits) => @switch(fork, :detour)
      some(:detour) if has_room(other, waits) => @switch(fork, :back_in_turn)
      else => continue
    }

    has_switched = true
  }

  has_switched
}

// Tries the other way again for forks that went back, only to be jammed. Of those in one line, it
// tries just the foremost, since that may free the rest.
fn Steering.retry_detours(
  edit self,
  routes: Routes,
  traffic: Traffic,
  waits: PerWindow<Bool>,
) -> Bool {
  proved require @is_sound(routes, traffic)
  claim @is_sound(routes, traffic)
  claim if not result { @sides == old @sides and identical(@choices, old @choices) }
  claim if not result {
    every fork, _ in @choices { @is_patient_only_once(routes, traffic, waits, fork) }
  }

  claim @retries_left == max(old @retries_left - 1, 0)
  claim if result and old @retries_left == 0 { @switches_left() < old @switches_left() }

  var has_switched = false
  forks = @choices.keys()
  for done, fork in forks {
    invariant if not has_switched {
      identical(self, old self)
        and every w in forks[..done] { @is_patient_only_once(routes, traffic, waits, w) }
    }

    if not @waits_needlessly(routes, waits, fork) { continue }
    (line, is_loop) = line_ahead(routes, @sides, waits, fork)

    // The branch may have room only while this fork stays out of it, as in a full loop. Then the
    // fork keeps its turn for a beat, and goes the other way on the next.
    is_gridlock = is_loop or @retries_left == 0
    foremost = line.last_where(window => {
      @waits_needlessly(routes, waits, window)
        and (not is_gridlock or was_held_up(routes, traffic, window))
    }) else continue

    @switch(foremost, if is_gridlock { :out_of_gridlock } else { :detour })
    has_switched = true
  }

  @retries_left = max(@retries_left - 1, 0)
  has_switched
}

fn Steering.waits_needlessly(
  self,
  routes: Routes,
  waits: PerWindow<Bool>,
  window: WindowId,
) -> Bool {
  @choices.get(window) == :back_in_turn
    and not has_room(routes.way(window, @sides[window]), waits)
    and has_room(routes.way(window, @sides[window].other()), waits)
}

// The lanterns that wait, from this one onward, and whether they run into a loop.
fn line_ahead(
  routes: Routes,
  sides: Sides,
  waits: PerWindow<Bool>,
  from: WindowId,
) -> (List<WindowId>, Bool) {
  claim if waits[from] { result.0.has(from) }

  var line = List<WindowId>(), window = from

  // Searching the line would be slow, since one beat may follow a line from each of its forks.
  var is_in_line: PerWindow<Bool> = List.filled(grid_size, false)
  while waits[window] and not is_in_line[window] {
    invariant every w in 0..grid_size { is_in_line[w] == line.has(w) }
    decreases is_in_line.count(it => not it)

    line.push(window)
    is_in_line[window] = true
    :to(next) = routes.way(window, sides[window]) else return (line, false)
    window = next
  }

  (line, waits[window])
}
