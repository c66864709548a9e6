// One beat, on which every office that can passes its lantern on.
import ./color { Color }
import ./forks { Steering }
import ./routes { Parity, Routes, Way }
import ./skyline { PerWindow, WindowId, column_count, grid_size }
import ./turns { Sides, Source, Traffic }

// What each window holds.
pub type Lanterns = PerWindow<Color?>

// The lantern that's ready at each column's street door.
pub type Load = List<Color> where it.size == column_count

// A lantern that waits is said to move to its own window.
pub type Move = empty_handed | to(WindowId) | out

// Which way each window's lantern is offered, where it goes, and where the next one comes from.
pub type Passing {
  pub readonly sides: Sides,
  pub readonly moves: PerWindow<Move>,
  pub readonly sources: PerWindow<Source>,
}
  // Each lantern that's sent arrives, so no two are sent to the same window.
  claim every from in 0..grid_size {
    if @moves[from] is :to(next) { @sources[next] == :window(from) }
  }
  // Each lantern that arrives was sent there, so none is copied.
  claim every next in 0..grid_size {
    if @sources[next] is :window(from) { @moves[from] == :to(next) }
  }

pub fn Passing.new(routes: Routes, traffic: Traffic) -> Passing {
  // The forks always settle, so the page can't freeze here.
  claim terminates
  claim never panics
  claim result.keeps_to(routes)
  claim every window in 0..grid_size { result.starts_held(window) == traffic.is_held[window] }
  claim result.is_prompt(routes) and result.turns_full_loops(routes, traffic)
  claim result.forks_take_turns(routes, traffic)
  claim result.forks_avoid_jams(routes, traffic)
  claim result.merges_take_turns(routes, traffic)

  var steering = Steering(routes, traffic)
  loop {
    decreases (steering.retries_left, steering.switches_left())

    givers = turns.choose_givers(routes, traffic, steering.sides)
    waits = turns.find_waiting(routes, traffic, steering.sides, givers)
    if steering.revise(routes, traffic, waits) { continue }

    sides = steering.sides
    return Passing {
      moves: List.filled_by(grid_size, from => move_of(routes, traffic, sides, from, waits[from])),
      sources: List.filled_by(grid_size, next => {
        if waits[next] { :window(next) } else { givers[next] }
      }),
      sides,
    }
  }
}

fn move_of(routes: Routes, traffic: Traffic, sides: Sides, from: WindowId, waits: Bool) -> Move {
  if not traffic.is_held[from] { return :empty_handed }
  if waits { return :to(from) }
  if routes.way(from, sides[from]) is :to(next) { :to(next) } else { :out }
}

pub fn Passing.starts_held(self, window: WindowId) -> Bool { @moves[window] != :empty_handed }
pub fn Passing.ends_held(self, window: WindowId) -> Bool { @sources[window] != :nobody }

pub fn Passing.sends(self, window: WindowId) -> Bool {
  match @moves[window] {
    :empty_handed => false
    :to(next) => next != window
    :out => true
  }
}

// Lanterns go only the drawn way that they're offered, and enter and leave only by doors.
pub spec fn Passing.keeps_to(self, routes: Routes) -> Bool {
  every window in 0..grid_size {
    way = routes.way(window, @sides[window])
    (if @moves[window] is :to(next) { next == window or way == :to(next) })
      and (if @moves[window] == :out { way == :roof_door })
      and (if @sources[window] == :street { routes.offices[window].has_street_door })
  }
}

// No lantern waits, indoors or in the street, while the place ahead of it is left empty.
pub spec fn Passing.is_prompt(self, routes: Routes) -> Bool {
  every window in 0..grid_size {
    way = routes.way(window, @sides[window])
    has_no_room = way == :nowhere or (way is :to(next) and @ends_held(next))
    (if @moves[window] == :to(window) { has_no_room })
      and (if routes.offices[window].has_street_door { @ends_held(window) })
  }
}

// Every lantern of a full loop moves on, if nobody else offers one to any of its windows.
pub spec fn Passing.turns_full_loops(self, routes: Routes, traffic: Traffic) -> Bool {
  every ring: PerWindow<Bool> {
    is_left_alone = every window in 0..grid_size {
      if ring[window] {
        traffic.is_held[window]
          and routes.way(window, @sides[window]) is :to(next)
          and ring[next]
          and every giver: Source {
            if turns.offers(routes, traffic, @sides, giver, next) { giver == :window(window) }
          }
      }
    }

    if is_left_alone {
      every window in 0..grid_size {
        if ring[window] { @sends(window) }
      }
    }
  }
}

pub spec fn Passing.is_jammed(self, way: Way) -> Bool {
  way == :nowhere or (way is :to(next) and @moves[next] == :to(next))
}

// A pair trades by the beat, and any other fork by its own lanterns.
spec fn whose_turn(routes: Routes, traffic: Traffic, fork: WindowId) -> Parity {
  if routes.is_paired(fork) { traffic.parity() } else { forks.lone_turn_of(traffic, fork) }
}

// A fork goes out of turn only if its branch has no room, or has had none on some beat since the
// fork's last lantern.
pub spec fn Passing.forks_take_turns(self, routes: Routes, traffic: Traffic) -> Bool {
  every fork in 0..grid_size {
    turn = whose_turn(routes, traffic, fork)
    last_sent = max(traffic.last_used.even[fork], traffic.last_used.odd[fork])
    if routes.offices[fork].is_fork() and @starts_held(fork) {
      @sides[fork] == turn
        or @is_jammed(routes.way(fork, turn))
        or (routes.way(fork, turn) is :to(next) and traffic.last_waited[next] > last_sent)
    }
  }
}

// If just the branch whose turn it is has no room, a fork offers its lantern to the other. It may
// first wait one beat, so that's excused if the branch has had room ever since its last lantern.
pub spec fn Passing.forks_avoid_jams(self, routes: Routes, traffic: Traffic) -> Bool {
  every fork in 0..grid_size {
    turn = whose_turn(routes, traffic, fork)
    last_sent = max(traffic.last_used.even[fork], traffic.last_used.odd[fork])
    if @starts_held(fork)
        and @is_jammed(routes.way(fork, turn))
        and not @is_jammed(routes.way(fork, turn.other())) {
      @sides[fork] != turn
        or (routes.way(fork, turn) is :to(next) and traffic.last_waited[next] <= last_sent)
    }
  }
}

// A window that has room serves one of the givers that offer it a lantern, and that's the one that
// it has gone longest without. A plain route always uses one side, and so has one place in line.
pub spec fn Passing.merges_take_turns(self, routes: Routes, traffic: Traffic) -> Bool {
  every window in 0..grid_size {
    (routes.offices[window].is_fork() or @sides[window] == :even) and every giver: Source {
      if turns.offers(routes, traffic, @sides, giver, window) and not @is_jammed(:to(window)) {
        served = @sources[window]
        turns.offers(routes, traffic, @sides, served, window)
          and traffic.last_served(@sides, served, window)
            <= traffic.last_served(@sides, giver, window)
      }
    }
  }
}

// The traffic marks just the lanterns that waited, and the ways and doors that carried one.
pub spec fn Passing.is_recorded(self, before: Traffic, after: Traffic) -> Bool {
  (was, now) = (before.last_used, after.last_used)
  every window in 0..grid_size {
    after.last_waited[window]
        == (if @moves[window] == :to(window) { after.beat } else { before.last_waited[window] })
      and now.door[window]
        == (if @sources[window] == :street { after.beat } else { was.door[window] })
      and every side: Parity {
        is_used = @sends(window) and @sides[window] == side
        now.way(window, side) == (if is_used { after.beat } else { was.way(window, side) })
      }
  }
}

pub fn Passing.traffic_after(self, before: Traffic) -> Traffic {
  claim result.beat == before.beat + 1
  claim every window in 0..grid_size { result.is_held[window] == @ends_held(window) }
  claim @is_recorded(before, result)

  beat = before.next_beat()
  var last_used = copy before.last_used
  var last_waited = copy before.last_waited
  for window in 0..grid_size {
    if @sources[window] == :street { last_used.door[window] = beat }
    if not @sends(window) {
      if @starts_held(window) { last_waited[window] = beat }
      continue
    }

    match @sides[window] {
      :even => last_used.even[window] = beat
      :odd => last_used.odd[window] = beat
    }
  }

  before.next(List.filled_by(grid_size, window => @ends_held(window)), last_waited, last_used)
}

// What the windows hold after the beat.
pub fn Passing.carry(self, lanterns: Lanterns, load: Load) -> Lanterns {
  claim @accounts_for(lanterns, result)

  List.filled_by(grid_size, window => match @sources[window] {
    :nobody => none
    :street => some(load[skyline.column_of(window)])
    :window(from) => lanterns[from]
  })
}

// Each lantern that stays indoors keeps its color, and any other lantern came in from the street.
pub spec fn Passing.accounts_for(self, before: Lanterns, after: Lanterns) -> Bool {
  every window in 0..grid_size {
    (if @moves[window] is :to(next) { after[next] == before[window] })
      and (if after[window] is not none { @ends_held(window) })
  }
}

pub proof fn no_window_gets_two_lanterns(
  passing: Passing,
  a: WindowId,
  b: WindowId,
  next: WindowId,
) {
  claim if passing.moves[a] == :to(next) and passing.moves[b] == :to(next) { a == b }
  claim if passing.moves[a] == :to(next) { passing.sources[next] != :street }
}

// A lone fork's turn passes to its other way when it sends a lantern, and stays there until the
// next.
pub proof fn turn_follows_last_lantern(passing: Passing, before: Traffic, fork: WindowId) {
  spec has_sent = before.last_used.even[fork] != before.last_used.odd[fork]
  claim if passing.traffic_after(before) returns after {
    turn = forks.lone_turn_of(after, fork)
    if passing.sends(fork) {
      turn != passing.sides[fork]
    } else if has_sent {
      turn == forks.lone_turn_of(before, fork)
    }
  }
}

// A giver that a merge serves goes behind each one that it passed over.
pub proof fn served_giver_goes_last(
  passing: Passing,
  before: Traffic,
  window: WindowId,
  passed: Source,
) {
  spec served = passing.sources[window]

  require served != :nobody and served != :window(window) and passed != served
  require if passed is :window(from) { not passing.sends(from) }

  claim if passing.traffic_after(before) returns after {
    after.last_served(passing.sides, passed, window)
      < after.last_served(passing.sides, served, window)
  }
}
