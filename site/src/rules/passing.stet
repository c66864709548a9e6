// One beat, on which every office that can passes its lantern on.
import ./color { Color }
import ./forks { Steering }
import ./routes { Routes }
import ./skyline { PerWindow, WindowId, column_count, grid_size }
import ./turns { Sides, Source, Traffic }

// What each window holds.
pub type Lanterns = PerWindow<Color?>

// The lantern that's ready at each column's street door.
pub type Load = List<Color> where it.size == column_count

// A lantern that waits is said to move to its own window.
pub type Move = empty_handed | to(WindowId) | out

// Which way each window's lantern is offered, where it goes, and where the next one comes from.
pub type Passing {
  pub readonly sides: Sides,
  pub readonly moves: PerWindow<Move>,
  pub readonly sources: PerWindow<Source>,
}
  // Each lantern that's sent arrives, so no two are sent to the same window.
  claim every from in 0..grid_size {
    if @moves[from] is :to(next) { @sources[next] == :window(from) }
  }
  // Each lantern that arrives was sent there, so none is copied.
  claim every next in 0..grid_size {
    if @sources[next] is :window(from) { @moves[from] == :to(next) }
  }

pub fn Passing.new(routes: Routes, traffic: Traffic) -> Passing {
  claim result.keeps_to(routes)
  claim every window in 0..grid_size { result.starts_held(window) == traffic.is_held[window] }
  claim result.is_prompt(routes)

  var steering = Steering(routes, traffic)
  loop {
    givers = turns.choose_givers(routes, traffic, steering.sides)
    waits = turns.find_waiting(routes, traffic, steering.sides, givers)
    if steering.revise(routes, traffic, waits) { continue }

    sides = steering.sides
    return Passing {
      moves: List.filled_by(grid_size, from => move_of(routes, traffic, sides, from, waits[from])),
      sources: List.filled_by(grid_size, next => {
        if waits[next] { :window(next) } else { givers[next] }
      }),
      sides,
    }
  }
}

fn move_of(routes: Routes, traffic: Traffic, sides: Sides, from: WindowId, waits: Bool) -> Move {
  if not traffic.is_held[from] { return :empty_handed }
  if waits { return :to(from) }
  if routes.way(from, sides[from]) is :to(next) { :to(next) } else { :out }
}

pub fn Passing.starts_held(self, window: WindowId) -> Bool { @moves[window] != :empty_handed }
pub fn Passing.ends_held(self, window: WindowId) -> Bool { @sources[window] != :nobody }

pub fn Passing.sends(self, window: WindowId) -> Bool {
  match @moves[window] {
    :empty_handed => false
    :to(next) => next != window
    :out => true
  }
}

// Lanterns go only the drawn way that they're offered, and enter and leave only by doors.
pub spec fn Passing.keeps_to(self, routes: Routes) -> Bool {
  every window in 0..grid_size {
    way = routes.way(window, @sides[window])
    (if @moves[window] is :to(next) { next == window or way == :to(next) })
      and (if @moves[window] == :out { way == :roof_door })
      and (if @sources[window] == :street { routes.offices[window].has_street_door })
  }
}

// No lantern waits, indoors or in the street, while the place ahead of it is left empty.
spec fn Passing.is_prompt(self, routes: Routes) -> Bool {
  every window in 0..grid_size {
    way = routes.way(window, @sides[window])
    has_no_room = way == :nowhere or (way is :to(next) and @ends_held(next))
    (if @moves[window] == :to(window) { has_no_room })
      and (if routes.offices[window].has_street_door { @ends_held(window) })
  }
}

pub fn Passing.traffic_after(self, before: Traffic) -> Traffic {
  claim result.beat == before.beat + 1
  claim every window in 0..grid_size { result.is_held[window] == @ends_held(window) }

  beat = before.beat + 1
  var last_used = copy before.last_used
  for window in 0..grid_size {
    if @sources[window] == :street { last_used.door[window] = beat }
    if not @sends(window) { continue }
    match @sides[window] {
      :even => last_used.even[window] = beat
      :odd => last_used.odd[window] = beat
    }
  }

  Traffic { beat, is_held: List.filled_by(grid_size, window => @ends_held(window)), last_used }
}

// What the windows hold after the beat.
pub fn Passing.carry(self, lanterns: Lanterns, load: Load) -> Lanterns {
  claim @accounts_for(lanterns, result)

  List.filled_by(grid_size, window => match @sources[window] {
    :nobody => none
    :street => some(load[skyline.column_of(window)])
    :window(from) => lanterns[from]
  })
}

// Each lantern that stays indoors keeps its color, and any other lantern came in from the street.
pub spec fn Passing.accounts_for(self, before: Lanterns, after: Lanterns) -> Bool {
  every window in 0..grid_size {
    (if @moves[window] is :to(next) { after[next] == before[window] })
      and (if after[window] is not none { @ends_held(window) })
  }
}

pub proof fn no_window_gets_two_lanterns(
  passing: Passing,
  a: WindowId,
  b: WindowId,
  next: WindowId,
) {
  claim if passing.moves[a] == :to(next) and passing.moves[b] == :to(next) { a == b }
  claim if passing.moves[a] == :to(next) { passing.sources[next] != :street }
}
