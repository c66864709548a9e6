// Who may hand a lantern on at a beat, and who has to wait. None of this looks at a lantern's
// color, which is why a show can be rehearsed before its colors are chosen.
import ./routes { Parity, Routes }
import ./skyline { PerWindow, WindowId, grid_size }

pub type Source = nobody | street | window(WindowId)

// All that decides how lanterns move, apart from the routes. `last_givers` says where each window
// got its latest lantern.
pub data Traffic { parity: Parity, is_held: PerWindow<Bool>, last_givers: PerWindow<Source> }

pub fn Traffic.empty() -> Traffic {
  Traffic {
    parity: :even,
    is_held: List.filled(grid_size, false),
    last_givers: List.filled(grid_size, Source.nobody),
  }
}

// Whether this giver has a lantern for the window. There's always a line at a street door.
pub spec fn offers(routes: Routes, traffic: Traffic, giver: Source, window: WindowId) -> Bool {
  match giver {
    :nobody => false
    :street => routes.offices[window].has_street_door
    :window(from) => traffic.is_held[from] and routes.way(from, traffic.parity) == :to(window)
  }
}

// For each window, whose turn it is among those who offer it a lantern.
pub fn choose_givers(routes: Routes, traffic: Traffic) -> PerWindow<Source> {
  claim every window in 0..grid_size {
    result[window] == :nobody or offers(routes, traffic, result[window], window)
  }

  claim every from in 0..grid_size {
    if traffic.is_held[from] and routes.way(from, traffic.parity) is :to(next) {
      result[next] != :nobody
    }
  }

  claim every window in 0..grid_size {
    if routes.offices[window].has_street_door { result[window] != :nobody }
  }

  var givers: PerWindow<Source> = List.filled(grid_size, Source.nobody)
  for window in 0..grid_size {
    if routes.offices[window].has_street_door { offer(edit givers, traffic, :street, window) }
    if traffic.is_held[window] and routes.way(window, traffic.parity) is :to(next) {
      offer(edit givers, traffic, :window(window), next)
    }
  }

  givers
}

fn offer(edit givers: PerWindow<Source>, traffic: Traffic, giver: Source, window: WindowId) {
  (rival, last) = (givers[window], traffic.last_givers[window])
  if rival == :nobody or place_in_line(giver, last) < place_in_line(rival, last) {
    givers[window] = giver
  }
}

// A merge goes round its givers in a fixed order, starting after the one that it served last.
fn place_in_line(giver: Source, last: Source) -> Int {
  (number_of(giver) - number_of(last) - 1).floor_mod(grid_size + 1)
}

fn number_of(giver: Source) -> Int {
  if giver is :window(from) { from } else { grid_size }
}

// A lantern is refused if its way leads nowhere, or if it's someone else's turn there.
pub fn is_refused(
  routes: Routes,
  parity: Parity,
  givers: PerWindow<Source>,
  from: WindowId,
) -> Bool {
  match routes.way(from, parity) {
    :nowhere => true
    :to(next) => givers[next] != :window(from)
    :roof_door => false
  }
}

// The lanterns that stay where they are: those that are refused, and the lines behind them.
pub fn find_waiting(
  routes: Routes,
  traffic: Traffic,
  givers: PerWindow<Source>,
) -> PerWindow<Bool> {
  proved require every window in 0..grid_size {
    givers[window] == :nobody or offers(routes, traffic, givers[window], window)
  }

  claim every window in 0..grid_size {
    result[window] == must_wait(routes, traffic, givers, result, window)
  }

  var waits: PerWindow<Bool> = List.filled(grid_size, false)
  for front in 0..grid_size {
    invariant every w in 0..grid_size {
      if waits[w] { must_wait(routes, traffic, givers, waits, w) }
    }

    if traffic.is_held[front] and is_refused(routes, traffic.parity, givers, front) {
      hold_line(edit waits, givers, front)
    }
  }

  waits
}

pub spec fn must_wait(
  routes: Routes,
  traffic: Traffic,
  givers: PerWindow<Source>,
  waits: PerWindow<Bool>,
  window: WindowId,
) -> Bool {
  is_blocked = routes.way(window, traffic.parity) is :to(next) and waits[next]
  traffic.is_held[window] and (is_blocked or is_refused(routes, traffic.parity, givers, window))
}

// Makes a lantern wait, and the one that was to take its place, and so on down the line.
fn hold_line(edit waits: PerWindow<Bool>, givers: PerWindow<Source>, front: WindowId) {
  proved require every w in 0..grid_size {
    if waits[w] and givers[w] is :window(from) { waits[from] }
  }

  claim every w in 0..grid_size {
    if waits[w] and givers[w] is :window(from) { waits[from] }
  }

  claim adds_only_line(old waits, waits, givers, front)

  var last = front
  waits[front] = true
  while givers[last] is :window(behind) and not waits[behind] {
    invariant waits[last] and adds_only_line(old waits, waits, givers, front)
    invariant every w in 0..grid_size {
      if w != last and waits[w] and givers[w] is :window(from) { waits[from] }
    }

    waits[behind] = true
    last = behind
  }
}

spec fn adds_only_line(
  before: PerWindow<Bool>,
  after: PerWindow<Bool>,
  givers: PerWindow<Source>,
  front: WindowId,
) -> Bool {
  every w in 0..grid_size {
    if before[w] or w == front {
      after[w]
    } else if after[w] {
      any ahead in 0..grid_size { after[ahead] and givers[ahead] == :window(w) }
    }
  }
}
