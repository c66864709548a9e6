// Who may hand a lantern on at a beat, and who has to wait. None of this looks at a lantern's
// color, which is why a show can be rehearsed before its colors are chosen.
import ./routes { Parity, Routes }
import ./skyline { PerWindow, WindowId, grid_size }

pub type Source = nobody | street | window(WindowId)

// Which of its two ways each office offers its lantern to, on one beat.
pub type Sides = PerWindow<Parity>

// The latest beat on which each office's two ways carried a lantern, and its street door took one
// in. It's 0 until then.
pub data LastUsed { even: PerWindow<Size>, odd: PerWindow<Size>, door: PerWindow<Size> }

pub fn LastUsed.way(self, from: WindowId, side: Parity) -> Size {
  if side == :even { @even[from] } else { @odd[from] }
}

spec fn LastUsed.is_no_later_than(self, beat: Int) -> Bool {
  every w in 0..grid_size { @even[w] <= beat and @odd[w] <= beat and @door[w] <= beat }
}

// All that decides how lanterns move, apart from the routes. `beat` counts those played so far, and
// `last_waited` has the latest on which a lantern stayed in each window, or 0.
pub type Traffic {
  pub readonly beat: Size,
  pub readonly is_held: PerWindow<Bool>,
  pub readonly last_waited: PerWindow<Size>,
  pub readonly last_used: LastUsed,
}
  claim @last_used.is_no_later_than(@beat)
  claim every window in 0..grid_size { @last_waited[window] <= @beat }

pub fn Traffic.empty() -> Traffic {
  unused: PerWindow<Size> = List.filled(grid_size, 0)
  Traffic {
    beat: 0,
    is_held: List.filled(grid_size, false),
    last_waited: unused,
    last_used: LastUsed { even: unused, odd: unused, door: unused },
  }
}

pub fn Traffic.next(
  self,
  take is_held: PerWindow<Bool>,
  take last_waited: PerWindow<Size>,
  take last_used: LastUsed,
) -> Traffic {
  proved require last_used.is_no_later_than(@beat + 1)
  proved require every window in 0..grid_size { last_waited[window] <= @beat + 1 }

  Traffic { beat: @next_beat(), is_held, last_waited, last_used }
}

pub fn Traffic.next_beat(self) -> Size { Size.of(@beat + 1) else run_out_of_beats() }

// That takes 2^56 beats, which is millions of years even in a hurry.
pub fn run_out_of_beats() -> never { panic("the festival has run out of beats") }

pub fn Traffic.parity(self) -> Parity { routes.parity_of(@beat) }

// Whether this giver has a lantern for the window. There's always a line at a street door.
pub spec fn offers(
  routes: Routes,
  traffic: Traffic,
  sides: Sides,
  giver: Source,
  window: WindowId,
) -> Bool {
  match giver {
    :nobody => false
    :street => routes.offices[window].has_street_door
    :window(from) => traffic.is_held[from] and routes.way(from, sides[from]) == :to(window)
  }
}

// For each window, whose turn it is among those who offer it a lantern.
pub fn choose_givers(routes: Routes, traffic: Traffic, sides: Sides) -> PerWindow<Source> {
  claim every window in 0..grid_size {
    result[window] == :nobody or offers(routes, traffic, sides, result[window], window)
  }

  claim every from in 0..grid_size {
    if traffic.is_held[from] and routes.way(from, sides[from]) is :to(next) {
      result[next] != :nobody
    }
  }

  claim every window in 0..grid_size {
    if routes.offices[window].has_street_door { result[window] != :nobody }
  }

  claim serves_in_turn(routes, traffic, sides, result)

  var givers: PerWindow<Source> = List.filled(grid_size, Source.nobody)
  for window in 0..grid_size {
    if routes.offices[window].has_street_door {
      offer(edit givers, traffic, sides, :street, window)
    }

    if traffic.is_held[window] and routes.way(window, sides[window]) is :to(next) {
      offer(edit givers, traffic, sides, :window(window), next)
    }
  }

  givers
}

// No giver that offers a lantern has gone unserved for longer than the one that's chosen.
pub spec fn serves_in_turn(
  routes: Routes,
  traffic: Traffic,
  sides: Sides,
  givers: PerWindow<Source>,
) -> Bool {
  every window in 0..grid_size {
    (if routes.offices[window].has_street_door {
      traffic.last_served(sides, givers[window], window) <= traffic.last_used.door[window]
    })
      and (if traffic.is_held[window] and routes.way(window, sides[window]) is :to(next) {
        traffic.last_served(sides, givers[next], next)
          <= traffic.last_used.way(window, sides[window])
      })
  }
}

// A merge serves the giver that it has gone longest without, so a giver keeps its place in line
// through the beats on which it offers nothing.
fn offer(
  edit givers: PerWindow<Source>,
  traffic: Traffic,
  sides: Sides,
  giver: Source,
  window: WindowId,
) {
  rival = givers[window]
  if rival == :nobody
      or traffic.last_served(sides, giver, window) < traffic.last_served(sides, rival, window) {
    givers[window] = giver
  }
}

pub fn Traffic.last_served(self, sides: Sides, giver: Source, window: WindowId) -> Int {
  match giver {
    :nobody => 0
    :street => @last_used.door[window]
    :window(from) => @last_used.way(from, sides[from])
  }
}

// A lantern is refused if its way leads nowhere, or if it's someone else's turn there.
pub fn is_refused(routes: Routes, sides: Sides, givers: PerWindow<Source>, from: WindowId) -> Bool {
  match routes.way(from, sides[from]) {
    :nowhere => true
    :to(next) => givers[next] != :window(from)
    :roof_door => false
  }
}

// The lanterns that stay where they are: those that are refused, and the lines behind them.
pub fn find_waiting(
  routes: Routes,
  traffic: Traffic,
  sides: Sides,
  givers: PerWindow<Source>,
) -> PerWindow<Bool> {
  proved require every window in 0..grid_size {
    givers[window] == :nobody or offers(routes, traffic, sides, givers[window], window)
  }

  claim every window in 0..grid_size {
    result[window] == must_wait(routes, traffic, sides, givers, result, window)
  }

  // Lanterns in a full loop could all wait for each other, and so the rule above isn't enough.
  claim every group: PerWindow<Bool> {
    if is_free(routes, sides, givers, group) {
      every w in 0..grid_size { not (group[w] and result[w]) }
    }
  }

  var waits: PerWindow<Bool> = List.filled(grid_size, false)
  for front in 0..grid_size {
    invariant every w in 0..grid_size {
      if waits[w] { must_wait(routes, traffic, sides, givers, waits, w) }
    }

    if traffic.is_held[front] and is_refused(routes, sides, givers, front) {
      hold_line(edit waits, givers, front)
    }
  }

  waits
}

pub spec fn must_wait(
  routes: Routes,
  traffic: Traffic,
  sides: Sides,
  givers: PerWindow<Source>,
  waits: PerWindow<Bool>,
  window: WindowId,
) -> Bool {
  is_blocked = routes.way(window, sides[window]) is :to(next) and waits[next]
  traffic.is_held[window] and (is_blocked or is_refused(routes, sides, givers, window))
}

// Each window of the group has its turn at another of the group.
pub spec fn is_free(
  routes: Routes,
  sides: Sides,
  givers: PerWindow<Source>,
  group: PerWindow<Bool>,
) -> Bool {
  every w in 0..grid_size {
    if group[w] {
      routes.way(w, sides[w]) is :to(next) and group[next] and givers[next] == :window(w)
    }
  }
}

// Whether the line behind a window that's outside the group stays outside it.
spec fn stays_out(givers: PerWindow<Source>, group: PerWindow<Bool>) -> Bool {
  every w in 0..grid_size {
    if givers[w] is :window(from) and group[from] { group[w] }
  }
}

// Makes a lantern wait, and the one that was to take its place, and so on down the line.
fn hold_line(edit waits: PerWindow<Bool>, givers: PerWindow<Source>, front: WindowId) {
  proved require every w in 0..grid_size {
    if waits[w] and givers[w] is :window(from) { waits[from] }
  }

  claim every w in 0..grid_size {
    if waits[w] and givers[w] is :window(from) { waits[from] }
  }

  claim adds_only_line(old waits, waits, givers, front)
  claim every group: PerWindow<Bool> {
    if stays_out(givers, group) and not group[front] {
      every w in 0..grid_size {
        if group[w] { waits[w] == old waits[w] }
      }
    }
  }

  var last = front
  waits[front] = true
  while givers[last] is :window(behind) and not waits[behind] {
    decreases waits.count(it => not it)
    invariant waits[last] and adds_only_line(old waits, waits, givers, front)
    invariant every w in 0..grid_size {
      if w != last and waits[w] and givers[w] is :window(from) { waits[from] }
    }

    waits[behind] = true
    last = behind
  }
}

spec fn adds_only_line(
  before: PerWindow<Bool>,
  after: PerWindow<Bool>,
  givers: PerWindow<Source>,
  front: WindowId,
) -> Bool {
  every w in 0..grid_size {
    if before[w] or w == front {
      after[w]
    } else if after[w] {
      any ahead in 0..grid_size { after[ahead] and givers[ahead] == :window(w) }
    }
  }
}
