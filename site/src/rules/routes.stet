// The passing routes: where each office hands its lantern, and where the doors are.
import json { Json }
import ./skyline { Column, PerWindow, WindowId, grid_size }

pub type Parity = even | odd
pub type Way = nowhere | to(WindowId) | roof_door

// An office whose two ways differ is a fork. A merge needs no mark of its own, since it's just a
// window that several ways lead to. The ways are named for the beats on which a paired fork uses
// them.
pub data Office { even: Way = :nowhere, odd: Way = :nowhere, has_street_door: Bool = false }

pub type Routes { pub readonly offices: PerWindow<Office> }
  claim every window in 0..grid_size { fits(window, @offices[window]) }

pub Way is Json
pub Office is Json
pub Routes is Json

// Lanterns pass only between neighbors, and doors open only onto the street or a roof.
fn fits(window: WindowId, office: Office) -> Bool {
  is_possible(window, office.even)
    and is_possible(window, office.odd)
    and (not office.has_street_door or skyline.floor_of(window) == 0)
}

pub fn is_possible(from: WindowId, way: Way) -> Bool {
  match way {
    :nowhere => true
    :to(next) => skyline.are_neighbors(from, next)
    :roof_door => skyline.is_under_roof(from)
  }
}

// The type's claim shares its rule with the code that keeps it, so this says what it has to mean.
pub proof fn ways_are_short(routes: Routes, from: WindowId, parity: Parity) {
  spec (column, floor) = (skyline.column_of(from), skyline.floor_of(from))
  claim match routes.way(from, parity) {
    :nowhere => true
    :to(next) => next != from
      and skyline.floor_of(next) < skyline.height_of(skyline.column_of(next))
      and -1 <= skyline.column_of(next) - column <= 1
      and -1 <= skyline.floor_of(next) - floor <= 1
    :roof_door => floor == skyline.height_of(column) - 1
  }

  claim if routes.offices[from].has_street_door { floor == 0 }
}

pub fn parity_of(beat: Int) -> Parity {
  if beat % 2 == 0 { :even } else { :odd }
}

pub fn Parity.other(self) -> Parity {
  if self == :even { :odd } else { :even }
}

pub fn Office.is_fork(self) -> Bool { @even != @odd }

pub fn Office.ways(self) -> List<Way> {
  if @is_fork() { [@even, @odd] } else { [@even] }
}

pub fn Routes.new() -> Routes { Routes { offices: List.filled(grid_size, Office {}) } }

pub fn Routes.way(self, from: WindowId, parity: Parity) -> Way {
  match parity {
    :even => @offices[from].even
    :odd => @offices[from].odd
  }
}

// Street doors are numbered from the left, starting at 1.
pub fn Routes.door_number(self, door: WindowId) -> Int {
  @offices[..door + 1].count(office => office.has_street_door)
}

pub fn Routes.door_name(self, column: Column) -> Text {
  "Door {@door_number(column)}, in column {column + 1}"
}

// A pair is two forks that lead to the same two windows, or to the same window and the sky, on
// opposite beats.
spec fn is_pair(a: Office, b: Office) -> Bool {
  a.even != a.odd
    and a.even != :nowhere
    and a.odd != :nowhere
    and b.even == a.odd
    and b.odd == a.even
}

pub fn Routes.is_paired(self, fork: WindowId) -> Bool {
  claim result == any other in 0..grid_size { is_pair(@offices[fork], @offices[other]) }

  office = @offices[fork]
  if not office.is_fork() or office.even == :nowhere or office.odd == :nowhere { return false }

  // A partner leads to this window too, so it's one of its neighbors.
  :to(joint) = (if office.even is :to(_) { office.even } else { office.odd }) else return false
  for up in -1..=1 {
    for across in -1..=1 {
      other = skyline.window_at(skyline.column_of(joint) + across, skyline.floor_of(joint) + up)
        else continue
      if @offices[other].even == office.odd and @offices[other].odd == office.even { return true }
    }
  }

  false
}

// Like every change to the routes, this does nothing if it asks for the impossible.
pub fn Routes.set_way(edit self, from: WindowId, parity: Parity, way: Way) {
  if not is_possible(from, way) { return }
  match parity {
    :even => @offices[from].even = way
    :odd => @offices[from].odd = way
  }
}

// Makes this the office's only way.
pub fn Routes.lead(edit self, from: WindowId, way: Way) {
  for parity in Parity.all { @set_way(from, parity, way) }
}

// Adds a second way. It's given the beats on which nobody else passes to its window, if there are
// any, so that two forks drawn across each other fall into step.
pub fn Routes.fork(edit self, from: WindowId, way: Way) {
  office = @offices[from]
  if way == office.even or way == office.odd { return }
  if office.even == :nowhere and office.odd == :nowhere { return @lead(from, way) }

  prefers_even = way is :to(next) and @is_fed(next, :odd) and not @is_fed(next, :even)
  @set_way(from, if prefers_even { :even } else { :odd }, way)
}

fn Routes.is_fed(self, window: WindowId, parity: Parity) -> Bool {
  skyline.windows.any(from => @way(from, parity) == :to(window))
}

pub fn Routes.set_street_door(edit self, window: WindowId, is_open: Bool) {
  if skyline.floor_of(window) == 0 { @offices[window].has_street_door = is_open }
}

// Leads each of these windows to the next.
pub fn Routes.lead_along(edit self, chain: [WindowId]) {
  for k in 1..chain.size { @lead(chain[k - 1], :to(chain[k])) }
}

// Lays a whole route, with a street door at its first window and a roof door at its last.
pub fn Routes.add_chain(edit self, chain: [WindowId]) {
  require not chain.is_empty()

  @set_street_door(chain[0], true)
  @lead_along(chain)
  @lead(chain[chain.size - 1], :roof_door)
}
