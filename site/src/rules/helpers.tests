import random
import ./color { Color }
import ./loading { Picture }
import ./passing { Passing }
import ./show { Show }
import ./routes { Routes }
import ./skyline { Column, WindowId }

pub fn at(column: Int, floor: Int) -> WindowId {
  skyline.window_at(column, floor) else panic("there's no such window")
}

// Routes that go straight from the street to the roof in these columns.
pub fn shafts(columns: [Column]) -> Routes {
  var laid = Routes()
  for column in columns {
    laid.add_chain(List.filled_by(skyline.height_of(column), floor => at(column, floor)))
  }

  laid
}

// A chain that goes to and fro across this many of the lowest floors.
pub fn winding(floors: Int) -> List<WindowId> {
  List.filled_by(floors * 72, k => {
    (floor, along) = (k / 72, k % 72)
    at(if floor % 2 == 0 { along } else { 71 - along }, floor)
  })
}

// A chain that's too long for any show.
pub const snake: List<WindowId> = winding(10)

// The first tower, with forks, merges, loops and dead ends all over it. If its routes
// only climb, it has no loops.
pub fn tangle(edit rng: random.Rng, only_climbs: Bool = false) -> Routes {
  var routes = shafts([0, 1, 2, 3, 4])
  for _ in 0..rng.below(50) {
    (column, floor) = (rng.below(5), rng.below(14))
    (across, up) = (rng.below(3) - 1, if only_climbs { 1 } else { rng.below(3) - 1 })
    next = skyline.window_at(column + across, floor + up)
    routes.set_way(
      at(column, floor),
      if rng.chance(0.5) { :even } else { :odd },
      if next is some(window) { :to(window) } else { :nowhere },
    )
  }

  routes
}

pub fn all_in(color: Color) -> Picture { List.filled(skyline.grid_size, color) }

// A blank canvas with these windows painted.
pub fn painting_of(paper: Color, windows: [WindowId]) -> Picture {
  List.filled_by(skyline.grid_size, window => if windows.has(window) { paper } else { :midnight })
}

// A picture in which no two neighbors have the same color.
pub fn motley() -> Picture {
  List.filled_by(skyline.grid_size, window => Color.all[window % Color.all.size])
}

pub fn play_out(edit show: Show) {
  while show.beats_left() > 0 { show.play_beat() }
}

// Plays this many beats, through as many shows as that takes, and returns what happened on each.
pub fn play(edit show: Show, beats: Int) -> List<Passing> {
  var played = List<Passing>()
  for _ in 0..beats {
    if show.beats_left() == 0 { show.announce(copy show.rehearsal.routes, motley()) }
    played.push(show.rehearsal.passings[show.played])
    show.play_beat()
  }

  played
}

// The beats that follow the first hundred, in a city that starts empty.
pub fn settled(routes: Routes, beats: Int) -> List<Passing> {
  var show = Show(routes, motley())
  _ = play(edit show, 100)
  play(edit show, beats)
}

// Where each lantern went that this window handed to another, in order.
pub fn sent_by(beats: [Passing], from: WindowId) -> List<WindowId> {
  beats.filter_map(beat => if beat.moves[from] is :to(next) and next != from { next } else { none })
}
