// Ready-made routes that reach every window. Neighbors travel in different directions, so that a
// picture is still in pieces a few beats before it forms.
import random { Rng }
import ../rules/routes { Parity, Routes }
import ../rules/skyline { WindowId, Wing, column_count }

const crossing_count = 110

// No lantern spends more beats than this indoors, which keeps the wait for a picture short.
const longest_journey = 124

pub fn straight() -> Routes {
  var laid = Routes()
  for left in 0..column_count {
    lay_ribbon(edit laid, Wing { left, width: 1, height: skyline.height_of(left) }, 1)
  }

  laid
}

pub fn weave(seed: Int) -> Routes {
  var rng = random.new(seed), laid = Routes()
  for wing in skyline.wings { lay_wing(edit laid, wing, edit rng) }
  add_crossings(edit laid, edit rng)
  laid
}

fn window_in(wing: Wing, across: Int, floor: Int, is_mirrored: Bool) -> WindowId {
  column = wing.left + (if is_mirrored { wing.width - 1 - across } else { across })
  skyline.window_at(column, floor) else panic("a chain strayed from its wing")
}

fn lay_wing(edit laid: Routes, wing: Wing, edit rng: Rng) {
  if wing.width == 0 { return }
  strands = wing.width.ceil_div(3)
  if wing.width < 3 or (wing.width > 3 and wing.height % strands == 0 and rng.chance(0.6)) {
    return lay_ribbon(edit laid, wing, strands)
  }

  lay_folds(edit laid, Wing { ..wing, width: 3 }, edit rng)
  lay_wing(edit laid, Wing { ..wing, left: wing.left + 3, width: wing.width - 3 }, edit rng)
}

// Chains that sweep from side to side together, and climb at each turn.
fn lay_ribbon(edit laid: Routes, wing: Wing, strands: Int) {
  for strand in 0..strands {
    var chain = List<WindowId>()
    for sweep in 0..wing.height / strands {
      is_mirrored = sweep % 2 == 1
      start = if is_mirrored { strands - 1 - strand } else { strand }
      (bottom, top) = (sweep * strands, (sweep + 1) * strands)
      (end, level) = (wing.width - strands + start, top - 1 - start)
      for floor in bottom..level { chain.push(window_in(wing, start, floor, is_mirrored)) }
      for across in start..end { chain.push(window_in(wing, across, level, is_mirrored)) }
      for floor in level..top { chain.push(window_in(wing, end, floor, is_mirrored)) }
    }

    laid.add_chain(chain)
  }
}

// One chain that fills three columns by going up, down and up again, a few floors at a time.
fn lay_folds(edit laid: Routes, wing: Wing, edit rng: Rng) {
  var chain = List<WindowId>(), bottom = 0, is_mirrored = rng.chance(0.5)
  while bottom < wing.height {
    top = min(bottom + 4 + rng.below(12), wing.height)
    for floor in bottom..top { chain.push(window_in(wing, 0, floor, is_mirrored)) }
    for floor in reverse bottom..top { chain.push(window_in(wing, 1, floor, is_mirrored)) }
    for floor in bottom..top { chain.push(window_in(wing, 2, floor, is_mirrored)) }
    (bottom, is_mirrored) = (top, not is_mirrored)
  }

  laid.add_chain(chain)
}

// At a crossing, two offices trade ways on every other beat. That makes two forks and two merges,
// which shuffle their chains together without leaving a gap in either.
fn add_crossings(edit laid: Routes, edit rng: Rng) {
  var added = 0
  for a in rng.sample(skyline.windows, skyline.windows.size) {
    if added == crossing_count { return }
    (across, up) = if rng.chance(0.7) { (1, rng.below(3) - 1) } else { (0, 1) }
    b = skyline.window_at(skyline.column_of(a) + across, skyline.floor_of(a) + up) else continue
    if not can_cross(laid, a, b) { continue }

    parity = routes.parity_of(rng.below(2))
    trade_ways(edit laid, a, b, parity)
    if is_brisk(laid) { added += 1 } else { trade_ways(edit laid, a, b, parity) }
  }
}

fn can_cross(laid: Routes, a: WindowId, b: WindowId) -> Bool {
  not laid.offices[a].is_fork()
    and not laid.offices[b].is_fork()
    and routes.is_possible(a, laid.way(b, :even))
    and routes.is_possible(b, laid.way(a, :even))
}

fn trade_ways(edit laid: Routes, a: WindowId, b: WindowId, parity: Parity) {
  (from_a, from_b) = (laid.way(a, parity), laid.way(b, parity))
  laid.set_way(a, parity, from_b)
  laid.set_way(b, parity, from_a)
}

// Whether each journey is short enough, and together they visit every window on both kinds of beat.
// They don't if a crossing has pinched off a loop.
fn is_brisk(laid: Routes) -> Bool {
  var visits = 0
  for door in 0..column_count {
    if not laid.offices[door].has_street_door { continue }
    for first_beat in 0..2 {
      length = journey_length(laid, door, first_beat)
      if length > longest_journey { return false }
      visits += length
    }
  }

  visits == 2 * skyline.windows.size
}

fn journey_length(laid: Routes, door: WindowId, first_beat: Int) -> Int {
  var window = door, length = 1
  while length <= longest_journey {
    :to(next) = laid.way(window, routes.parity_of(first_beat + length)) else break
    window = next
    length += 1
  }

  length
}
