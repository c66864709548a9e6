import random
import ./helpers { at, motley, play, sent_by, settled, shafts, tangle }
import ./color { Color }
import ./passing { Passing }
import ./show { Show }

// Forks off this window to the next column, and goes on up that into the sky.
fn branch(edit laid: Routes, column: Int, floor: Int) {
  laid.fork(at(column, floor), :to(at(column + 1, floor + 1)))
  laid.add_chain(List.filled_by(13 - floor, k => at(column + 1, floor + 1 + k)))
}

// Column 0 forks into column 1, which forks into column 2 at this floor.
fn tree(floor: Int) -> Routes {
  var laid = shafts([0])
  branch(edit laid, 0, 2)
  branch(edit laid, 1, floor)
  laid
}

// Whether a fork that `branch` drew sends just this many lanterns each way, strictly by turns.
fn alternates(beats: [Passing], column: Int, floor: Int, each_way: Int) -> Bool {
  sent = sent_by(beats, at(column, floor))
  (up, across) = (at(column, floor + 1), at(column + 1, floor + 1))
  [(up, across), (across, up)].any(((first, second)) => {
    sent == List.filled_by(each_way * 2, k => if k % 2 == 0 { first } else { second })
  })
}

test "a fork on a branch alternates, whichever floor it's on" {
  floor = each(5..=8)
  expect alternates(settled(tree(floor), 100), 1, floor, 25)
}

test "so does a fork on a branch of that branch" {
  var laid = tree(6)
  branch(edit laid, 2, 9)
  expect alternates(settled(laid, 200), 2, 9, 25)
}

test "a new announcement doesn't make a fork lose its turn" {
  var show = Show(tree(6), motley()), picture = motley(), beats = List<Passing>()
  for stroke in 0..67 {
    beats.append(play(edit show, 3))
    picture[at(0, 0)] = Color.all[stroke % Color.all.size]
    show.announce(tree(6), picture)
  }

  expect alternates(beats[100..200], 1, 6, 25)
}

fn count_sent(beats: [Passing], from: WindowId, to: WindowId) -> Int {
  sent_by(beats, from).count(next => next == to)
}

test "two forks that lead to the same two windows leave no gaps, whichever beats they were given" {
  var laid = shafts([0, 1])
  laid.fork(at(0, 2), :to(at(1, 3)))
  is_paired = each(true, false)
  if is_paired {
    laid.fork(at(1, 2), :to(at(0, 3)))
  } else {
    laid.set_way(at(1, 2), :even, :to(at(0, 3)))
  }

  expect laid.is_paired(at(0, 2)) == is_paired
  expect count_sent(settled(laid, 100), at(each(0, 1), 2), at(each(0, 1), 3)) == 50
  expect Show(laid, motley()).is_reachable.count(it => it) == 28
}

test "a fork with one jammed branch gives all its lanterns to the other" {
  var laid = shafts([0])
  laid.fork(at(0, 2), :to(at(1, 3)))
  expect count_sent(settled(laid, 100), at(0, 2), at(0, 3)) == 100
}

// Columns 1 and 2 are forked into each other, and column 0 joins column 1 from this floor.
fn pair_below_a_merge(floor: Int) -> Routes {
  var laid = shafts([0, 1, 2])
  laid.fork(at(1, 2), :to(at(2, 3)))
  laid.fork(at(2, 2), :to(at(1, 3)))
  laid.lead(at(0, floor), :to(at(1, floor + 1)))
  laid
}

test "a pair with one jammed branch shares the other, whichever beats that has room on" {
  var laid = pair_below_a_merge(each(3, 4))
  laid.lead(at(2, 5), :nowhere)
  beats = settled(laid, 100)
  expect [1, 2].map(column => count_sent(beats, at(column, 2), at(1, 3))) == [25, 25]
}

test "a pair below two merges keeps both its routes moving" {
  var laid = pair_below_a_merge(each(3, 4))
  floor = each(3, 4)
  laid.add_chain(List.filled_by(floor + 1, k => at(3, k)))
  laid.lead(at(3, floor), :to(at(2, floor + 1)))
  beats = settled(laid, 100)
  expect [1, 2].map(column => sent_by(beats, at(column, 2)).size) == [50, 50]
}

test "a jam beyond the next fork doesn't put a fork out of turn" {
  var laid = tree(6)
  laid.lead(at(2, 9), :nowhere)
  beats = settled(laid, 100)
  expect alternates(beats, 0, 2, 50) and count_sent(beats, at(1, 6), at(1, 7)) == 50
}

test "a fork feeds a merge that only has room on every other beat" {
  var laid = shafts([0, 1, 2])
  laid.fork(at(0, 2), :to(at(1, 3)))
  laid.lead(at(2, each(4, 5)), :to(at(1, 5)))
  beats = settled(laid, 100)
  expect [0, 1].map(column => count_sent(beats, at(column, 2), at(1, 3))) == [25, 25]
  expect count_sent(beats, at(0, 2), at(0, 3)) == 50
}

test "a fork whose branch ends in a full loop feeds the other on every second beat" {
  var laid = shafts([0])
  laid.fork(at(0, 2), :to(at(1, 3)))
  laid.lead_along([at(1, 3), at(2, 3), at(2, 4), at(1, 3)])
  expect count_sent(settled(laid, 100), at(0, 2), at(0, 3)) == 50
}

test "a fork that leads back into its own route alternates" {
  var laid = shafts([0])
  laid.fork(at(0, 5), :to(at(1, 4)))
  laid.lead_along([at(1, 4), at(1, 3), at(0, 2)])
  beats = settled(laid, 100)
  expect [at(0, 6), at(1, 4)].map(next => count_sent(beats, at(0, 5), next)) == [50, 50]
}

test "a fork that leads back to a busy merge doesn't lock it up" {
  var laid = shafts([0, 1])
  laid.lead(at(1, 3), :to(at(0, 4)))
  laid.fork(at(0, 5), :to(at(0, 4)))
  beats = settled(laid, 100)
  givers = [at(0, 3), at(1, 3), at(0, 5)]
  expect givers.map(from => count_sent(beats, from, at(0, 4))) == [25, 25, 25]
  expect count_sent(beats, at(0, 5), at(0, 6)) == 50
}

// For test/planning-work.sh. These are the slowest beats that have been found: those of a full city
// with one long route, whose every window is forked back to the one before it.
fn plan_a_two_way_route(beats: Int) -> Size {
  var laid = Routes()
  chain = helpers.winding(13)
  laid.add_chain(chain)
  for k in 1..chain.size { laid.fork(chain[k], :to(chain[k - 1])) }

  var show = Show(shafts(List.filled_by(skyline.column_count, column => column)), motley())
  helpers.play_out(edit show)
  var traffic = show.rehearsal.traffic[show.played]
  for _ in 0..beats { traffic = Passing(laid, traffic).traffic_after(traffic) }
  traffic.beat
}

// The forks that have no partner to trade with by the beat.
fn lone_forks_of(laid: Routes) -> List<WindowId> {
  skyline.windows.filter(window => {
    office = laid.offices[window]
    has_partner = not office.ways().has(:nowhere)
      and laid.offices.any(other => other.even == office.odd and other.odd == office.even)
    office.is_fork() and not has_partner
  })
}

fn way_taken(beat: Passing, from: WindowId) -> Way? {
  match beat.moves[from] {
    :to(next) if next != from => :to(next)
    :out => :roof_door
    else => none
  }
}

// A window has no room if its lantern stays, or only goes round with a full loop.
fn is_jammed(beat: Passing, way: Way) -> Bool {
  :to(start) = way else return way == :nowhere
  var window = start
  loop {
    :to(next) = beat.moves[window] else return false
    if next == start { return true }
    window = next
  }
}

test "a fork only sends two in a row one way if the other has no room for the second" (seed: u16) {
  var rng = random.new(seed)
  tangled = tangle(edit rng, only_climbs: true)
  var show = Show(tangled, motley())
  beats = play(edit show, 100)
  for fork in lone_forks_of(tangled) {
    var last: Way? = none
    for beat in beats {
      way = way_taken(beat, fork) else continue
      if way == last {
        expect tangled.offices[fork].ways().all(other => other == way or is_jammed(beat, other))
      }

      last = way
    }
  }
}

test "among loops too, a fork only repeats a way after the other has had no room" (seed: u16) {
  var rng = random.new(seed)
  tangled = tangle(edit rng)
  var show = Show(tangled, motley())
  beats = play(edit show, 100)
  for fork in lone_forks_of(tangled) {
    var barred: Way? = none
    for beat in beats {
      for other in tangled.offices[fork].ways() {
        is_stopped = other == :nowhere or (other is :to(next) and beat.moves[next] == :to(next))
        if is_stopped and other != barred { barred = none }
      }

      way = way_taken(beat, fork) else continue
      expect way != barred
      barred = way
    }
  }
}

// A branch has room if its first window is empty or passes its lantern on.
fn has_room_on(beat: Passing, way: Way) -> Bool {
  :to(first) = way else return way == :roof_door
  beat.moves[first] != :to(first)
}

// Whether this branch begins a full loop, which may lead back through the fork, and whether the
// offer stops it. It does if one of the loop's windows is then due to take a lantern from outside.
fn stops_a_full_loop(
  laid: Routes,
  traffic: Traffic,
  take sides: Sides,
  fork: WindowId,
  side: Parity,
) -> Bool {
  sides[fork] = side
  var ring = List<WindowId>(), way = laid.way(fork, side)
  while way is :to(next) and traffic.is_held[next] and not ring.has(next) {
    ring.push(next)
    way = laid.way(next, sides[next])
  }

  if way != laid.way(fork, side) { return false }
  givers = turns.choose_givers(laid, traffic, sides)
  ring.any(window => not (givers[window] is :window(from) and ring.has(from)))
}

// README.md's exception: each branch is a full loop that stops when it's offered a lantern. The
// other forks on a loop may go the way that they went on this beat, or the way whose turn it was.
fn is_between_loops(laid: Routes, traffic: Traffic, beat: Passing, fork: WindowId) -> Bool {
  in_turn = Steering(laid, traffic).sides
  Parity.all.all(side => {
    stops_a_full_loop(laid, traffic, beat.sides, fork, side)
      or stops_a_full_loop(laid, traffic, in_turn, fork, side)
  })
}

// Forks this many windows of the first tower and their neighbors into each other.
fn add_pairs(edit laid: Routes, count: Int, edit rng: random.Rng) {
  for _ in 0..count {
    (column, floor, parity) = (rng.below(4), rng.below(13), routes.parity_of(rng.below(2)))
    for (own, other) in [(column, column + 1), (column + 1, column)] {
      laid.set_way(at(own, floor), parity, :to(at(own, floor + 1)))
      laid.set_way(at(own, floor), parity.other(), :to(at(other, floor + 1)))
    }
  }
}

// Whether no fork of this seed's tangle keeps a lantern through ten beats on which a branch has
// room. It may have to wait for its turn at a merge, which has at most nine givers.
fn goes_on_feeding(seed: Int, pairs: Int = 0, excuses_loops: Bool = true) -> Bool {
  var rng = random.new(seed), traffic = Traffic.empty()
  var tangled = tangle(edit rng)
  add_pairs(edit tangled, pairs, edit rng)
  forks = skyline.windows.filter(window => tangled.offices[window].is_fork())
  var chances_missed = List.filled(forks.size, 0)
  for _ in 0..100 {
    beat = Passing(tangled, traffic)
    for k, fork in forks {
      if beat.moves[fork] != :to(fork) {
        chances_missed[k] = 0
      } else if tangled.offices[fork].ways().any(way => has_room_on(beat, way))
          and not (excuses_loops and is_between_loops(tangled, traffic, beat, fork)) {
        chances_missed[k] += 1
      }

      if chances_missed[k] > 9 { return false }
    }

    traffic = beat.traffic_after(traffic)
  }

  true
}

// slow/every-tangle.sh tries all the seeds.
test "a fork feeds a branch that has room, unless both are full loops that its offer stops" (
  seed: u16,
) {
  expect goes_on_feeding(seed)
}

test "so does each fork of a pair" (seed: u16) { expect goes_on_feeding(seed, pairs: 4) }

test "it does so beside one full loop, or behind a fork that changes its mind" {
  expect goes_on_feeding(each(7, 769, 12070, 47116), excuses_loops: false)
}

test "the tangles in which a fork is stuck are those of the exception" {
  seed = each(8147, 15156, 30816)
  expect goes_on_feeding(seed) and not goes_on_feeding(seed, excuses_loops: false)
}
