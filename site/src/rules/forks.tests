import random
import ./helpers { at, motley, play, sent_by, settled, shafts, tangle }
import ./color { Color }
import ./passing { Passing }
import ./routes { Routes, Way }
import ./show { Show }
import ./skyline { WindowId }

// Forks off this window to the next column, and goes on up that into the sky.
fn branch(edit laid: Routes, column: Int, floor: Int) {
  laid.fork(at(column, floor), :to(at(column + 1, floor + 1)))
  laid.add_chain(List.filled_by(13 - floor, k => at(column + 1, floor + 1 + k)))
}

// Column 0 forks into column 1, which forks into column 2 at this floor.
fn tree(floor: Int) -> Routes {
  var laid = shafts([0])
  branch(edit laid, 0, 2)
  branch(edit laid, 1, floor)
  laid
}

// Whether a fork that `branch` drew sends just this many lanterns each way, strictly by turns.
fn alternates(beats: [Passing], column: Int, floor: Int, each_way: Int) -> Bool {
  sent = sent_by(beats, at(column, floor))
  (up, across) = (at(column, floor + 1), at(column + 1, floor + 1))
  [(up, across), (across, up)].any(((first, second)) => {
    sent == List.filled_by(each_way * 2, k => if k % 2 == 0 { first } else { second })
  })
}

test "a fork on a branch alternates, whichever floor it's on" {
  floor = each(5..=8)
  expect alternates(settled(tree(floor), 100), 1, floor, 25)
}

test "so does a fork on a branch of that branch" {
  var laid = tree(6)
  branch(edit laid, 2, 9)
  expect alternates(settled(laid, 200), 2, 9, 25)
}

test "a new announcement doesn't make a fork lose its turn" {
  var show = Show(tree(6), motley()), picture = motley(), beats = List<Passing>()
  for stroke in 0..67 {
    beats.append(play(edit show, 3))
    picture[at(0, 0)] = Color.all[stroke % Color.all.size]
    show.announce(tree(6), picture)
  }

  expect alternates(beats[100..200], 1, 6, 25)
}

// The forks that have no partner to trade with by the beat.
fn lone_forks_of(laid: Routes) -> List<WindowId> {
  skyline.windows.filter(window => {
    office = laid.offices[window]
    office.is_fork()
      and not laid.offices.any(other => other.even == office.odd and other.odd == office.even)
  })
}

fn way_taken(beat: Passing, from: WindowId) -> Way? {
  match beat.moves[from] {
    :to(next) if next != from => :to(next)
    :out => :roof_door
    else => none
  }
}

fn is_jammed(beat: Passing, way: Way) -> Bool {
  way == :nowhere or (way is :to(next) and beat.moves[next] == :to(next))
}

test "a fork only sends two in a row one way if the other has no room for the second" (seed: u16) {
  var rng = random.new(seed)
  tangled = tangle(edit rng, only_climbs: true)
  var show = Show(tangled, motley())
  beats = play(edit show, 100)
  for fork in lone_forks_of(tangled) {
    var last: Way? = none
    for beat in beats {
      way = way_taken(beat, fork) else continue
      if way == last {
        expect tangled.offices[fork].ways().all(other => other == way or is_jammed(beat, other))
      }

      last = way
    }
  }
}
