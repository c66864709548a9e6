import random
import ./helpers { at, motley, play, sent_by, settled, shafts, tangle }
import ./passing { Passing }
import ./show { Show }

test "a merge serves a fork as well as two plain routes" {
  var routes = shafts([0, 1, 2])
  routes.lead(at(2, 2), :to(at(1, 3)))
  routes.fork(at(0, 2), :to(at(1, 3)))
  beats = settled(routes, 100)
  shares = [0, 1, 2].map(column => sent_by(beats, at(column, 2)).count(next => next == at(1, 3)))
  expect shares.all(share => share >= 20) and shares.sum() == 100
}

// Each giver that offers a lantern on this beat, with the window that it's for.
fn offers_on(beat: Passing, routes: Routes) -> List<(Source, WindowId)> {
  var found = List<(Source, WindowId)>()
  for window in skyline.windows {
    if routes.offices[window].has_street_door { found.push((:street, window)) }
    if beat.starts_held(window) and routes.way(window, beat.sides[window]) is :to(next) {
      found.push((:window(window), next))
    }
  }

  found
}

// A merge has few givers, so this means that none is passed over forever.
test "no merge passes over a waiting giver twice for the same rival" (seed: u16) {
  var rng = random.new(seed)
  tangled = tangle(edit rng)
  var show = Show(tangled, motley())
  var went_ahead = Map<(Source, WindowId), List<Source>>()
  for beat in play(edit show, 100) {
    for (giver, window) in offers_on(beat, tangled) {
      served = beat.sources[window]
      has_room = served != :window(window)
      edit rivals = went_ahead.get_or_insert((giver, window), [])
      if served == giver {
        rivals.clear()
      } else if has_room {
        expect not rivals.has(served)
        rivals.push(served)
      }
    }
  }
}
