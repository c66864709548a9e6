import ./helpers { at, sent_by, settled, shafts }

test "a merge serves a fork as well as two plain routes" {
  var routes = shafts([0, 1, 2])
  routes.lead(at(2, 2), :to(at(1, 3)))
  routes.fork(at(0, 2), :to(at(1, 3)))
  beats = settled(routes, 100)
  shares = [0, 1, 2].map(column => sent_by(beats, at(column, 2)).count(next => next == at(1, 3)))
  expect shares.all(share => share >= 20) and shares.sum() == 100
}
