import ../rules/helpers { all_in, motley, play_out }
import ../rules/show { Show }
import ./design { Design }

test "woven routes reach every window, show after show" {
  woven = weave(each(1..4))
  expect woven.offices.count(office => office.is_fork()) > 100

  var show = Show(woven, all_in(:red))
  for _ in 0..2 {
    expect skyline.windows.all(window => show.is_reachable[window])
    expect show.beats_left() <= 140
    play_out(edit show)
    show.announce(woven, motley())
  }
}

test "straight routes reach every window too" {
  show = Show(straight(), motley())
  expect skyline.windows.all(window => show.is_reachable[window])
  expect show.beats_left() == 33 + 16
}

expect weave(1) != weave(2)

test "the opening design forms its picture on beat 137, and recovers from a storm that's undone" {
  opening = Design()
  var show = Show(opening.routes, motley()), damaged = copy opening
  expect show.announced_beat() == 137
  expect skyline.windows.all(window => show.is_reachable[window])

  damaged.raise_storm(each(0..6))
  for _ in 0..each(0, 64, 65) { show.play_beat() }
  show.announce(damaged.routes, motley())
  play_out(edit show)
  expect skyline.windows.any(window => not show.is_reachable[window])
  show.announce(opening.routes, motley())
  expect skyline.windows.all(window => show.is_reachable[window])
}

test "every woven fork is paired, and so trades by the beat" {
  woven = weave(each(1..20))
  expect skyline.windows.all(
    window => not woven.offices[window].is_fork() or woven.is_paired(window)
  )
}

test "a city that has jammed recovers in one show once it's woven anew" {
  seed = each(1..4)
  var damaged = Design { routes: weave(seed) }
  damaged.raise_storm(seed)

  var show = Show(damaged.routes, motley())
  play_out(edit show)
  expect skyline.windows.any(window => not show.is_reachable[window])
  show.announce(weave(seed + 10), motley())
  expect skyline.windows.all(window => show.is_reachable[window])
}
