import ./helpers { all_in, at, motley, play, play_out, shafts, tangle }

fn reachable_count(show: Show) -> Int { show.is_reachable.count(it => it) }

test "the picture is there on the announced beat, and not on the one before" {
  var show = Show(shafts([0]), motley())
  expect show.announced_beat() == 30 and reachable_count(show) == 14
  for _ in 0..29 { show.play_beat() }
  expect skyline.windows.count(window => show.lanterns[window] == show.picture[window]) == 0
  show.play_beat()
  expect skyline.windows.count(window => show.lanterns[window] == show.picture[window]) == 14
}

test "a cut route strands its lanterns, and mending it makes its windows reachable again" {
  var show = Show(shafts([0, 1]), all_in(:red))
  play_out(edit show)

  var cut = shafts([0, 1])
  cut.lead(at(0, 5), :nowhere)
  show.announce(cut, all_in(:jade))
  play_out(edit show)
  expect reachable_count(show) == 14
  expect show.lanterns[at(0, 5)] == :red and show.lanterns[at(0, 6)] is none

  show.announce(shafts([0, 1]), all_in(:jade))
  play_out(edit show)
  expect show.lanterns.count(lantern => lantern == :jade) == 28
}

test "each color's lanterns add up, however the routes are redrawn in mid-show" {
  var rng = random.new(each(0..12))
  var show = Show(tangle(edit rng), motley())
  var indoors = List.filled(Color.all.size, 0)
  for _ in 0..4 {
    for _ in 0..rng.below(show.beats_left() + 1) {
      beat = show.rehearsal.passings[show.played]
      for window in skyline.windows {
        if beat.sources[window] == :street { indoors[Int(show.loads[show.played][window])] += 1 }
        if beat.moves[window] == :out and show.lanterns[window] is some(color) {
          indoors[Int(color)] -= 1
        }
      }

      foreseen = skyline.windows.map(window => show.next_lantern(window))
      show.play_beat()
      expect foreseen == skyline.windows.map(window => show.lanterns[window])
    }

    expect indoors == Color.all.map(color => show.lanterns.count(lantern => lantern == color))
    show.announce(tangle(edit rng), motley())
  }
}

test "announcing the same routes again changes no lantern's moves" {
  var rng = random.new(each(0..12))
  routes = tangle(edit rng)
  var left_alone = Show(routes, motley()), interrupted = Show(routes, motley())
  for _ in 0..10 {
    beats = rng.below(15)
    expect play(edit interrupted, beats) == play(edit left_alone, beats)
    interrupted.announce(routes, all_in(:red))
  }
}

test "the line at a door holds just the lanterns that go in, in their order" {
  var routes = shafts([0, 1])
  routes.lead(at(0, 2), :to(at(1, 3)))
  var show = Show(routes, motley()), entered = List<Color>()
  line = show.line_at(0, 99)
  expect show.line_at(0, 3) == line[..3]
  while show.beats_left() > 0 {
    if show.entering(0) is some(color) { entered.push(color) }
    show.play_beat()
  }

  expect entered == line and line.size < show.played
}
