import ./design/weaving

fn Festival.run_for(edit self, seconds: Int) {
  for _ in 0..seconds * 10 { @advance(0.1) }
}

fn Festival.run_to_the_beat(edit self) {
  while not @is_on_the_beat() { @advance(0.1) }
}

test "a picture is held for a while, and then the next is announced" {
  var festival = Festival(Design())
  announced = festival.show.announced_beat()
  festival.run_to_the_beat()
  festival.run_for(4)
  expect festival.show.beat() == announced and festival.flare == 1.0
  festival.run_for(3)
  expect festival.show.beat() > announced and festival.flare == 0.0
  expect festival.show.picture == Subject.all[0].next().picture()
}

test "each lantern that leaves by a roof flies off in its own color" {
  var festival = Festival(Design())
  before = festival.show
  leaving = skyline.windows.filter(window => before.next_move(window) == :out)
  festival.advance(0.2)
  expect not leaving.is_empty()
  expect festival.released.map(it => it.window) == leaving
  expect festival.released.all(it => before.lanterns[it.window] == it.color)
}

test "a pause finishes its beat, and a step plays just one more" {
  var festival = Festival(Design())
  festival.advance(0.05)
  festival.pause_or_play()
  festival.run_for(2)
  expect festival.show.beat() == opening_beat + 1 and festival.progress == 0.0
  festival.step()
  festival.run_for(2)
  expect festival.show.beat() == opening_beat + 2 and festival.progress == 0.0
}

test "hurrying never skips the picture" {
  var festival = Festival(Design())
  festival.hurry()
  festival.run_for(4)
  expect festival.is_on_the_beat() and festival.pace == :steady
}

test "a new design is announced when the current beat ends, and is shown from then on" {
  var festival = Festival(Design())
  painting = List.filled(skyline.grid_size, Color.pink)
  festival.advance(0.1)
  festival.redesign(Design { routes: weaving.straight(), painting })
  expect festival.show.picture != painting
  festival.advance(0.1)
  expect festival.show.first_beat == opening_beat + 1
  for _ in 0..2 {
    festival.run_to_the_beat()
    expect skyline.windows.all(window => festival.show.lanterns[window] == :pink)
    festival.run_for(6)
  }
}

test "a saved painting is the first picture of the evening" {
  painting = List.filled(skyline.grid_size, Color.pink)
  var festival = Festival(Design { routes: weaving.straight(), painting })
  festival.run_to_the_beat()
  expect skyline.windows.all(window => festival.show.lanterns[window] == :pink)
}
