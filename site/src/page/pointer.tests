import shading { vec2 }
import test_tabs { BrowserTab, becomes_true, css, wait }
import ../design/design { Design }
import ../design/weaving
import ../layout { center_of, street_door }
import ../rules/helpers { at, painting_of, shafts }
import ../rules/routes { Way }
import ../rules/skyline { WindowId }
import ../testing/hands {
  Hand, click_at, drag, paint_line, point_at, route_from_the_street, slide, touch,
}
import ../testing/looking { color_at, draw, paper_at, papers_in, pixel_of, viewpoint_of }
import ../testing/storing { saved_design, store_design }
import ../testing/visiting { choose, open_city, reload, title }
import ./commands { Command }
import ./tools { Tool }

with test_tabs

fn next_after(window: WindowId) -> WindowId {
  :to(next) = weaving.weave(1).offices[window].even else panic("the route ends here")
  next
}

// An outline is thinner than a pixel here, so this looks across it.
fn is_outlined(tab: BrowserTab, window: WindowId) -> Bool {
  [0.36, 0.42, 0.48].any(x => {
    seen = color_at(tab, center_of(window) + vec2(F32(x), 0.25))
    seen.r > 150 and seen.b > seen.g + 20
  })
}

test "a cut leaves windows outlined and a dead end marked, until the route is drawn again" {
  set_time_limit(12m)
  tab = open_city()
  (broken, beyond) = (at(2, 3), next_after(at(2, 3)))
  tab.click("Cut")
  drag(tab, broken, broken)
  draw(tab)
  expect tab.has_text(css(".unreachable"), "windows out of reach")
  expect is_outlined(tab, next_after(beyond)) and paper_at(tab, center_of(broken)) == :red

  tab.click("Route")
  drag(tab, broken, beyond)
  draw(tab)
  expect not tab.has_text(css("main"), "out of reach")
  expect not is_outlined(tab, next_after(beyond)) and paper_at(tab, center_of(broken)) != :red
}

test "a new fork is drawn in gold, and the merge that it makes in blue" {
  set_time_limit(12m)
  tab = open_city()
  (from, to) = (at(2, 3), at(3, 3))
  tab.click("Fork")
  drag(tab, from, to)
  draw(tab)
  expect paper_at(tab, center_of(from).mix(center_of(to), 0.5)) == :gold
  expect paper_at(tab, center_of(to)) == :sky
}

test "paint shows at once as a plan, and later in lanterns" {
  set_time_limit(12m)
  tab = open_city()
  across_stroke = [18, 19, 20, 21, 22].map(floor => at(35, floor))
  choose(tab, "Picture", "Blank canvas")
  tab.click("lime")
  drag(tab, at(30, 20), at(40, 20))
  draw(tab)
  expect tab.is_visible("Your Picture")
  expect papers_in(tab, across_stroke) == [:midnight, :lime, :lime, :lime, :midnight]

  tab.click("Watch")
  tab.click("Hurry to the picture")
  expect becomes_true(8s, () => tab.has_text(css(".announcement"), "now!"))
  draw(tab)
  expect papers_in(tab, across_stroke) == [:midnight, :lime, :lime, :lime, :midnight]
}

test "a dab paints more windows with each size of brush" {
  set_time_limit(5m)
  tab = open_city()
  counts = [1, 2, 3, 4, 5].map(size => {
    paint_line(tab, :gold, at(35, 10), at(35, 10), brush_size: size).count(paper => paper == :gold)
  })

  expect counts == [1, 9, 21, 37, 69]
}

fn ways_from(tab: BrowserTab, window: WindowId) -> Set<Way> {
  Set.of(saved_design(tab).routes.offices[window].ways())
}

test "forking a window again replaces the first fork, and routing through it leaves one way" {
  set_time_limit(5m)
  tab = open_city()
  (from, left, above, right) = (at(2, 4), at(1, 5), at(2, 5), at(3, 5))
  choose(tab, "Chains", "Remove them all")
  route_from_the_street(tab, [at(2, 0), at(2, 13)], leaves: true)
  tab.click("Fork")
  for branch in [right, left] {
    drag(tab, from, branch)
    expect ways_from(tab, from) == Set.of([Way.to(above), Way.to(branch)])
  }

  tab.click("Route")
  drag(tab, from, above)
  expect ways_from(tab, from) == Set.of([Way.to(above)])
}

test "pointing at a window traces its lantern back to the door where it will go in" {
  set_time_limit(12m)
  tab = open_city()
  offices = weaving.weave(1).offices
  door = offices.find_where(office => office.has_street_door) else panic("there are no doors")
  second = next_after(door)
  tab.click("Paint")
  tab.click("pink")
  drag(tab, second, second)
  tab.click("Watch")
  point_at(tab, center_of(second))
  draw(tab)
  expect tab.has_text(css(".hint"), "This window's pink lantern goes in at door 1 on beat")
  expect paper_at(tab, center_of(second)) == :pink and paper_at(tab, street_door(door)) == :pink
}

test "the Watch tool names a street door, by the pointer or by the keys" {
  set_time_limit(5m)
  tab = open_city()
  store_design(tab, Design { routes: shafts([2, 6, 71]) })
  point_at(tab, street_door(6))
  expect tab.texts(css(".hint")) == ["Door 2, in column 7"]
  point_at(tab, street_door(71))
  expect tab.texts(css(".hint")) == ["Door 3, in column 72"]

  // There's no door in the next column, or in the river.
  for point in [street_door(7), street_door(6) + vec2(0, 2)] {
    point_at(tab, point)
    expect tab.texts(css(".hint")) == [Tool.watch.hint]
  }

  point_at(tab, center_of(at(2, 0)))
  tab.press_in(css("canvas"), "down")
  expect tab.texts(css(".hint")).last() == "Door 1, in column 3"
  tab.press("c")
  expect tab.texts(css(".hint")).last() == Tool.cut.hint
}

test "a pinch zooms in, and neither it nor a dab at the sky paints anything" {
  set_time_limit(12m)
  tab = open_city()
  tab.click("Paint")
  (moon, tower) = (vec2(-33, -31), center_of(at(5, 18)))
  click_at(tab, moon)

  // The fingers end three times as far apart, and the moon then covers what was only sky.
  touch(tab, tower)
  touch(tab, moon, finger: 2)
  slide(tab, moon + (tower - moon) * 3)
  tab.finger_up()
  tab.finger_up(finger: 2)
  draw(tab)
  expect paper_at(tab, vec2(-33, -35)) == :white
  expect tab.is_visible("The Koi") and tab.is_disabled("Undo")
}

test "a cut isn't lost if the brush is taken up before it's finished" {
  set_time_limit(5m)
  tab = open_city()
  choose(tab, "Picture", "Blank canvas")
  tab.click("Cut")
  point_at(tab, center_of(at(2, 3)))
  tab.pointer_down()
  tab.press("p")
  tab.pointer_up()
  wait(1s)
  expect tab.has_text(css(".unreachable"), "out of reach")
}

test "what's undone in the middle of a stroke stays undone" {
  set_time_limit(5m)
  tab = open_city()
  choose(tab, "Picture", "Blank canvas")
  tab.click("Cut")
  point_at(tab, center_of(at(2, 3)))
  tab.pointer_down()
  tab.press("ctrl+z")
  tab.pointer_up()
  wait(1s)
  expect title(tab) == "The Koi" and tab.has_text(css(".unreachable"), "out of reach")
}

test "whichever key is pressed during a stroke, lifting the pointer adds just that stroke" {
  set_time_limit(12m)
  is_painting = each(false, true)
  tab = open_city()
  choose(tab, "Picture", "Blank canvas")
  choose(tab, "Chains", "Straight up")
  tab.type("Brush size", "1")

  // The help is left out, since it covers the city.
  var spoilers = List<Command>()
  for k, command in Command.all.filter(command => command != :help) {
    target = at(30 + k, 10)
    tab.click(if is_painting { "Paint" } else { "Cut" })
    if command == :redo { tab.click("Undo") }
    point_at(tab, center_of(target))
    tab.pointer_down()
    tab.press(command.keys.replace("mod", "ctrl"))

    var expected = saved_design(tab)
    if is_painting and edit expected.painting is some(painting) {
      painting[target] = :gold
    } else {
      expected.routes.lead(target, :nowhere)
    }

    tab.pointer_up()
    if saved_design(tab) != expected { spoilers.push(command) }
    if command == :loading_sheet { tab.click("Close") }
    tab.press("o")
  }

  expect spoilers == []
}

test "a jog of the mouse doesn't drag a finger's stroke" {
  set_time_limit(5m)
  tab = open_city(has_touch: true)
  (x, y) = pixel_of(viewpoint_of(tab), center_of(at(59, 9)))
  choose(tab, "Chains", "Straight up")
  tab.click("Cut")
  tab.point_at(css("canvas"), x, y)
  touch(tab, center_of(at(9, 4)))
  tab.point_at(css("canvas"), x + 1, y)
  tab.finger_up()
  var cut = weaving.straight()
  cut.lead(at(9, 4), :nowhere)
  expect saved_design(tab).routes == cut
  reload(tab)
  expect tab.is_visible("17 windows out of reach")

  choose(tab, "Picture", "Blank canvas")
  tab.type("Brush size", "1")
  tab.point_at(css("canvas"), x, y)
  touch(tab, center_of(at(9, 4)))
  slide(tab, center_of(at(11, 4)))
  tab.point_at(css("canvas"), x + 1, y)
  tab.finger_up()
  expect saved_design(tab).painting == painting_of(:gold, [at(9, 4), at(10, 4), at(11, 4)])
}

// Whatever another hand can do, short of pressing on the city.
table Meddling | hand: Hand {
  hovers       | :mouse
  leaves       | :mouse
  lets_go      | :mouse
  taps_toolbar | :finger
  is_cut_off   | :finger
  types        | :keys
}

fn Meddling.happen(self, tab: BrowserTab) {
  match self {
    :hovers => point_at(tab, center_of(at(59, 9)))
    :leaves => tab.hover("Cut")
    :lets_go => {
      tab.hover("Cut")
      tab.pointer_down()
      point_at(tab, center_of(at(59, 9)))
      tab.pointer_up()
    }
    :taps_toolbar => tab.tap("Chimes")
    :is_cut_off => {
      tab.finger_down("Chimes", 5.0, 5.0)
      tab.cancel_touch()
    }
    :types => for key in ["left", "space"] { tab.press_in(css("canvas"), key) }
  }
}

test "only the hand that began a stroke can extend it or end it" {
  set_time_limit(12m)
  tab = open_city(has_touch: true)
  tab.click("Pause or play")
  choose(tab, "Chains", "Straight up")
  tab.click("Cut")

  var spoilers = List<Text>(), column = 0
  for hand in Hand.all {
    for meddling in Meddling.all.filter(meddling => meddling.hand != hand) {
      // A control that's pressed takes the focus, which ends a stroke of the keys.
      if hand == :keys and meddling is :lets_go | :taps_toolbar { continue }
      var expected = saved_design(tab)
      hand.begin(tab, at(column, 4))
      meddling.happen(tab)
      is_unfinished = saved_design(tab) == expected
      hand.end_above(tab, at(column, 4))
      for floor in [4, 5] { expected.routes.lead(at(column, floor), :nowhere) }
      if not is_unfinished or saved_design(tab) != expected {
        spoilers.push("{hand.name}: the {meddling.hand.name} {meddling.name}")
      }

      column += 1
    }
  }

  expect spoilers.join(", ") == ""
}
