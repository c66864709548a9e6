// A menu or a dialog goes at the first half of a double-click, and uncovers whatever was under it.
import shading { vec2 }
import test_tabs { BrowserTab, css, role, wait }
import ../design/design { Design }
import ../design/weaving
import ../layout
import ../rules/color { Color }
import ../rules/helpers { all_in, at, painting_of }
import ../testing/hands { Hand, click_at, click_on, paint_line }
import ../testing/looking { pixel_of, viewpoint_of }
import ../testing/storing { saved_design }
import ../testing/visiting { choose, items_of, open_city, reload, title }

with test_tabs

test "a double-click on a gallery picture keeps both paintings" {
  set_time_limit(5m)
  tab = open_city(size: (1280, 800))
  paint_line(tab, :red, at(2, 4), at(2, 4), brush_size: 1)
  paint_line(tab, :gold, at(30, 10), at(30, 10), brush_size: 1)
  tab.click("Picture")
  tab.double_click("The Koi")
  expect title(tab) == "The Koi"
  reload(tab)
  kept = saved_design(tab)
  expect kept.painting == painting_of(:gold, [at(30, 10)])
  expect kept.earlier == painting_of(:red, [at(2, 4)])
}

test "a double-click in a menu cuts nothing, but later clicks and clicks elsewhere are strokes" {
  set_time_limit(5m)
  tab = open_city(size: (1280, 800))
  tab.click("Paint")
  tab.type("Brush size", "1")
  choose(tab, "Chains", "Straight up")
  tab.click("Cut")
  tab.click("Picture")
  owl = tab.bounding_box("The Owl")
  tab.double_click("The Owl")
  expect title(tab) == "The Owl" and saved_design(tab).routes == weaving.straight()

  wait(2s)
  spot =
    viewpoint_of(tab).point_under(vec2(F32(owl.x + owl.width / 2), F32(owl.y + owl.height / 2)))
  click_at(tab, spot)
  var cut = weaving.straight()
  cut.lead(layout.spot_at(spot)?.window() else panic("the menu covered no window"), :nowhere)
  expect saved_design(tab).routes == cut

  choose(tab, "Picture", "Blank canvas")
  dabs = [at(2, 4), at(3, 4)]
  for window in dabs { click_on(tab, window) }
  for left in [2, 1, 0] {
    expect saved_design(tab).painting == painting_of(:gold, dabs[..left])
    tab.click("Undo")
  }
}

// The design, the tool, paper and brush, and whether anything is open.
fn state_of(tab: BrowserTab) -> (Design, Text, Int) {
  controls = tab.screen().lines().filter(line => line.contains("[") or line.contains("<"))
  (saved_design(tab), controls.join("\n"), tab.count(css("[role=menu], dialog")))
}

test "whatever a click closes, the other half of a double-click does nothing" {
  set_time_limit(12m)
  hand = each(Hand.mouse, Hand.finger)

  // On a phone, the menus lie over the toolbar as well as the city.
  tab = if hand == :mouse { open_city() } else { open_city(size: (390, 800), has_touch: true) }
  tab.click("Pause or play")
  choose(tab, "Chains", "Straight up")
  for paper in [Color.red, Color.gold] { paint_line(tab, paper, at(2, 4), at(2, 4)) }

  // Up close, there are windows under all that opens.
  for _ in 0..3 { tab.press("i") }
  var closers: List<(Text, Text)> = [("How it works", "Close"), ("Loading sheet", "Close")]
  for menu in ["Picture", "Chains"] {
    for item in items_of(tab, menu) { closers.push((menu, item)) }
  }

  var spoilers = List<Text>()
  for k, (opener, closer) in closers {
    tab.press(["p", "c"][k % 2])
    tab.click(opener)
    (x, y) = hand.click(tab, closer)
    once = state_of(tab)

    // Some are slow, and no hand is quite steady.
    wait([0ms, 150ms, 450ms][k % 3])
    hand.click_pixel(tab, x + (if hand == :mouse { 4.0 } else { 20.0 }), y)
    if state_of(tab) != once { spoilers.push("{opener}: {closer}") }
    tab.press("escape")
    wait(1s)
  }

  expect spoilers.join(", ") == ""
}

test "a double-click on an item over the brush's slider leaves the brush alone" {
  set_time_limit(5m)
  tab = open_city(size: (800, 700), has_touch: true)
  tab.click("Paint")
  slider = tab.bounding_box("Brush size")
  (x, y) = (slider.x + slider.width - 8, slider.y + slider.height / 2)
  for hand in [Hand.mouse, Hand.finger] {
    tab.click("Picture")
    expect tab.bounding_box("Blank canvas").overlaps(slider)
    for _ in 0..2 { hand.click_pixel(tab, x, y) }
    expect tab.value("Brush size") == "2"
    wait(1s)
  }

  Hand.finger.click_pixel(tab, x, y)
  expect tab.value("Brush size") == "5"
}

test "a double-click outside a dialog only closes it" {
  set_time_limit(5m)
  tab = open_city()
  for label in ["Cut", "How it works"] { tab.click(label) }
  help = tab.bounding_box(css("dialog"))
  (x, y) = pixel_of(viewpoint_of(tab), layout.center_of(at(2, 4)))
  tab.point_at(css("dialog"), x - help.x, y - help.y)
  tab.pointer_down()
  tab.pointer_up()
  Hand.mouse.click_pixel(tab, x, y)
  expect tab.count(css("dialog")) == 0 and saved_design(tab) == Design()
}

test "a dialog that's opened by a key after a double-click still takes clicks" {
  set_time_limit(5m)
  tab = open_city()
  tab.click("Picture")
  tab.double_click("The Owl")
  wait(1s)
  tab.press("l")
  tab.click("Close")
  expect tab.count(css("dialog")) == 0
}

test "a press that's later or farther off than a double-click is a stroke" {
  set_time_limit(5m)
  tab = open_city()
  tab.click("Cut")
  for (hand, pause, distance) in [
    (Hand.mouse, 550ms, 0.0),
    (Hand.mouse, 0ms, 10.0),
    (Hand.finger, 550ms, 0.0),
    (Hand.finger, 0ms, 36.0),
  ] {
    tab.click("Picture")
    (x, y) = hand.click(tab, "Sunrise")
    wait(pause)
    hand.click_pixel(tab, x + distance, y)
    expect saved_design(tab) != Design()
    tab.click("Undo")
    expect saved_design(tab) == Design()
  }
}

test "a click outside an open menu only closes it, and the next is a stroke, however soon" {
  set_time_limit(5m)
  hand = each(Hand.mouse, Hand.finger)
  tab = open_city(has_touch: hand == :finger)
  choose(tab, "Chains", "Straight up")
  choose(tab, "Picture", "Blank canvas")
  tab.type("Brush size", "1")
  (x, y) = pixel_of(viewpoint_of(tab), layout.center_of(at(2, 4)))

  // With no pause between them, the two clicks are a double-click.
  for pause in [1s, 0s] {
    tab.click("Picture")
    expect tab.count(role(:menu)) == 1
    hand.click_pixel(tab, x, y)
    expect tab.count(role(:menu)) == 0 and saved_design(tab).painting == all_in(:midnight)
    wait(pause)
    hand.click_pixel(tab, x, y)
    expect saved_design(tab).painting == painting_of(:gold, [at(2, 4)])
    tab.click("Undo")
  }
}
