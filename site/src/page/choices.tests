import shading { vec2 }
import test_tabs { css, open_tab, wait }
import ../design/weaving
import ../layout
import ../rules/helpers { at, painting_of }
import ../testing/hands { click_at, click_on, paint_line }
import ../testing/looking { viewpoint_of }
import ../testing/storing { saved_design }
import ../testing/visiting { choose, open_city, reload, title }

with test_tabs

test "removing the chains puts every window out of reach, and can be undone and redone" {
  set_time_limit(5m)
  tab = open_city()
  choose(tab, "Chains", "Remove them all")
  wait(1s)
  expect tab.is_visible("1,794 windows out of reach")
  tab.click("Undo")
  wait(1s)
  expect not tab.has_text(css("main"), "out of reach") and tab.is_disabled("Undo")
  tab.click("Redo")
  wait(1s)
  expect tab.is_visible("1,794 windows out of reach")
}

test "a storm does damage, which new chains put right" {
  set_time_limit(5m)
  tab = open_city()
  choose(tab, "Chains", "Let a storm break some")
  wait(1s)
  expect tab.has_text(css("main"), "out of reach")
  choose(tab, "Chains", "Weave anew")
  wait(1s)
  expect not tab.has_text(css("main"), "out of reach")
}

test "choosing from the gallery doesn't lose a painting for good" {
  set_time_limit(5m)
  tab = open_city()
  choose(tab, "Picture", "Blank canvas")
  choose(tab, "Picture", "The Owl")
  expect title(tab) == "The Owl"
  tab.click("Undo")
  expect title(tab) == "Your Picture"
}

test "a double-click on a gallery picture keeps both paintings" {
  set_time_limit(5m)
  tab = open_city(size: (1280, 800))
  paint_line(tab, :red, at(2, 4), at(2, 4), brush_size: 1)
  paint_line(tab, :gold, at(30, 10), at(30, 10), brush_size: 1)
  tab.click("Picture")
  tab.double_click("The Koi")
  expect title(tab) == "The Koi"
  reload(tab)
  kept = saved_design(tab)
  expect kept.painting == painting_of(:gold, [at(30, 10)])
  expect kept.earlier == painting_of(:red, [at(2, 4)])
}

test "a double-click in a menu cuts nothing, but later clicks and clicks elsewhere are strokes" {
  set_time_limit(5m)
  tab = open_city(size: (1280, 800))
  tab.click("Paint")
  tab.type("Brush size", "1")
  choose(tab, "Chains", "Straight up")
  tab.click("Cut")
  tab.click("Picture")
  owl = tab.bounding_box("The Owl")
  tab.double_click("The Owl")
  expect title(tab) == "The Owl" and saved_design(tab).routes == weaving.straight()

  wait(2s)
  spot =
    viewpoint_of(tab).point_under(vec2(F32(owl.x + owl.width / 2), F32(owl.y + owl.height / 2)))
  click_at(tab, spot)
  var cut = weaving.straight()
  cut.lead(layout.spot_at(spot)?.window() else panic("the menu covered no window"), :nowhere)
  expect saved_design(tab).routes == cut

  choose(tab, "Picture", "Blank canvas")
  dabs = [at(2, 4), at(3, 4)]
  for window in dabs { click_on(tab, window) }
  for left in [2, 1, 0] {
    expect saved_design(tab).painting == painting_of(:gold, dabs[..left])
    tab.click("Undo")
  }
}
