import shading { Vec2, vec2 }
import test_tabs { BoundingBox, BrowserTab, css, role, wait }
import ../layout { roof_door, street_door }
import ../rules/helpers { at }
import ../rules/skyline { Column }
import ../testing/hands { point_at, slide, touch }
import ../testing/looking { pixel_of, viewpoint_of }
import ../testing/visiting { choose, open_city }
import ../viewpoint { Viewpoint }
import ./tools { Tool }

with test_tabs

test "the countdown follows a pause, a step and a hurry" {
  set_time_limit(5m)
  tab = open_city()
  tab.click("Pause or play")
  wait(1s)
  expect tab.texts(role(:timer)) == ["On beat 137, 71 to go"]
  tab.press(".")
  wait(1s)
  expect tab.texts(role(:timer)) == ["On beat 137, 70 to go"]
  tab.click("Hurry to the picture")
  wait(4s)
  expect tab.texts(role(:timer)) == ["Beat 137: now!"] and tab.is_visible("The Koi")
  wait(5s)
  expect tab.is_visible("The Butterfly")
}

test "the help opens and closes" {
  set_time_limit(5m)
  tab = open_city()
  tab.click("How it works")
  expect tab.has_text(role(:dialog), "Hurry to the picture")
  expect tab.has_text(role(:dialog), "A fork sends its lanterns down its two branches by turns")
  expect tab.has_text(role(:dialog), "and passes over none for good")
  expect tab.has_text(
    role(:dialog),
    "a third drops the earlier one, and only Undo brings that back",
  )
  expect tab.has_text(role(:dialog), "The Loading sheet plans one performance")
  expect tab.has_text(role(:dialog), "Tick Fewer spares on the sheet to open doors late")
  expect tab.has_text(css(".shortcuts"), "Loading sheet")
  tab.click("Close")
  expect tab.count(role(:dialog)) == 0
}

fn roof_door_of(column: Column) -> Vec2 { roof_door(at(column, skyline.height_of(column) - 1)) }

// Each column's windows and doors, on the screen.
fn columns_in(fitted: Viewpoint) -> List<BoundingBox> {
  List.filled_by(skyline.column_count, column => {
    (left, top) = pixel_of(fitted, roof_door_of(column) - vec2(0.5, 0.55))
    (right, bottom) = pixel_of(fitted, street_door(column) + vec2(0.5, 0.6))
    BoundingBox { x: left, y: top, width: right - left, height: bottom - top }
  })
}

// Whether the city and these parts of the page are all on the screen, with none over the city.
fn is_city_clear_of(tab: BrowserTab, parts: Str) -> Bool {
  screen = tab.bounding_box(css("canvas"))
  (columns, boxes) = (columns_in(viewpoint_of(tab)), tab.bounding_boxes(css(parts)))
  (columns + boxes).all(box => {
    0.0 <= box.x <= screen.width - box.width and 0.0 <= box.y <= screen.height - box.height
  }) and boxes.all(box => not columns.any(column => column.overlaps(box)))
}

const controls = ".toolbar, .hint, button, input"

test "on a small phone, the whole city can be seen and drawn on" {
  set_time_limit(12m)
  size = each((844, 390), (915, 412), (667, 375), (320, 568))
  tab = open_city(size: size, has_touch: true)
  fitted = viewpoint_of(tab)
  for tool in ["Watch", "Paint", "Route", "Fork", "Cut"] {
    tab.tap(tool)
    point_at(tab, layout.center_of(at(35, 10)))
    expect is_city_clear_of(tab, controls) and viewpoint_of(tab) == fitted
  }

  tab.tap("Picture")
  menu = tab.bounding_box(role(:menu))
  expect tab.bounding_boxes(role(:menuitem)).all(item => item.overlaps(menu))
  expect 0.0 <= menu.y and menu.y + menu.height <= tab.bounding_box("Picture").y
  tab.press("escape")

  choose(tab, "Chains", "Remove them all")
  wait(1s)
  expect is_city_clear_of(tab, "h1, .announcement > *")
  touch(tab, street_door(35))
  slide(tab, roof_door_of(35))
  tab.finger_up()
  tab.tap("Loading sheet")
  expect tab.texts(css(".door h3")) == ["Door 1, in column 36"]
  expect tab.has_text(css(".summary"), "1,761 windows out of reach")
}

test "on any screen, no tool's controls or hints cover the city or move it" {
  set_time_limit(12m)
  tab = open_city(has_touch: each(true, false))
  tab.click("Pause or play")
  sideways = [(667, 375), (667, 481), (740, 601), (844, 481), (1024, 375), (1024, 601), (1366, 721)]
  upright = [(320, 568), (320, 721), (360, 601), (568, 568), (641, 721), (768, 1024)]

  var spoilers = Set<Text>()
  for (width, height) in sideways[..] + upright {
    tab.resize(width, height)
    fitted = viewpoint_of(tab)

    // The keys have a hint of their own, which shows while the city has the focus.
    for focused in ["Chimes", css("canvas")] {
      for tool in Tool.all {
        tab.press_in(focused, tool.name.first_bytes(1))
        if not is_city_clear_of(tab, controls) or viewpoint_of(tab) != fitted {
          spoilers.add("{width} by {height}")
        }
      }
    }
  }

  expect spoilers == Set()
}

test "a screen with room to spare keeps the city in the middle, with its sky and its river" {
  set_time_limit(5m)
  tab = open_city(has_touch: each(true, false))
  for (width, height, scale) in [(390, 800, 390.0 / 82), (1280, 800, 800.0 / 55)] {
    tab.resize(width, height)
    (x, y) = pixel_of(viewpoint_of(tab), vec2(10, 0))
    expect (x - F64(width) / 2 - 10 * scale).abs() < 0.01 and (y - 400 - 14.5 * scale).abs() < 0.01
  }
}

// The layouts of style.css, as a person could tell them apart. Paint has to be in hand.
fn layout_of(tab: BrowserTab) -> Text {
  margin = tab.bounding_box(css("h1")).x
  if margin > 20.0 { return "roomy" }
  if margin > 12.0 { return "narrow" }
  (hint, paintbox) = (tab.bounding_box(css(".hint")), tab.bounding_box(css(".tray .toolbar")))
  if hint.x + hint.width <= paintbox.x { "sideways" } else { "tight" }
}

test "each screen gets the layout that style.css gives for it" {
  set_time_limit(12m)
  has_touch = each(true, false)
  tab = open_city(has_touch: has_touch)
  tab.click("Paint")
  for (width, height, wanted) in [
    (1280, 800, "roomy"),
    (641, 601, "roomy"),
    (1024, 600, if has_touch { "sideways" } else { "roomy" }),
    (640, 601, "narrow"),
    (360, 800, "narrow"),
    (359, 800, "tight"),
    (559, 600, "tight"),
    (560, 600, "sideways"),
    (1023, 600, "sideways"),
    (1280, 480, "sideways"),
  ] {
    tab.resize(width, height)
    expect layout_of(tab) == wanted
    expect tab.has_text("Loading sheet", "Loading sheet") == (wanted == "roomy" and width >= 1024)
    for (menu, columns) in [("Picture", if wanted == "sideways" { 2 } else { 1 }), ("Chains", 1)] {
      tab.click(menu)
      lefts = tab.bounding_boxes(role(:menuitem)).map(item => item.x.to_int_clamped(0, 9999))
      expect Set.of(lefts).size == columns
      tab.press("escape")
    }
  }
}
