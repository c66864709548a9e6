import test_tabs { BrowserTab, wait }
import ../design/design { Design }
import ../festival { Festival }
import ../testing/looking { brightness_at, draw }
import ../testing/visiting { open_city }

// How many of the points along a line are lit.
fn count_lit(tab: BrowserTab, from: Vec2, to: Vec2) -> Int {
  List.filled_by(24, k => from.mix(to, F32(k) / 24)).count(point => brightness_at(tab, point) > 150)
}

test "lanterns wait on the river, and rise from the roofs" with test_tabs {
  set_time_limit(12m)
  offices = Design().routes.offices
  door = layout.street_door(
    skyline.windows.first_where(it => it > 34 and offices[it].has_street_door) else 0
  )
  roof = layout.roof_door(skyline.windows.first_where(it => offices[it].even == :roof_door) else 0)

  tab = open_city()
  wait(3s)
  draw(tab)
  expect count_lit(tab, door + vec2(0, 1.5), door + vec2(0, 3.5)) > 5

  // The same fifteen frames, played here, say which large, bright lanterns are clear of the roofs.
  var model = Festival(Design()), found = 0
  for _ in 0..15 { model.advance(0.25) }
  for released in model.released {
    lantern = aloft(released, model.time)
    has_risen = lantern.at.y < layout.roof_door(released.window).y - 2
    if has_risen and lantern.scale > 0.45 and released.color is :white | :gold | :lime | :sky {
      expect brightness_at(tab, lantern.at) > 150
      found += 1
    }
  }

  expect found > 2

  // Nothing comes or goes while a picture is held.
  wait(11s)
  draw(tab)
  expect count_lit(tab, door + vec2(0, 1.5), door + vec2(0, 3.5)) == 0
  expect count_lit(tab, roof - vec2(0, 0.7), roof - vec2(0, 2.5)) == 0
}
