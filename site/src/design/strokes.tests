import shading { vec2 }
import ../rules/helpers { all_in, at, shafts }
import ../rules/routes { Office }

// Drags through the spots at these columns and floors.
fn drag(edit design: Design, nib: Nib, spots: [(Int, Int)]) {
  points = spots.map(((column, floor)) => Spot { column, floor }.center())
  var stroke = Stroke(nib, points[0])
  for point in points { stroke.extend(edit design, point) }
}

test "every window is found under its own center" {
  expect skyline.windows.all(window => layout.spot_at(layout.center_of(window))?.window() == window)
}

test "one drag from the river to the sky lays a route with both its doors" {
  var design = Design { routes: Routes() }
  drag(edit design, :route, [(2, -5), (2, 20)])
  expect design.routes == shafts([2])
}

test "a route can go diagonally, and across an alley" {
  var design = Design { routes: Routes() }, expected = Routes()
  drag(edit design, :route, [(2, 2), (4, 4), (6, 4)])
  expected.lead_along([at(2, 2), at(3, 3), at(4, 4), at(5, 4), at(6, 4)])
  expect design.routes == expected
}

test "a route can go diagonally up or down a step in the roofs" {
  (from, to) = each(((6, 18), (7, 19)), ((7, 19), (6, 18)))
  var design = Design { routes: Routes() }
  drag(edit design, :route, [from, to])
  expect design.routes.offices[at(from.0, from.1)].ways() == [:to(at(to.0, to.1))]
}

// The routes that an unsteady hand draws in an empty city, by a drag between two points.
fn drawn_between(from: Vec2, to: Vec2, slip: Vec2) -> Routes {
  var design = Design { routes: Routes() }, stroke = Stroke(:route, from + slip)
  for k in 0..=12 { stroke.extend(edit design, from.mix(to, F32(k) / 12) + slip) }
  design.routes
}

test "every way and door that a window can have is drawn by a drag along it, and nothing else is" {
  slip = each(vec2(0, 0), vec2(0.15, 0.15), vec2(0.15, -0.15), vec2(-0.15, -0.15))
  for window in skyline.windows {
    (column, floor) = (skyline.column_of(window), skyline.floor_of(window))
    here = layout.center_of(window)
    for k in 0..9 {
      next = skyline.window_at(column + k % 3 - 1, floor + k / 3 - 1) else continue
      var joined = Routes()
      joined.lead(window, :to(next))
      expect drawn_between(here, layout.center_of(next), slip) == joined
    }

    var with_door = Routes()
    if floor == 0 {
      with_door.set_street_door(window, true)
      expect drawn_between(layout.street_door(window), here, slip) == with_door
    } else if skyline.is_under_roof(window) {
      with_door.lead(window, :roof_door)
      expect drawn_between(here, layout.roof_door(window), slip) == with_door
    }
  }
}

test "a fork branches at its first window only" {
  var design = Design { routes: shafts([0, 1]) }
  drag(edit design, :fork, [(0, 4), (2, 4)])
  expect design.routes.offices[at(0, 4)] == Office { even: :to(at(0, 5)), odd: :to(at(1, 4)) }
  expect design.routes.offices[at(1, 4)] == Office { even: :to(at(2, 4)), odd: :to(at(2, 4)) }
}

test "cutting along a route removes it and its doors, and leaves its neighbor" {
  var design = Design { routes: shafts([2, 3]) }
  drag(edit design, :cut, [(2, 13), (2, -1)])
  expect design.routes == shafts([3])
}

test "a cut or a fine brush that goes straight from a window to its neighbor takes no third" {
  whole = shafts(List.filled_by(skyline.column_count, column => column))
  for window in skyline.windows {
    (column, floor) = (skyline.column_of(window), skyline.floor_of(window))
    for across in -1..=1 {
      next = skyline.window_at(column + across, floor + 1) else continue
      var design = Design { routes: whole, painting: all_in(:midnight) }
      var routes = copy whole, painting = all_in(:midnight)
      for nib in [Nib.cut, Nib.paint(:red, 0.5)] {
        drag(edit design, nib, [(column, floor), (column + across, floor + 1)])
      }

      for taken in [window, next] {
        routes.lead(taken, :nowhere)
        painting[taken] = :red
      }

      expect design == Design { routes, painting }
    }
  }
}

test "a fine brush paints a line one window wide, and a broad one a round dab" {
  var design = Design { routes: Routes(), painting: all_in(:midnight) }
  drag(edit design, :paint(:red, 0.5), [(3, 5), (6, 5)])
  drag(edit design, :paint(:gold, 2.5), [(35, 9)])
  picture = design.painting else panic("the painting is gone")
  expect skyline.windows.filter(window => picture[window] == :red)
    == [at(3, 5), at(4, 5), at(5, 5), at(6, 5)]
  expect picture.count(color => color == :gold) == 21
}

test "a storm cuts three routes, if there are any" {
  var design = Design { routes: shafts([0]) }, bare = Design { routes: Routes() }
  design.raise_storm(7)
  bare.raise_storm(7)
  expect design.routes.offices.count(office => office.even != :nowhere) == 14 - 3
  expect bare.routes == Routes()
}
