// The designer's view of the city: its picture, its routes, and what needs repair.
import shading { Rgba, Vec2, rgba, sin }
import ../layout { center_of }
import ../rules/loading { Picture }
import ../rules/routes { Routes, Way }
import ../rules/show { Show }
import ../rules/skyline { WindowId }
import ./marks { Mark }
import ./stage { Stage, light_of }

const blind = rgba(0.002, 0.004, 0.014, 0.85)
const plain_route = rgba(0.3, 0.38, 0.6, 1)
const fork = rgba(1, 0.6, 0.03, 1)
const merge = rgba(0.06, 0.6, 1, 1)
const dead_end = rgba(1, 0.02, 0.02, 1)
const loose_start = rgba(0.35, 0.85, 0.04, 1)

pub fn unreachable(show: Show, stage: Stage) -> List<Mark> {
  color = rgba(1, 0.2, 0.45, 0.8 + sin(stage.time * 3) * 0.2)
  skyline.windows
    .filter(window => not show.is_reachable[window])
    .map(window => Mark.around(:outline, center_of(window), 0.42, color))
}

pub fn intended(picture: Picture) -> List<Mark> {
  skyline.windows.map(
    window => Mark.around(
      :tile,
      center_of(window),
      0.46,
      light_of(picture[window]).with_alpha(0.95),
    )
  )
}

pub fn brush(at: Vec2, radius: F32) -> Mark {
  Mark.around(:ring, at, radius + 0.2, rgba(1, 1, 1, 0.9))
}

// Where the keys are. It's edged with dark to show over any picture, and has a dot during a stroke.
pub fn cursor(at: Vec2, is_drawing: Bool) -> List<Mark> {
  white = rgba(1, 1, 1, 1)
  var marks = [0.8, 1.0].map(radius => Mark.around(:ring, at, F32(radius), blind))
  marks.push(Mark.around(:ring, at, 0.9, white))
  if is_drawing {
    marks += [Mark.around(:line, at, 0.3, blind), Mark.around(:line, at, 0.2, white)]
  }

  marks
}

// Blinds dim the lanterns, so that the routes can be read over them.
pub fn blinds() -> List<Mark> {
  skyline.windows.map(window => Mark.around(:tile, center_of(window), 0.55, blind))
}

pub fn route_map(routes: Routes, stage: Stage) -> List<Mark> {
  var map = List<Mark>(), ways_in = List.filled(skyline.grid_size, 0)
  for window in skyline.windows {
    office = routes.offices[window]
    if office.has_street_door {
      map.push(arrow(layout.street_door(window), center_of(window), plain_route))
      ways_in[window] += 1
    }

    for way in office.ways() {
      color = if office.is_fork() { fork } else { plain_route }
      map.push(arrow(center_of(window), end_of(window, way), color))
      if way is :to(next) { ways_in[next] += 1 }
    }
  }

  throb = 0.5 + sin(stage.time * 5) * 0.08
  for window in skyline.windows {
    (at, office) = (center_of(window), routes.offices[window])
    if ways_in[window] > 1 { map.push(Mark.around(:line, at, 0.17, merge)) }
    if ways_in[window] == 0 {
      if office.ways() != [:nowhere] { map.push(Mark.around(:ring, at, throb, loose_start)) }
    } else if office.ways().has(:nowhere) {
      map.push(Mark.around(:cross, at, throb + 0.15, dead_end))
    }
  }

  map
}

fn end_of(from: WindowId, way: Way) -> Vec2 {
  match way {
    :nowhere => center_of(from)
    :to(next) => center_of(next)
    :roof_door => layout.roof_door(from)
  }
}

fn arrow(from: Vec2, to: Vec2, color: Rgba) -> Mark {
  Mark { shape: :arrow, from, to, radius: 0.2, color }
}
