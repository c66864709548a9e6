// What a drag across the city does to a design.
import shading { Vec2 }
import ../rules/color { Color }
import ../rules/loading { Picture }
import ../rules/routes { Routes, Way }
import ../rules/skyline
import ./design { Design }
import ../layout { Spot }

// A quick drag is filled in with points this far apart, so that it skips no window.
const point_spacing: F32 = 0.2

// A route only turns in at a window if it comes this near the middle, which lets it go diagonally.
const snap_distance: F32 = 0.42

pub type Nib = paint(color: Color, radius: F32) | route | fork | cut

// `spot` is where the route that's being drawn has got to.
pub type Stroke { nib: Nib, point: Vec2, spot: Spot? }

pub fn Stroke.new(nib: Nib, point: Vec2) -> Stroke {
  Stroke { nib, point, spot: layout.spot_at(point) }
}

pub fn Stroke.extend(edit self, edit design: Design, to: Vec2) {
  // The brush only changes Your Picture, and the other tools only change the routes.
  claim (@nib is :paint(_, _)) == (old @nib is :paint(_, _))
  claim if @nib is :paint(_, _) {
    identical(design, Design { ..old design, painting: design.painting })
  } else {
    identical(design, Design { ..old design, routes: design.routes })
  }

  count = ((to - @point).length() / point_spacing).ceil().to_int_clamped(1, 1000)
  for k in 1..=count {
    point = @point.mix(to, F32(k) / F32(count))
    if k < count and is_at_a_corner(point) { continue }
    match @nib {
      :paint(color, radius) => if edit design.painting is some(picture) {
        dab(edit picture, point, color, radius)
      }
      :route | :fork => @draw_route(edit design.routes, point)
      :cut => cut(edit design.routes, point)
    }
  }

  @point = to
}

// Four windows meet at a corner, and a diagonal stroke only means two of them.
fn is_at_a_corner(point: Vec2) -> Bool {
  spot = layout.spot_at(point) else return false
  from_middle = (point - spot.center()).abs()
  min(from_middle.x, from_middle.y) > snap_distance
}

fn dab(edit picture: Picture, point: Vec2, color: Color, radius: F32) {
  middle = layout.spot_at(point) else return
  reach = radius.to_int_clamped(0, skyline.column_count)
  for column in middle.column - reach..=middle.column + reach {
    for floor in middle.floor - reach..=middle.floor + reach {
      window = skyline.window_at(column, floor) else continue
      if (layout.center_of(window) - middle.center()).length() <= radius { picture[window] = color }
    }
  }
}

fn cut(edit routes: Routes, point: Vec2) {
  if layout.spot_at(point)?.window() is some(window) { routes.lead(window, :nowhere) }
  if layout.doorway_at(point) is some(column) { routes.set_street_door(column, false) }
}

fn Stroke.draw_route(edit self, edit routes: Routes, point: Vec2) {
  goal = layout.spot_at(point) else return
  if is_among_windows(goal) and (goal.center() - point).length() > snap_distance { return }

  var from = @spot else goal
  while from != goal {
    next = from.toward(goal)
    @join(edit routes, from, next)
    from = next
  }

  @spot = goal
}

// The sky counts where it's beside a window, since a diagonal route brushes it at a step in a roof.
fn is_among_windows(spot: Spot) -> Bool {
  [-1, 0, 1].any(across => skyline.window_at(spot.column + across, spot.floor) is not none)
}

// A route that comes up from the street opens a door there, and so does one that leaves by a roof.
fn Stroke.join(edit self, edit routes: Routes, from: Spot, to: Spot) {
  if from.floor < 0 and to.window() is some(first) { routes.set_street_door(first, true) }
  giver = from.window() else return
  way = if to.window() is some(next) { Way.to(next) } else { Way.roof_door }
  if @nib == :fork { routes.fork(giver, way) } else { routes.lead(giver, way) }

  // A stroke forks only where it starts, and goes on as a plain route.
  @nib = :route
}
