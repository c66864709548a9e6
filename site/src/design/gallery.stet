// The pictures that the festival shows by itself. Each gives the color at a point, where x runs
// from about -38 to 38 across the city, and y counts floors up from the street.
import shading { Vec2, abs, sin, vec2 }
import ../layout
import ../rules/color { Color }
import ../rules/loading { Picture }
import ../rules/skyline

pub table Subject | title: Str {
  sunrise         | "Sunrise"
}

pub fn Subject.next(self) -> Subject { Subject.all[(Int(self) + 1) % Subject.all.size] }

pub fn Subject.picture(self) -> Picture {
  List.filled_by(skyline.grid_size, window => {
    @color_at(vec2(layout.center_of(window).x, F32(skyline.floor_of(window))))
  })
}

fn Subject.color_at(self, at: Vec2) -> Color {
  match self {
    :sunrise => sunrise(at)
  }
}

fn sunrise(at: Vec2) -> Color {
  if at.y < 6.5 {
    if abs(at.x + sin(at.y * 2.4) * 2) < 2 + at.y { return :orange }
    return if sin(at.x * 0.5 + at.y * 2.1) > 0.6 { :sky } else { :blue }
  }

  from_sun = at - vec2(0, 7)
  if from_sun.length() < 5.2 { return :white }
  if from_sun.length() < 9.2 { return :gold }
  if sin(from_sun.y.atan2(from_sun.x) * 17) < 0 {
    return if from_sun.length() < 15 { :red } else { :violet }
  }

  if from_sun.length() < 20 { :gold } else { :orange }
}
