// The pictures that the festival shows by itself. Each gives the color at a point, where x runs
// from about -38 to 38 across the city, and y counts floors up from the street.
import shading { Vec2, vec2 }
import ./creatures
import ./emblems
import ../layout
import ../rules/color { Color }
import ../rules/loading { Picture }
import ../rules/skyline

pub table Subject | title: Str {
  koi             | "The Koi"
  butterfly       | "The Butterfly"
  sunrise         | "Sunrise"
  owl             | "The Owl"
  lotus           | "The Lotus"
  dragon          | "The Dragon"
  rainbow         | "After the Rain"
  heart           | "The Flying Heart"
}

pub fn Subject.next(self) -> Subject { Subject.all[(Int(self) + 1) % Subject.all.size] }

pub fn Subject.picture(self) -> Picture {
  List.filled_by(skyline.grid_size, window => {
    @color_at(vec2(layout.center_of(window).x, F32(skyline.floor_of(window))))
  })
}

fn Subject.color_at(self, at: Vec2) -> Color {
  match self {
    :koi => creatures.koi(at)
    :butterfly => creatures.butterfly(at)
    :sunrise => emblems.sunrise(at)
    :owl => creatures.owl(at)
    :lotus => emblems.lotus(at)
    :dragon => creatures.dragon(at)
    :rainbow => emblems.rainbow(at)
    :heart => emblems.heart(at)
  }
}
