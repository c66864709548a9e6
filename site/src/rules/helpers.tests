import ./color { Color }
import ./loading { Picture }
import ./show { Show }
import ./routes { Routes }
import ./skyline { Column, WindowId }

pub fn at(column: Int, floor: Int) -> WindowId {
  skyline.window_at(column, floor) else panic("there's no such window")
}

// Routes that go straight from the street to the roof in these columns.
pub fn shafts(columns: [Column]) -> Routes {
  var laid = Routes()
  for column in columns {
    laid.add_chain(List.filled_by(skyline.height_of(column), floor => at(column, floor)))
  }

  laid
}

pub fn all_in(color: Color) -> Picture { List.filled(skyline.grid_size, color) }

// A picture in which no two neighbors have the same color.
pub fn motley() -> Picture {
  List.filled_by(skyline.grid_size, window => Color.all[window % Color.all.size])
}

pub fn play_out(edit show: Show) {
  while show.beats_left() > 0 { show.play_beat() }
}
