import ./routes { Routes }
import ./skyline { Column, WindowId }

pub fn at(column: Int, floor: Int) -> WindowId {
  skyline.window_at(column, floor) else panic("there's no such window")
}

// Routes that go straight from the street to the roof in these columns.
pub fn shafts(columns: [Column]) -> Routes {
  var laid = Routes()
  for column in columns {
    laid.add_chain(List.filled_by(skyline.height_of(column), floor => at(column, floor)))
  }

  laid
}
