// The loading sheet as a file, with a row for each lantern.
import csv
import ../rules/skyline
import ./sheet { Sheet }
import ./wording

pub fn name_of(sheet: Sheet) -> Text { "{wording.caption_of(sheet)}.csv" }

// Columns and floors count from 1 here. No cell is text that a person wrote.
pub fn text_of(sheet: Sheet) -> Text {
  var file = csv.Writer.for_programs(',', line_ending: :lf)
  file.write_row(["door", "column", "beat", "paper", "window_column", "window_floor"])
  for door in sheet.doors {
    for lantern in door.lanterns {
      for number in [door.number, door.column + 1, lantern.beat] { file.write_cell("{number}") }
      file.write_cell(wording.name_of(lantern.paper()))
      file.write_cell(lantern.goal.map(goal => "{skyline.column_of(goal.window) + 1}") else "")
      file.write_cell(lantern.goal.map(goal => "{skyline.floor_of(goal.window) + 1}") else "")
      file.end_row()
    }
  }

  file.take_text()
}
