// The loading sheet: which lantern goes in at each door on each beat of the evening's first show.
// Its lines and totals are all worked out from one list of lanterns for each door.
import csv
import ./rules/color { Color }
import ./rules/loading { Picture }
import ./rules/rehearsal { Entry }
import ./rules/routes { Routes }
import ./rules/show { Show }
import ./rules/skyline { Column, WindowId, column_count }

// A lantern's place in the formed picture.
pub data Goal { window: WindowId, paper: Color }

// `beat` is the one on which it goes in, counted from 1. A spare has no goal.
pub data Lantern { beat: Int, goal: Goal? }

// A run of one paper on consecutive beats, or of spares if `paper` is none.
pub data Line { key first: Int, last: Int, paper: Color? }

pub data Door { key number: Int, column: Column, name: Text, lanterns: List<Lantern> }

// The picture forms on `beat`.
pub data Sheet { title: Text, beat: Int, doors: List<Door>, out_of_reach: Int }

pub fn Sheet.new(title: Str, routes: Routes, picture: Picture) -> Sheet {
  show = Show(routes, picture)
  var doors = List<Door>()
  for column in 0..column_count {
    if not routes.offices[column].has_street_door { continue }
    (number, name) = (routes.door_number(column), routes.door_name(column))
    doors.push(Door { number, column, name, lanterns: lanterns_at(show, column) })
  }

  Sheet { title, beat: show.announced_beat(), doors, out_of_reach: show.out_of_reach() }
}

fn lanterns_at(show: Show, door: Column) -> List<Lantern> {
  var lanterns = List<Lantern>()
  for beat, passing in show.rehearsal.passings {
    if passing.sources[door] != :street { continue }
    place = show.rehearsal.last_place_of(Entry { door, beat })
    goal = place.map(window => Goal { window, paper: show.picture[window] })
    lanterns.push(Lantern { beat: beat + 1, goal })
  }

  lanterns
}

pub fn Lantern.paper(self) -> Color? { @goal?.paper }

pub fn Sheet.lantern_count(self) -> Int { @doors.sum(door => door.lanterns.size) }

// How many lanterns are of this paper, or are spares if it's none.
pub fn Sheet.count_of(self, paper: Color?) -> Int {
  @doors.sum(door => door.lanterns.count(lantern => lantern.paper() == paper))
}

pub fn Door.lines(self) -> List<Line> {
  var lines = List<Line>()
  for lantern in @lanterns {
    (beat, paper) = (lantern.beat, lantern.paper())
    if lines.last() is some(line) and line.paper == paper and line.last + 1 == beat {
      lines[lines.size - 1].last = beat
    } else {
      lines.push(Line { first: beat, last: beat, paper })
    }
  }

  lines
}

pub fn Line.count(self) -> Int { @last - @first + 1 }

pub fn Line.beats(self) -> Text {
  if @first == @last { "Beat {@first}" } else { "Beats {@first}–{@last}" }
}

pub fn name_of(paper: Color?) -> Str { paper?.name else "spare" }

pub fn Sheet.caption(self) -> Text { "{@title}, beat {@beat}" }

// Columns and floors count from 1 here. No cell is text that a person wrote.
pub fn Sheet.to_csv(self) -> Text {
  var file = csv.Writer.for_programs(',', line_ending: :lf)
  file.write_row(["door", "column", "beat", "paper", "window_column", "window_floor"])
  for door in @doors {
    for lantern in door.lanterns {
      for number in [door.number, door.column + 1, lantern.beat] { file.write_cell("{number}") }
      file.write_cell(name_of(lantern.paper()))
      file.write_cell(lantern.goal.map(goal => "{skyline.column_of(goal.window) + 1}") else "")
      file.write_cell(lantern.goal.map(goal => "{skyline.floor_of(goal.window) + 1}") else "")
      file.end_row()
    }
  }

  file.take_text()
}
