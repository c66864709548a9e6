// The words that the loading sheet has in common on the screen, on paper and in its file.
import ../rules/color { Color }
import ./sheet { Line, Sheet }

pub fn beats_of(line: Line) -> Text {
  if line.first == line.last { "Beat {line.first}" } else { "Beats {line.first}–{line.last}" }
}

pub fn name_of(paper: Color?) -> Str { paper?.name else "spare" }

pub fn caption_of(sheet: Sheet) -> Text {
  "{sheet.title}, beat {sheet.beat}" + (if sheet.left_out is none { "" } else { ", fewer spares" })
}
