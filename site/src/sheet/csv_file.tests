import ../design/design { Design }
import ../festival { Festival }
import ../journey
import ../rules/helpers { at }
import ../rules/skyline { WindowId }
import ./sheet { figures_of, gold_line }

test "the gold line's file" {
  text = text_of(gold_line())
  rows = text.split('\n').list()
  expect rows.size == 3529 + 1 and rows[3529] == "" and not text.has('\r')
  expect rows[0] == "door,column,beat,paper,window_column,window_floor"
  expect rows[1] == "1,1,1,spare,," and rows[36] == "1,1,36,midnight,1,14"
  expect rows[3528] == "72,72,49,midnight,72,1"
  expect rows.first_where(row => row.contains("gold")) == "31,31,39,gold,31,11"
}

test "each window's row has what the Watch tool says of it, in the evening's first show" {
  festival = Festival(Design())
  sheet = Sheet("", festival.design.routes, festival.picture())
  expect figures_of(sheet) == [137, 27, 3699, 1905, 0]

  var seen = List<WindowId>()
  for row in text_of(sheet).lines()[1..] {
    [door, _, beat, paper, column, floor] = row.split(',').list() else panic("that isn't a row")
    if paper == "spare" { continue }
    window = at((column.to_int() else 0) - 1, (floor.to_int() else 0) - 1)
    told = journey.describe(festival.show, window).replace("went", "goes")
    expect told == "This window's {paper} lantern goes in at door {door} on beat {beat}."
    seen.push(window)
  }

  expect seen.sorted() == skyline.windows
}
