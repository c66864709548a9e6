// How a door's lines are shared out for printing.
import ./sheet { Line }

// This many lines fit upright Letter or A4 in three columns, under a heading and every reminder.
const lines_per_page = 108

// A door that stays shut has a page to say so.
pub fn pages_of(lines: [Line]) -> List<List<Line>> {
  claim result.flat_map(page => page) == lines
  claim every page in result { page.size <= lines_per_page }
  claim result.size == max(lines.size.ceil_div(lines_per_page), 1)

  var pages = List<List<Line>>(), done = 0
  while lines.size - done > lines_per_page {
    pages.push(lines[done..done + lines_per_page])
    done += lines_per_page
  }

  pages.push(lines[done..])
  pages
}
