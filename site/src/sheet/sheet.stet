// The loading sheet: which lantern goes in at each door on each beat of the evening's first show.
// Its lines and totals are all worked out from one list of lanterns for each door.
import ../rules/color { Color }
import ../rules/loading { Picture }
import ../rules/passing { Lanterns }
import ../rules/rehearsal { Entry, Rehearsal, trace_back_is_exact }
import ../rules/routes { Routes }
import ../rules/show { Show }
import ../rules/skyline { Column, WindowId, column_count }
import ../rules/turns

// A lantern's place in the formed picture.
pub data Goal { window: WindowId, paper: Color }

// `beat` is the one on which it goes in, counted from 1, so it's one more than its `Entry`'s. A
// spare has no goal.
pub data Lantern { beat: Int, goal: Goal? }

// A run of one paper on consecutive beats, or of spares if `paper` is none.
pub data Line { key first: Int, last: Int, paper: Color? }

pub data Door { key number: Int, column: Column, name: Text, lanterns: List<Lantern> }

// The picture forms on `beat`. `left_out` counts spares, and is none unless fewer were asked for.
pub data Sheet {
  title: Text,
  routes: Routes,
  beat: Int,
  doors: List<Door>,
  out_of_reach: Int,
  left_out: Int? = none,
}

pub fn Sheet.new(title: Str, routes: Routes, picture: Picture) -> Sheet {
  claim terminates
  claim never panics except [turns.run_out_of_beats, "deep recursion"]
  claim if Show(routes, picture) returns first { result.is_for(first) }

  show = Show(routes, picture)
  var doors = List<Door>()
  for column in 0..column_count {
    invariant doors.size == routes.offices[..column].count(office => office.has_street_door)

    // They're the street doors so far, from the left.
    invariant every door in doors {
      door.column < column and routes.offices[door.column].has_street_door
    }

    invariant every left in 0..column {
      if routes.offices[left].has_street_door {
        any door in doors { door.column == left }
      }
    }

    invariant every later in 0..doors.size {
      every earlier in 0..later { doors[earlier].column < doors[later].column }
    }

    // The doors so far are numbered in order, and each has its own lanterns.
    invariant every k, door in doors {
      door.number == k + 1
        and are_taken_in(show, door.column, door.lanterns, show.rehearsal.length())
    }

    if not routes.offices[column].has_street_door { continue }
    (number, name) = (routes.door_number(column), routes.door_name(column))
    doors.push(Door { number, column, name, lanterns: lanterns_at(show, column) })
  }

  Sheet { title, routes, beat: show.announced_beat(), doors, out_of_reach: show.out_of_reach() }
}

fn lanterns_at(show: Show, door: Column) -> List<Lantern> {
  claim are_taken_in(show, door, result, show.rehearsal.length())

  var lanterns = List<Lantern>()
  for beat, passing in show.rehearsal.passings {
    if passing.sources[door] != :street { continue }
    place = show.rehearsal.last_place_of(Entry { door, beat })
    goal = place.map(window => Goal { window, paper: show.picture[window] })
    lanterns.push(Lantern { beat: beat + 1, goal })
  }

  lanterns
}

pub fn Lantern.paper(self) -> Color? { @goal?.paper }

pub fn Sheet.lantern_count(self) -> Int { @doors.sum(door => door.lanterns.size) }

// How many lanterns are of this paper, or are spares if it's none.
pub fn Sheet.count_of(self, paper: Color?) -> Int {
  @doors.sum(door => door.lanterns.count(lantern => lantern.paper() == paper))
}

// The beat of the door's first line.
pub fn Door.opening(self) -> Int? { @lanterns.first()?.beat }

pub fn Door.lists(self, beat: Int) -> Bool { @lanterns.any(lantern => lantern.beat == beat) }

// Whether a beat is unlisted after the door's first line, in a show that ends on `last_beat`.
pub fn Door.must_wait(self, last_beat: Int) -> Bool {
  opening = @opening() else return false
  for beat in opening..=last_beat {
    if not @lists(beat) { return true }
  }

  false
}

pub fn Door.lines(self) -> List<Line> {
  // The lines spell out the door's lanterns, each exactly once, and no two could be joined.
  claim result.flat_map(spelled_out) == @lanterns.map(lantern => (lantern.beat, lantern.paper()))
  claim every line in result { line.first <= line.last }
  claim every k in 1..result.size {
    result[k - 1].paper != result[k].paper or result[k - 1].last + 1 != result[k].first
  }

  var lines = List<Line>()
  for done, lantern in @lanterns {
    invariant lines.flat_map(spelled_out) == @lanterns[..done].map(it => (it.beat, it.paper()))

    (beat, paper) = (lantern.beat, lantern.paper())
    if lines.last() is some(line) and line.paper == paper and line.last + 1 == beat {
      lines[lines.size - 1].last = beat
    } else {
      lines.push(Line { first: beat, last: beat, paper })
    }
  }

  lines
}

spec fn spelled_out(line: Line) -> [(Int, Color?)] {
  range_list(line.first, line.last + 1).map(beat => (beat, line.paper))
}

pub fn Line.count(self) -> Int { @last - @first + 1 }

// It has each street door once, from the left, with that door's lanterns.
pub spec fn Sheet.is_for(self, show: Show) -> Bool {
  @beat == show.announced_beat()
    and identical(@routes, show.rehearsal.routes)
    and (every column in 0..column_count {
      show.rehearsal.routes.offices[column].has_street_door
        == any door in @doors { door.column == column }
    })
    and (every later in 0..@doors.size {
      every earlier in 0..later { @doors[earlier].column < @doors[later].column }
    })
    and every k, door in @doors {
      door.number == k + 1
        and are_taken_in(show, door.column, door.lanterns, show.rehearsal.length())
    }
}

// These are just the lanterns that get in at a door in so many beats, each once and in order.
pub spec fn are_taken_in(show: Show, door: Column, lanterns: [Lantern], beats: Size) -> Bool {
  require beats <= show.rehearsal.length()

  (every lantern in lanterns { 1 <= lantern.beat <= beats and lantern.is_real(show, door) })
    and (every later in 0..lanterns.size {
      every earlier in 0..later { lanterns[earlier].beat < lanterns[later].beat }
    })
    and every beat in 0..beats {
      if show.rehearsal.passings[beat].sources[door] == :street {
        any lantern in lanterns { lantern.beat == beat + 1 }
      }
    }
}

// It gets in on its beat. It's a spare if it has flown by the end, and otherwise has the window
// that it's in then, and that window's color.
spec fn Lantern.is_real(self, show: Show, door: Column) -> Bool {
  require 1 <= @beat <= show.rehearsal.length()

  show.rehearsal.passings[@beat - 1].sources[door] == :street
    and @goal?.window
      == show.rehearsal.place_of(Entry { door, beat: @beat - 1 }, show.rehearsal.length())
    and if @goal is some(goal) { goal.paper == show.picture[goal.window] }
}

// The sheet's promise. `cities` has what the windows hold at the start and after each beat. The
// doorkeepers only have to get the papers right, so nothing is asked of the spares.
pub proof fn following_the_sheet_forms_the_picture(
  sheet: Sheet,
  show: Show,
  cities: [Lanterns],
  window: WindowId,
) {
  require show.first_beat == 0 and sheet.is_for(show) and cities.size == sheet.beat + 1
  require every beat, passing in show.rehearsal.passings {
    passing.accounts_for(cities[beat], cities[beat + 1])
  }

  require every door in sheet.doors {
    every lantern in door.lanterns {
      if lantern.paper() is some(paper) { cities[lantern.beat][door.column] == paper }
    }
  }

  claim if show.is_reachable[window] { cities[sheet.beat][window] == show.picture[window] }

  // The window's lantern came in by one of the sheet's doors, and so is on that door's list.
  entry = show.rehearsal.trace_back(window, sheet.beat) else return
  trace_back_is_exact(show.rehearsal, window, entry, sheet.beat)
  traces_back_to_its_paper(show.rehearsal, cities, window, sheet.beat)
  prove show.rehearsal.routes.offices[entry.door].has_street_door
  door = sheet.doors.first_where(door => door.column == entry.door) else return
  prove are_taken_in(show, door.column, door.lanterns, sheet.beat)
}

// Going back from a window, its lantern came in from the street, with the paper that it has now.
proof fn traces_back_to_its_paper(
  rehearsal: Rehearsal,
  cities: [Lanterns],
  window: WindowId,
  beats: Size,
) {
  require beats <= rehearsal.length() < cities.size
  require every beat, passing in rehearsal.passings {
    passing.accounts_for(cities[beat], cities[beat + 1])
  }

  claim if rehearsal.trace_back(window, beats) is some(entry) {
    rehearsal.passings[entry.beat].sources[entry.door] == :street
      and cities[beats][window] == cities[entry.beat + 1][entry.door]
  }

  if beats > 0 and rehearsal.passings[beats - 1].sources[window] is :window(from) {
    traces_back_to_its_paper(rehearsal, cities, from, beats - 1)
  }
}
