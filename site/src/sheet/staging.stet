// Plays a loading sheet as its doorkeepers would, to see whether it comes true. Each door is shut
// until its first line, and has someone waiting at it from then on.
//
// This is the check on a sheet, so it follows lanterns by itself, and not by `Rehearsal`, from
// which the sheet was made. It counts a lantern's beat from 1 as the sheet does, where `Entry`
// counts from 0.
import ../rules/passing { Lanterns, Passing }
import ../rules/routes { Office, Routes }
import ../rules/show { Show }
import ../rules/skyline { Column, WindowId, column_count, grid_size }
import ../rules/turns { Traffic }
import ./early_spares { lacks_only_early_spares, reachable_windows_stay_listed }
import ./sheet { Door, Goal, Sheet }

// The beats so far. `traffic` is how things stand before each of them, and after the last.
pub type Staging { passings: List<Passing>, traffic: List<Traffic> }
  claim @traffic.size == @passings.size + 1

pub fn Staging.new() -> Staging { Staging { passings: [], traffic: [Traffic.empty()] } }

pub fn Staging.length(self) -> Size { @passings.size }

// Goes back to try another sheet, which has to agree with the last one for this many beats.
pub fn Staging.rewind(edit self, beats: Size) {
  @passings.truncate(beats)
  @traffic.truncate(beats + 1)
}

// Plays on to the sheet's beat, and returns whether it came true. It gives up after the first beat
// on which the wrong lanterns get in.
pub fn Staging.bears_out(edit self, sheet: Sheet) -> Bool {
  claim if result and (old self).follows(sheet) { @shows_to_be_true(sheet) }

  while @length() < sheet.beat {
    @add_beat(sheet)
    beat = @length()
    if sheet.doors.any(door => door.lists(beat) != @takes_in(door.column, beat)) { return false }
  }

  sheet.doors.all(door => @agrees_with(door))
}

// For each door, whether its part of the sheet comes true, whatever happens at the others.
pub fn verdicts(sheet: Sheet) -> List<Bool> {
  var staging = Staging()
  while staging.length() < sheet.beat { staging.add_beat(sheet) }
  sheet.doors.map(door => staging.agrees_with(door))
}

fn Staging.add_beat(edit self, sheet: Sheet) {
  proved require @length() < sheet.beat
  claim @length() == old @length() + 1
  claim if (old self).follows(sheet) { @follows(sheet) }

  before = @traffic[@length()]
  next = Passing(routes_on(sheet, @length() + 1), before)
  @traffic.push(next.traffic_after(before))
  @passings.push(next)
}

fn Staging.takes_in(self, door: Column, beat: Int) -> Bool {
  @passings[beat - 1].sources[door] == :street
}

// Just the door's listed lanterns got in, and each is in its window, or has flown if it's a spare.
fn Staging.agrees_with(self, door: Door) -> Bool {
  claim if result { @has_come_true_at(door) }

  for beat in 1..=@length() {
    if door.lists(beat) != @takes_in(door.column, beat) { return false }
  }

  door.lanterns.all(
    lantern => @last_place_of_listed(door.column, lantern.beat) == lantern.goal?.window
  )
}

// The routes without the street doors that are still shut on this beat.
fn routes_on(sheet: Sheet, beat: Int) -> Routes {
  claim every window in 0..grid_size {
    office = sheet.routes.offices[window]
    is_open = any door in sheet.doors {
      door.column == window and not door.lanterns.is_empty() and door.lanterns[0].beat <= beat
    }

    result.offices[window]
      == Office { ..office, has_street_door: office.has_street_door and is_open }
  }

  open = sheet.doors.filter(door => door.opening() is some(opening) and opening <= beat)
  var routes = sheet.routes
  for column in 0..column_count {
    if not open.any(door => door.column == column) { routes.set_street_door(column, false) }
  }

  routes
}

// Where the lantern that's listed on this beat, counted from 1, is by now. It's none if it has
// flown.
fn Staging.last_place_of_listed(self, door: Column, listed_beat: Int) -> WindowId? {
  require 1 <= listed_beat <= @length()
  claim result == @place_of_listed(door, listed_beat, @length())

  var window: WindowId = door
  for done in listed_beat..@length() {
    :to(next) = @passings[done].moves[window] else return none
    window = next
  }

  window
}

// Where that lantern is after this many beats. `Rehearsal.place_of` would call its beat
// `listed_beat - 1`, and also asks whether it got in, which `has_come_true_at` does here.
spec fn Staging.place_of_listed(self, door: Column, listed_beat: Int, beats: Int) -> WindowId? {
  require 1 <= listed_beat <= beats <= @length()

  if beats == listed_beat { return door }
  last = try @place_of_listed(door, listed_beat, beats - 1)
  if @passings[beats - 1].moves[last] is :to(next) { next } else { none }
}

// These are the festival's own beats, from an empty city, with the doors opened as the sheet says.
spec fn Staging.follows(self, sheet: Sheet) -> Bool {
  identical(@traffic[0], Traffic.empty())
    and @length() <= max(sheet.beat, 0)
    and every done, passing in @passings {
      identical(passing, Passing(routes_on(sheet, done + 1), @traffic[done]))
        and identical(@traffic[done + 1], passing.traffic_after(@traffic[done]))
    }
}

spec fn Staging.has_come_true_at(self, door: Door) -> Bool {
  (every done, passing in @passings {
    (passing.sources[door.column] == :street)
      == any lantern in door.lanterns { lantern.beat == done + 1 }
  })
    and every lantern in door.lanterns {
      1 <= lantern.beat <= @length()
        and @place_of_listed(door.column, lantern.beat, @length()) == lantern.goal?.window
    }
}

// Played to its beat, the sheet has just the lanterns that get in, and says where each one ends.
pub spec fn Staging.shows_to_be_true(self, sheet: Sheet) -> Bool {
  @follows(sheet)
    and @length() >= sheet.beat
    and every door in sheet.doors { @has_come_true_at(door) }
}

// The promise of a sheet with fewer spares. `cities` has what the windows hold at the start and
// after each beat. Nothing is asked of the spares' papers.
pub proof fn opening_late_forms_the_picture(
  fewer: Sheet,
  whole: Sheet,
  show: Show,
  staging: Staging,
  cities: [Lanterns],
  window: WindowId,
) {
  require show.first_beat == 0 and whole.is_for(show) and lacks_only_early_spares(fewer, whole)
  require staging.shows_to_be_true(fewer) and cities.size == fewer.beat + 1
  require every beat, passing in staging.passings {
    passing.accounts_for(cities[beat], cities[beat + 1])
  }

  require every door in fewer.doors {
    every lantern in door.lanterns {
      if lantern.paper() is some(paper) { cities[lantern.beat][door.column] == paper }
    }
  }

  claim if show.is_reachable[window] { cities[fewer.beat][window] == show.picture[window] }

  if not show.is_reachable[window] { return }
  reachable_windows_stay_listed(fewer, whole, show, window)
  goal = Goal { window, paper: show.picture[window] }
  door = fewer.doors.first_where(door => door.lanterns.any(it => it.goal == goal)) else return
  lantern = door.lanterns.first_where(it => it.goal == goal) else return
  carries_its_paper_forward(staging, cities, door.column, lantern.beat, fewer.beat)
}

// Going forward from its door, a listed lantern has the paper that it went in with.
proof fn carries_its_paper_forward(
  staging: Staging,
  cities: [Lanterns],
  door: Column,
  listed_beat: Int,
  beats: Int,
) {
  require 1 <= listed_beat <= beats <= staging.length() < cities.size
  require every beat, passing in staging.passings {
    passing.accounts_for(cities[beat], cities[beat + 1])
  }

  claim if staging.place_of_listed(door, listed_beat, beats) is some(window) {
    cities[beats][window] == cities[listed_beat][door]
  }

  if beats > listed_beat {
    carries_its_paper_forward(staging, cities, door, listed_beat, beats - 1)
  }
}
