// Plays a loading sheet as its doorkeepers would, to see whether it comes true. Each door is shut
// until its first line, and has someone waiting at it from then on.
import ./rules/passing { Passing }
import ./rules/routes { Routes }
import ./rules/skyline { Column, WindowId }
import ./rules/turns { Traffic }
import ./sheet { Door, Sheet }

// The beats so far. `traffic` is how things stand before each of them, and after the last.
pub type Staging { passings: List<Passing>, traffic: List<Traffic> }
  claim @traffic.size == @passings.size + 1

pub fn Staging.new() -> Staging { Staging { passings: [], traffic: [Traffic.empty()] } }

pub fn Staging.length(self) -> Size { @passings.size }

// Goes back to try another sheet, which has to agree with the last one for this many beats.
pub fn Staging.rewind(edit self, beats: Size) {
  @passings.truncate(beats)
  @traffic.truncate(beats + 1)
}

// Plays on to the sheet's beat, and returns whether it came true. It gives up after the first beat
// on which the wrong lanterns get in.
pub fn Staging.bears_out(edit self, sheet: Sheet) -> Bool {
  while @length() < sheet.beat {
    @add_beat(sheet)
    beat = @length()
    if sheet.doors.any(door => door.lists(beat) != @takes_in(door.column, beat)) { return false }
  }

  sheet.doors.all(door => @agrees_with(door))
}

// For each door, whether its part of the sheet comes true, whatever happens at the others.
pub fn verdicts(sheet: Sheet) -> List<Bool> {
  var staging = Staging()
  while staging.length() < sheet.beat { staging.add_beat(sheet) }
  sheet.doors.map(door => staging.agrees_with(door))
}

fn Staging.add_beat(edit self, sheet: Sheet) {
  before = @traffic[@length()]
  next = Passing(routes_on(sheet, @length() + 1), before)
  @traffic.push(next.traffic_after(before))
  @passings.push(next)
}

fn Staging.takes_in(self, door: Column, beat: Int) -> Bool {
  @passings[beat - 1].sources[door] == :street
}

// Just the door's listed lanterns got in, and each is in its window, or has flown if it's a spare.
fn Staging.agrees_with(self, door: Door) -> Bool {
  for beat in 1..=@length() {
    if door.lists(beat) != @takes_in(door.column, beat) { return false }
  }

  door.lanterns.all(lantern => @last_place_of(door.column, lantern.beat) == lantern.goal?.window)
}

// The routes without the street doors that are still shut on this beat.
fn routes_on(sheet: Sheet, beat: Int) -> Routes {
  var routes = sheet.routes
  for door in sheet.doors {
    routes.set_street_door(door.column, door.opening() is some(opening) and opening <= beat)
  }

  routes
}

// Where the lantern that went in on this beat is by now. It's none if it has flown.
fn Staging.last_place_of(self, door: Column, beat: Int) -> WindowId? {
  var window: WindowId = door
  for passing in @passings[beat..] {
    :to(next) = passing.moves[window] else return none
    window = next
  }

  window
}
