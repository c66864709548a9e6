// Plays a loading sheet as its doorkeepers would, to see whether it comes true. Each door is shut
// until its first line, and has someone waiting at it from then on.
import ./rules/passing { Passing }
import ./rules/routes { Routes }
import ./rules/skyline { Column, WindowId }
import ./rules/turns { Traffic }
import ./sheet { Door, Sheet }

// The beats that have gone as the sheet says. `traffic` is how things stand before each of them,
// and after the last.
pub type Staging { passings: List<Passing>, traffic: List<Traffic> }
  claim @traffic.size == @passings.size + 1

pub fn Staging.new() -> Staging { Staging { passings: [], traffic: [Traffic.empty()] } }

pub fn Staging.length(self) -> Size { @passings.size }

// Goes back to try another sheet, which has to agree with the last one for this many beats.
pub fn Staging.rewind(edit self, beats: Size) {
  @passings.truncate(beats)
  @traffic.truncate(beats + 1)
}

// Plays on to the sheet's beat, or up to the first on which the wrong lanterns would get in.
// Returns whether it got there, with each lantern in its window and every spare flown.
pub fn Staging.bears_out(edit self, sheet: Sheet) -> Bool {
  while @length() < sheet.beat {
    (beat, before) = (@length() + 1, @traffic[@length()])
    next = Passing(routes_on(sheet, beat), before)
    if sheet.doors.any(door => door.lists(beat) != (next.sources[door.column] == :street)) {
      return false
    }

    @traffic.push(next.traffic_after(before))
    @passings.push(next)
  }

  sheet.doors.all(door => door.lanterns.all(lantern => {
    @last_place_of(door.column, lantern.beat) == lantern.goal?.window
  }))
}

// The routes without the street doors that are still shut on this beat.
fn routes_on(sheet: Sheet, beat: Int) -> Routes {
  var routes = sheet.routes
  for door in sheet.doors {
    routes.set_street_door(door.column, door.opening() is some(opening) and opening <= beat)
  }

  routes
}

// Where the lantern that went in on this beat is by now. It's none if it has flown.
fn Staging.last_place_of(self, door: Column, beat: Int) -> WindowId? {
  var window: WindowId = door
  for passing in @passings[beat..] {
    :to(next) = passing.moves[window] else return none
    window = next
  }

  window
}
