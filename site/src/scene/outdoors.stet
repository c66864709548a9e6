// Lanterns float across the river to the street doors, and fly away from the roofs.
import shading { Vec2, random, sin, smoothstep, vec2 }
import ../festival { Released, flight_seconds }
import ../layout
import ../rules/show { Show }
import ../rules/skyline { column_count }
import ./lanterns { Lantern }
import ./stage { Stage, light_of }

const line_length = 8

// The lines on the river, which show the loading order. `age` is the seconds since it was worked
// out.
pub fn afloat(show: Show, age: F32, stage: Stage) -> List<Lantern> {
  var found = List<Lantern>()
  for door in 0..column_count {
    is_moving = show.entering(door) is not none
    for place, color in show.line_at(door, line_length) {
      // The first of a moving line is already drawn, on its way up from the door.
      if is_moving and place == 0 { continue }
      behind = F32(place) - (if is_moving { stage.stride } else { 0 })
      found.push(Lantern {
        at: place_in_line(layout.street_door(door), behind, stage.time),
        light: light_of(color),
        scale: 1 - smoothstep(0, 1, behind) * 0.35 + behind * 0.03,
        opacity: smoothstep(line_length - 1, 3, behind) * smoothstep(0, 0.5, age),
      })
    }
  }

  found
}

// A line fans out toward the viewer, and bends with the current.
fn place_in_line(door: Vec2, behind: F32, time: F32) -> Vec2 {
  depth = behind * (0.6 + behind * 0.04) + min(behind, 1) * 1.1
  bend = sin(behind * 0.7 + door.x * 0.2 + time * 0.6) * behind * 0.09
  door + vec2(door.x * behind * 0.012 + bend, depth)
}

// A released lantern climbs, is caught by the wind, and shrinks into the distance.
pub fn aloft(released: Released, now: F64) -> Lantern {
  age = F32(now - released.time)
  (drift, lift) = (random(released.seed) - 0.5, random(-released.seed))
  wind = age * age * 0.06 + sin(age * 0.9 + lift * 6) * min(age, 1) * 0.3
  Lantern {
    at: layout.roof_door(released.window)
      + vec2(drift * age * 1.6 + wind, -(0.7 + lift * 1.5) * age),
    light: light_of(released.color),
    tilt: sin(age * 2) * drift,
    scale: 1 / (1 + age * (1.2 - lift.powi(6) * 1.1)),
    opacity: smoothstep(flight_seconds, 0, age),
  }
}
