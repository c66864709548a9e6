// One lantern's journey, drawn as a thread from its door to its window.
import shading { Rgba, Vec2, rgba, white }
import ../journey { Journey }
import ../layout
import ./marks { Mark }
import ./stage { Stage, light_of }

const shadow = rgba(0, 0, 0.004, 0.96)

pub fn marks_of(journey: Journey, played: Size, stage: Stage) -> List<Mark> {
  proved require played <= journey.entry.beat + journey.windows.size
  claim never panics

  points = [layout.street_door(journey.entry.door)] + journey.windows.map(layout.center_of)
  (goal, light) = (points[points.size - 1], light_of(journey.color))
  var found =
    line_through(points, 0.26, shadow) + line_through(points, 0.1, light.mix(white, 0.3).opaque())
  found.push(Mark.around(:tile, goal, 0.72, shadow))
  found.push(Mark.around(:tile, goal, 0.4, light.opaque()))
  found.push(Mark.around(:outline, goal, 0.56, white.opaque()))

  // A bead follows the lantern, and waits at the door until it arrives.
  passes = played - journey.entry.beat
  bead = if passes < 0 {
    points[0]
  } else {
    points[passes].mix(points.get(passes + 1) else goal, stage.stride)
  }

  found.push(Mark.around(:line, bead, 0.85, shadow))
  found.push(Mark.around(:line, bead, 0.45, light.opaque()))
  found.push(Mark.around(:ring, bead, 0.66, white.opaque()))
  found
}

fn line_through(points: [Vec2], radius: F32, color: Rgba) -> List<Mark> {
  List.filled_by(points.size - 1, k => Mark {
    shape: :line,
    from: points[k],
    to: points[k + 1],
    radius,
    color,
  })
}
