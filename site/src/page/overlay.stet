// Chooses what's drawn over the city, to suit the tool.
import ../journey
import ../scene/marks { Mark }
import ../scene/plans
import ../scene/stage { Stage }
import ../scene/thread
import ./pointer
import ./studio

pub fn current_marks(stage: Stage) -> List<Mark> {
  var marks = marks_for_tool(stage)
  if pointer.is_keyed and pointer.at is some(at) {
    marks += plans.cursor(at, pointer.draft is not none)
  }

  marks
}

fn marks_for_tool(stage: Stage) -> List<Mark> {
  outlines = plans.unreachable(studio.running.show, stage)
  match pointer.tool {
    :watch => outlines + (traced(stage) else [])
    :paint => {
      picture = pointer.drafted_design().painting_on_show() else studio.running.picture()
      var marks = yielding(plans.intended(picture), stage) + outlines
      if pointer.at is some(at) { marks.push(plans.brush(at, pointer.brush_radius)) }
      marks
    }
    :route | :fork | :cut => {
      routes = pointer.drafted_design().routes
      yielding(plans.blinds(), stage) + outlines + yielding(plans.route_map(routes, stage), stage)
    }
  }
}

fn traced(stage: Stage) -> List<Mark>? {
  show = studio.running.show
  thread.marks_of(try journey.ending_at(show, try pointer.window), show.played, stage)
}

// These marks make way for the picture on its beat, unless a person is in the middle of a stroke.
fn yielding(take marks: List<Mark>, stage: Stage) -> List<Mark> {
  if pointer.draft is none and stage.flare > 0 {
    for edit mark in marks { mark.color.a *= 1 - stage.flare }
  }

  marks
}
