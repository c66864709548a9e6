// Chooses what's drawn over the city, to suit the tool.
import ../journey
import ../scene/marks { Mark }
import ../scene/plans
import ../scene/stage { Stage }
import ../scene/thread
import ./cursor
import ./stroke
import ./studio
import ./tools

pub fn current_marks(stage: Stage) -> List<Mark> {
  var marks = marks_for_tool(stage)
  if cursor.is_steered_by_keys and cursor.at is some(at) {
    marks += plans.cursor(at, stroke.is_under_way())
  }

  marks
}

fn marks_for_tool(stage: Stage) -> List<Mark> {
  outlines = plans.unreachable(studio.running.show, stage)
  match tools.tool {
    :watch => outlines + (traced(stage) else [])
    :paint => {
      picture = stroke.drafted_design().painting_on_show() else studio.running.picture()
      var marks = yielding(plans.intended(picture), stage) + outlines
      if cursor.at is some(at) { marks.push(plans.brush(at, tools.brush_radius)) }
      marks
    }
    :route | :fork | :cut => {
      routes = stroke.drafted_design().routes
      yielding(plans.blinds(), stage) + outlines + yielding(plans.route_map(routes, stage), stage)
    }
  }
}

fn traced(stage: Stage) -> List<Mark>? {
  show = studio.running.show
  thread.marks_of(try journey.ending_at(show, try cursor.window), show.played, stage)
}

// These marks make way for the picture on its beat, unless a person is in the middle of a stroke.
fn yielding(take marks: List<Mark>, stage: Stage) -> List<Mark> {
  if not stroke.is_under_way() and stage.flare > 0 {
    for edit mark in marks { mark.color.a *= 1 - stage.flare }
  }

  marks
}
