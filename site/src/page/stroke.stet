// The stroke that's under way. Only its owner can extend it, end it or cancel it.
import shading { Vec2 }
import ../design/design { Design }
import ../design/drafts { Draft }
import ../design/strokes { Nib }
import ./studio

// What a person draws with. Each finger, pen or mouse is a pointer of its own.
pub type Input = keys | pointer(id: Int)

data Unfinished { owner: Input, draft: Draft }

var current: Unfinished? = none

pub fn is_under_way() -> Bool { @current is not none }

// Whether a stroke is under way that this input didn't begin.
pub fn shuts_out(input: Input) -> Bool { @current is some(stroke) and stroke.owner != input }

pub fn begin(owner: Input, nib: Nib, point: Vec2) {
  draft = Draft(nib, point, studio.running.design, studio.running.subject)
  @current = Unfinished { owner, draft }
}

pub fn extend(input: Input, point: Vec2) {
  if edit @current is some(stroke) and stroke.owner == input { stroke.draft.extend(point) }
}

pub fn end(input: Input) {
  if shuts_out(input) { return }
  finished = @current.take() else return
  studio.change((edit design) => design = finished.draft.applied_to(design))
}

pub fn cancel(input: Input) {
  if not shuts_out(input) { drop() }
}

// Drops the stroke, whoever owns it.
pub fn drop() { @current = none }

// The design with the stroke so far. The festival gets it only when the stroke ends.
pub fn drafted_design() -> Design {
  if @current is some(stroke) {
    stroke.draft.applied_to(studio.running.design)
  } else {
    studio.running.design
  }
}
