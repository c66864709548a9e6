// A stroke that a person hasn't finished.
import shading { Vec2 }
import ./design { Design }
import ./gallery { Subject }
import ./strokes { Nib, Stroke }

// `sketch` is `base` with the stroke so far. It's private because the design may change before the
// stroke ends. If the gallery is on show, the brush starts from the picture of `subject`.
pub type Draft {
  nib: Nib,
  points: List<Vec2>,
  subject: Subject,
  base: Design,
  sketch: Design,
  stroke: Stroke,
}

pub fn Draft.new(nib: Nib, point: Vec2, take base: Design, subject: Subject) -> Draft {
  var sketch = copy base, stroke = Stroke(nib, point)
  if nib is :paint(_, _) and base.shows_gallery() { sketch.start_painting(subject.picture()) }
  stroke.extend(edit sketch, point)
  Draft { nib, points: [point], subject, base, sketch, stroke }
}

pub fn Draft.extend(edit self, to: Vec2) {
  @points.push(to)
  @stroke.extend(edit @sketch, to)
}

// This design, with the stroke drawn on it.
pub fn Draft.applied_to(self, design: Design) -> Design {
  if design == @base { return @outcome() }

  var again = Draft(@nib, @points[0], copy design, @subject)
  for point in @points[1..] { again.extend(point) }
  again.outcome()
}

// A brush that changed no window shouldn't stop the gallery.
fn Draft.outcome(self) -> Design {
  is_unpainted = @base.shows_gallery() and @sketch.painting_on_show() == @subject.picture()
  if is_unpainted { @base } else { @sketch }
}
