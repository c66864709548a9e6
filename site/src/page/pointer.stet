// The tool that a person holds, and what the pointer does with it.
import shading { Vec2 }
import ../design/design { Design }
import ../design/strokes { Nib, Stroke }
import ../layout
import ../rules/color { Color }
import ../viewpoint { Viewpoint }
import ./studio

pub table Tool | hint: Str {
  watch        | "Point at a window to trace its lantern back to a door."
  paint        | "Paint the windows. The doors are loaded afresh after each stroke."
  route        | "Drag from window to window. Start in the street or end in the sky to make a door."
  fork         | "Drag away from a route to fork it. Gold forks alternate, and blue merges take turns."
  cut          | "Drag over windows or street doors to take their routes away."
}

// A stroke changes a copy of the design, which the festival gets when the pointer is lifted.
pub data Draft { stroke: Stroke, design: Design }

pub var tool = Tool.watch
pub var paper = Color.gold
pub var brush_size = 2
pub var draft: Draft? = none

// Where the pointer is in the scene.
pub var at: Vec2? = none

pub live window = if @at is some(at) { layout.spot_at(at)?.window() } else { none }
pub live brush_radius = F32(@brush_size) - 0.5

pub fn take_up(chosen: Tool) { @tool = chosen }
pub fn choose_paper(chosen: Color) { @paper = chosen }
pub fn resize_brush(size: Int) { @brush_size = size }

fn nib() -> Nib? {
  match @tool {
    :watch => none
    :paint => :paint(@paper, @brush_radius)
    :route => :route
    :fork => :fork
    :cut => :cut
  }
}

fn point_of(event: PointerEvent) -> Vec2 {
  Viewpoint(event.width, event.height).point_under(event.x, event.y)
}

pub fn press(event: PointerEvent) {
  if event.button != 0 { return }
  stroke = Stroke(nib() else return, point_of(event))
  var design = studio.running.design
  if @tool == :paint { design.painting = studio.running.picture() }
  @draft = Draft { stroke, design }
  move(event)
}

pub fn move(event: PointerEvent) {
  point = point_of(event)
  @at = point
  if edit @draft is some(draft) { draft.stroke.extend(edit draft.design, point) }
}

pub fn lift() {
  if @draft.take() is some(draft) { studio.adopt(draft.design) }
}

pub fn cancel() { @draft = none }

// A finger leaves as soon as it's lifted, but still counts as pointing at what it touched.
pub fn leave(event: PointerEvent) {
  if not event.touch { @at = none }
}
