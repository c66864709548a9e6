// The tool that a person holds, and what the pointer does with it.
import shading { Vec2 }
import ../design/design { Design }
import ../design/strokes { Nib, Stroke }
import ../viewpoint { Viewpoint }
import ./studio

pub table Tool | hint: Str {
  watch        | "Sit back, or take up a tool to redraw the routes."
  route        | "Drag from window to window. Start in the street or end in the sky to make a door."
  fork         | "Drag away from a route to fork it. Gold forks alternate, and blue merges take turns."
  cut          | "Drag over windows or street doors to take their routes away."
}

// A stroke changes a copy of the design, which the festival gets when the pointer is lifted.
pub data Draft { stroke: Stroke, design: Design }

pub var tool = Tool.watch
pub var draft: Draft? = none

pub fn take_up(chosen: Tool) { @tool = chosen }

fn nib() -> Nib? {
  match @tool {
    :watch => none
    :route => :route
    :fork => :fork
    :cut => :cut
  }
}

fn point_of(event: PointerEvent) -> Vec2 {
  Viewpoint(event.width, event.height).point_under(event.x, event.y)
}

pub fn press(event: PointerEvent) {
  if event.button != 0 { return }
  stroke = Stroke(nib() else return, point_of(event))
  @draft = Draft { stroke, design: studio.running.design }
  move(event)
}

pub fn move(event: PointerEvent) {
  point = point_of(event)
  if edit @draft is some(draft) { draft.stroke.extend(edit draft.design, point) }
}

pub fn lift() {
  if @draft.take() is some(draft) { studio.adopt(draft.design) }
}

pub fn cancel() { @draft = none }
