// The tool that a person holds, and the paper and brush that they paint with.
import ../design/strokes { Nib }
import ../rules/color { Color }
import ./stroke

pub table Tool | hint: Str {
  watch        | "Point at a window to trace its lantern. Scroll or pinch to look closer."
  paint        | "Paint the windows. The doors are loaded afresh after each stroke."
  route        | "Drag from window to window. Start in the street or end in the sky to make a door."
  fork         | "Drag off a route to fork it. Gold forks alternate, and blue merges take turns."
  cut          | "Drag over windows or street doors to take their routes away."
}

pub var tool = Tool.watch
pub var paper = Color.gold
pub var brush_size = 2

pub live brush_radius = F32(@brush_size) - 0.5

// A stroke of the keys ends here, since nothing is held down to remind a person of it.
pub fn take_up(chosen: Tool) {
  stroke.end(:keys)
  @tool = chosen
}

pub fn choose_paper(chosen: Color) { @paper = chosen }
pub fn resize_brush(size: Int) { @brush_size = size }

// What the tool draws with, if it draws.
pub fn nib() -> Nib? {
  match @tool {
    :watch => none
    :paint => :paint(@paper, @brush_radius)
    :route => :route
    :fork => :fork
    :cut => :cut
  }
}
