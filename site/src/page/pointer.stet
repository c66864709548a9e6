// The tool that a person holds, and what the pointer does with it.
import shading { Vec2, vec2 }
import extra/gestures
import ../design/design { Design }
import ../design/drafts { Draft }
import ../design/strokes { Nib }
import ../layout
import ../rules/color { Color }
import ../viewpoint { Viewpoint }
import ./studio

pub table Tool | hint: Str {
  watch        | "Point at a window to trace its lantern. Scroll or pinch to look closer."
  paint        | "Paint the windows. The doors are loaded afresh after each stroke."
  route        | "Drag from window to window. Start in the street or end in the sky to make a door."
  fork         | "Drag off a route to fork it. Gold forks alternate, and blue merges take turns."
  cut          | "Drag over windows or street doors to take their routes away."
}

pub var tool = Tool.watch
pub var paper = Color.gold
pub var brush_size = 2
pub var draft: Draft? = none
pub var outlook = Viewpoint(1, 1)
var pressed = gestures.Pointers()

// The finger, pen or mouse that was pressed last. Any draft is its stroke, unless the keys began
// it.
var last_pressed: Int? = none

// Where the pointer is in the scene, and whether it was the keys that put it there.
pub var at: Vec2? = none
pub var is_keyed = false

pub live window = if @at is some(at) { layout.spot_at(at)?.window() } else { none }
pub live doorway = if @at is some(at) { layout.doorway_at(at) } else { none }
pub live brush_radius = F32(@brush_size) - 0.5

// A stroke of the keys ends here, since nothing is held down to remind a person of it.
pub fn take_up(chosen: Tool) {
  if @is_keyed { end_stroke() }
  @tool = chosen
}

pub fn choose_paper(chosen: Color) { @paper = chosen }
pub fn resize_brush(size: Int) { @brush_size = size }

fn nib() -> Nib? {
  match @tool {
    :watch => none
    :paint => :paint(@paper, @brush_radius)
    :route => :route
    :fork => :fork
    :cut => :cut
  }
}

fn place(x: F64, y: F64) -> Vec2 { vec2(F32(x), F32(y)) }
fn point_of(event: PointerEvent) -> Vec2 { @outlook.point_under(place(event.x, event.y)) }

// A second finger or another button drops the stroke, and moves the view instead.
pub fn press(event: PointerEvent) {
  leave_keys()
  @pressed.press(event)
  @last_pressed = event.id
  @draft = if event.button == 0 and @pressed.count() == 1 {
    new_draft(point_of(event))
  } else {
    none
  }

  move(event)
}

fn new_draft(point: Vec2) -> Draft? {
  Draft(try nib(), point, studio.running.design, studio.running.subject)
}

// The design with any stroke that's under way. The festival gets it when the pointer is lifted.
pub fn drafted_design() -> Design {
  if @draft is some(draft) {
    draft.applied_to(studio.running.design)
  } else {
    studio.running.design
  }
}

// Whether a stroke is under way that this pointer didn't begin, and so can't extend or end.
fn is_bystander(event: PointerEvent) -> Bool {
  @draft is not none and (@is_keyed or @last_pressed != event.id)
}

pub fn move(event: PointerEvent) {
  if is_bystander(event) { return }
  if @pressed.move(event) is some(motion) and @draft is none { move_view(motion) }
  go_to(point_of(event))
  @is_keyed = false
}

fn go_to(point: Vec2) {
  @at = point
  if edit @draft is some(draft) { draft.extend(point) }
}

pub fn lift(event: PointerEvent) {
  @pressed.lift(event)
  if not is_bystander(event) { end_stroke() }
}

fn end_stroke() {
  finished = @draft.take() else return
  studio.change((edit design) => design = finished.applied_to(design))
}

pub fn cancel(event: PointerEvent) {
  @pressed.cancel(event)
  if not is_bystander(event) { drop_stroke() }
}

// A finger leaves as soon as it's lifted, but still counts as pointing at what it touched.
pub fn leave(event: PointerEvent) {
  if not event.touch and not @is_keyed and not is_bystander(event) { @at = none }
}

pub fn is_down() -> Bool { @pressed.count() > 0 }

// The keys go on from the pointer, or else from the middle of the view, and the view follows them.
pub fn nudge(across: Int, up: Int) {
  point = layout.spot_nearest(@at else @outlook.center).moved(across, up).center()
  go_to(point)
  @outlook.look_at(point)
  @is_keyed = true
}

pub fn begin_or_end_stroke() {
  if @draft is not none { return end_stroke() }
  nudge(0, 0)
  @draft = new_draft(@at else panic("the keys are nowhere"))
}

pub fn drop_stroke() { @draft = none }

// What the keys have drawn is kept when a person turns to something else.
pub fn leave_keys() {
  if @is_keyed { end_stroke() }
  @is_keyed = false
}

pub fn resize(width: Int, height: Int, controls_top: F64?) {
  @outlook.resize(width, height, controls_top)
}

pub fn zoom_by(scale: F32) {
  @outlook.zoom_by(scale)
  if @is_keyed and @at is some(at) { @outlook.look_at(at) }
}

pub fn turn_wheel(event: PointerEvent) { move_view(gestures.wheel(event, always_zooms: true)) }

fn move_view(motion: gestures.Motion) {
  to = place(motion.x, motion.y)
  @outlook.follow(to - place(motion.dx, motion.dy), to, F32(motion.scale))
}
