// What the page knows, and the changes that a person can make to it.
import storage
import extra/undo { History }
import ../design/design { Design }
import ../design/gallery { Subject }
import ../festival { Festival }
import ../rules/color { Color }
import ../rules/routes { Routes }
import ../rules/skyline

live saved = storage.slot<Design?>("design", none)

pub var running = Festival(@saved.value else Design())
pub var history = History<Design>.new(max_steps: 100)

pub fn advance(seconds: F64) { @running.advance(seconds) }
pub fn pause_or_play() { @running.pause_or_play() }
pub fn step() { @running.step() }
pub fn hurry() { @running.hurry() }

pub fn adopt(design: Design) {
  if design == @running.design { return }
  @history.record(@running.design)
  put_on(design)
}

fn put_on(take design: Design) {
  @running.redesign(design)
  @saved.set(design)
}

pub fn undo_change() {
  var design = @running.design
  if @history.undo(edit design) { put_on(design) }
}

pub fn redo_change() {
  var design = @running.design
  if @history.redo(edit design) { put_on(design) }
}

pub fn feature(subject: Subject) {
  if @running.design.painting is not none { @history.record(@running.design) }
  @running.feature(subject)
  @saved.set(@running.design)
}

pub fn clear_picture() {
  adopt(Design {
    routes: @running.design.routes,
    painting: List.filled(skyline.grid_size, Color.midnight),
  })
}

pub fn replace_routes(routes: Routes) {
  adopt(Design { routes, painting: @running.design.painting })
}

pub fn raise_storm(seed: Int) {
  var design = copy @running.design
  design.raise_storm(seed)
  adopt(design)
}
