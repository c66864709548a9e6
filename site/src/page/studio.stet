// What the page knows, and the changes that a person can make to it.
import storage
import extra/undo { History }
import ../design/design { Design }
import ../design/gallery { Subject }
import ../festival { Festival }
import ../rules/color { Color }
import ../rules/routes { Routes }
import ../rules/skyline

live saved = storage.slot<Design?>("design", none, on.outside_change: follow_other_tab())

pub var running = Festival(@saved.value else Design())
pub var history = History<Design>.new(max_steps: 100)

pub fn advance(seconds: F64) { @running.advance(seconds) }
pub fn pause_or_play() { @running.pause_or_play() }
pub fn step() { @running.step() }
pub fn hurry() { @running.hurry() }

// The history goes, since undoing a step of this tab's would erase the other's work. If the design
// was removed or can't be read, this tab keeps its own.
fn follow_other_tab() {
  design = @saved.value else return
  @running.redesign(design)
  @history.clear()
}

// Every change starts from this, since a tab that was asleep hasn't heard what the others saved.
fn latest_design() -> Design {
  @saved.read_again()
  @running.design
}

pub fn change(make_change: fn(edit Design)) {
  var design = latest_design()
  make_change(edit design)
  if design == @running.design { return }
  @history.record(@running.design)
  put_on(design)
}

// Planning can stall the page, so a change is saved first. Otherwise it could overwrite what
// another tab saved in the meantime, or be lost to a reload.
fn put_on(take design: Design) {
  claim before Storage.set { Festival.redesign never called }

  @saved.set(design)
  @running.redesign(design)
}

pub fn undo_change() {
  var design = latest_design()
  if @history.undo(edit design) { put_on(design) }
}

pub fn redo_change() {
  var design = latest_design()
  if @history.redo(edit design) { put_on(design) }
}

pub fn feature(subject: Subject) {
  var design = latest_design()
  if not design.shows_gallery() {
    @history.record(design)
    design.show_gallery()
    @saved.set(design)
  }

  @running.feature(subject)
}

pub fn show_painting() { change((edit design) => design.show_painting()) }
pub fn swap_paintings() { change((edit design) => design.swap_paintings()) }

pub fn clear_picture() {
  change((edit design) => design.start_painting(List.filled(skyline.grid_size, Color.midnight)))
}

pub fn replace_routes(routes: Routes) { change((edit design) => design.routes = routes) }
pub fn raise_storm(seed: Int) { change((edit design) => design.raise_storm(seed)) }
