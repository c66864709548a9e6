// The loading sheet's dialog, with its controls.
import browser
import icons { Icon }
import widgets/combobox
import widgets/dialog
import ../sheet/csv_file
import ../sheet/sheet { Door, Sheet }
import ../sheet/spares
import ./bookmark
import ./printout
import ./studio

pub var is_open = false
var wants_fewer_spares = false

pub fn open() { @is_open = true }

fn close() {
  @is_open = false
  bookmark.forget()
}

fn download(shown: Sheet) {
  Files.download(File([csv_file.text_of(shown)], csv_file.name_of(shown), type: "text/csv"))
}

action set_fewer_spares(is_wanted: Bool, door_count: Int) {
  restart if running

  reading = bookmark.place_being_read(door_count)
  @wants_fewer_spares = is_wanted
  place = reading else return
  await next_draw()
  bookmark.return_to(place)
}

// This is only drawn while the sheet is open, so a closed sheet costs nothing.
pub view LoadingSheet() {
  var whole: Sheet? = none
  live shown = if @wants_fewer_spares { @whole.map(spares.leave_out) } else { @whole }

  // The sheet follows the design, but keeps its picture while the gallery moves on.
  task plan {
    restart on studio.running.design

    @whole = Sheet(studio.running.title(), studio.running.design.routes, studio.running.picture())
  }

  <dialog.Dialog class="loading-sheet" aria-label="Loading sheet" on.close={close()}>
    <header class="row">
      <h2>"Loading sheet"</h2>
      <button class="end" on.click={close()}>"Close"</button>
    </header>
    if @shown is some(shown) {
      <div class="row actions">
        if not shown.doors.is_empty() { <DoorFinder doors={shown.doors}/> }
        <label>
          <input
            type="checkbox"
            checked={@wants_fewer_spares}
            on.change={set_fewer_spares(checked, shown.doors.size)}
          />
          "Fewer spares"
        </label>
        <div class="row end">
          <button class="primary" disabled={shown.doors.is_empty()} on.click={download(shown)}>
            <Icon name={icons.download}/> "Download"
          </button>
          <button disabled={shown.doors.is_empty()} on.click={Window.print()}>
            <Icon name={icons.printer}/> "Print"
          </button>
        </div>
      </div>
      <div
        class="scroller"
        role="region"
        aria-label="Summary and doors"
        tabindex="0"
        on.scroll={bookmark.hear_scroll()}
      >
        <printout.Printout shown={shown}/>
      </div>
    }
  </dialog.Dialog>
}

view DoorFinder(doors: [Door]) {
  var typed = ""
  live matches = doors.filter_map(door => {
    if "{door.number}".starts_with(@typed.trim()) { (door.number, door.name) } else { none }
  })

  fn pick(number: Int) {
    @typed = ""
    bookmark.go_to(number)
  }

  <combobox.Combobox
    aria-label="Go to door"
    placeholder="Go to door"
    inputmode="numeric"
    mode={:auto_highlight}
    no_options="No such door"
    text={@typed}
    options={@matches}
    on.input={@typed = value}
    on.pick={pick(value.0)}
  >
    view row(door) { {door.1} }
  </combobox.Combobox>
}
