// The loading sheet, as a person sees it.
import browser
import icons { Icon }
import page { Rect }
import widgets/combobox
import widgets/dialog
import ../rules/color { Color }
import ../sheet/csv_file
import ../sheet/printed_pages
import ../sheet/sheet { Door, Sheet }
import ../sheet/spares
import ../sheet/wording
import ./studio

// A door's heading still shows if the door begins this many pixels above the pages' frame.
const heading_depth = 32.0

pub var is_open = false
var wants_fewer_spares = false

// A door that was gone to or kept in view, and how far that scrolled the pages. One of the last few
// may not reach the top.
data Bookmark { door: Int, scroll_top: F64 }

// This lasts until the person scrolls, or closes the sheet.
var bookmark: Bookmark? = none

pub fn open() { @is_open = true }
fn close() { (@is_open, @bookmark) = (false, none) }

fn scroll_top() -> F64? { document.query_selector(".pages")?.scroll_top }

fn mark(door: Int) {
  @bookmark = scroll_top().map(top => Bookmark { door, scroll_top: top })
}

// The pages report the sheet's own scrolling too, but that ends at the bookmark.
fn hear_scroll() {
  if @bookmark?.scroll_top != scroll_top() { @bookmark = none }
}

action go_to(door: Int) {
  restart if running

  Window.focus("door-{door}")
  Window.scroll_to("door-{door}")
  await next_draw()
  mark(door)
}

fn download(shown: Sheet) {
  Files.download(File([csv_file.text_of(shown)], csv_file.name_of(shown), type: "text/csv"))
}

// The doors change length, so the pages are scrolled to keep the one that's being read.
action set_fewer_spares(is_wanted: Bool, door_count: Int) {
  restart if running

  pages = document.query_selector(".pages") else return
  reading = if pages.scroll_top > 0.0 { door_being_read(door_count) } else { none }
  @wants_fewer_spares = is_wanted
  (number, was) = reading else return
  await next_draw()

  // The heading stays where it was. If it was out of sight, the last lines do, as far as they can.
  now = place_of(number) else return
  wanted = if is_past_heading(was) { min(was.y + was.height - now.height, 0.0) } else { was.y }
  pages.scroll_top += now.y - wanted
  mark(number)
}

// A door's box, measured from the top of the pages' frame.
fn place_of(door: Int) -> Rect? {
  box = try page.rect("#door-{door}")
  Rect { ..box, y: box.y - (try page.rect(".pages")).y }
}

fn is_past_heading(door: Rect) -> Bool { door.y <= -heading_depth }

// It's the bookmark's door if that begins in view, or else the first that does or that reaches the
// middle.
fn door_being_read(door_count: Int) -> (Int, Rect)? {
  height = (try page.rect(".pages")).height
  if @bookmark?.door is some(door)
      and place_of(door) is some(box)
      and not is_past_heading(box)
      and box.y < height {
    return (door, box)
  }

  for door in 1..=door_count {
    box = try place_of(door)
    if not is_past_heading(box) or box.y + box.height > height / 2.0 { return (door, box) }
  }

  none
}

// This is only drawn while the sheet is open, so a closed sheet costs nothing.
pub view LoadingSheet() {
  var whole: Sheet? = none
  live shown = if @wants_fewer_spares { @whole.map(spares.leave_out) } else { @whole }

  // The sheet follows the design, but keeps its picture while the gallery moves on.
  task plan {
    restart on studio.running.design

    @whole = Sheet(studio.running.title(), studio.running.design.routes, studio.running.picture())
  }

  <dialog.Dialog class="loading-sheet" aria-label="Loading sheet" on.close={close()}>
    <header class="row">
      <h2>"Loading sheet"</h2>
      <button class="end" on.click={close()}>"Close"</button>
    </header>
    if @shown is some(shown) {
      <div class="row actions">
        if not shown.doors.is_empty() { <DoorFinder doors={shown.doors}/> }
        <label>
          <input
            type="checkbox"
            checked={@wants_fewer_spares}
            on.change={set_fewer_spares(checked, shown.doors.size)}
          />
          "Fewer spares"
        </label>
        <div class="row end">
          <button class="primary" disabled={shown.doors.is_empty()} on.click={download(shown)}>
            <Icon name={icons.download}/> "Download"
          </button>
          <button disabled={shown.doors.is_empty()} on.click={Window.print()}>
            <Icon name={icons.printer}/> "Print"
          </button>
        </div>
      </div>
      <div
        class="pages"
        role="region"
        aria-label="Summary and doors"
        tabindex="0"
        on.scroll={hear_scroll()}
      >
        <Summary shown={shown}/>
        for door in shown.doors { <DoorPages door={door} shown={shown}/> }
      </div>
    }
  </dialog.Dialog>
}

view DoorFinder(doors: [Door]) {
  var typed = ""
  live matches = doors.filter_map(door => {
    if "{door.number}".starts_with(@typed.trim()) { (door.number, door.name) } else { none }
  })

  fn pick(number: Int) {
    @typed = ""
    go_to(number)
  }

  <combobox.Combobox
    aria-label="Go to door"
    placeholder="Go to door"
    inputmode="numeric"
    mode={:auto_highlight}
    no_options="No such door"
    text={@typed}
    options={@matches}
    on.input={@typed = value}
    on.pick={pick(value.0)}
  >
    view row(door) { {door.1} }
  </combobox.Combobox>
}

view Summary(shown: Sheet) {
  <section class="summary stack">
    <h3>{shown.title}</h3>
    <ul class="figures" aria-label="Totals">
      <li>"Forms on beat {shown.beat}"</li>
      <li>{shown.doors.size.with_noun("door")}</li>
      <li>{shown.lantern_count().with_noun("lantern")}</li>
      <li>{shown.count_of(none).with_noun("spare")}</li>
      if shown.left_out is some(count) { <li>"{count.with_noun("spare")} left out"</li> }
    </ul>
    if shown.doors.is_empty() {
      <p>"No doors are open."</p>
    } else {
      <ul class="figures" aria-label="Papers">
        for paper in Color.all {
          count = shown.count_of(paper)
          if count > 0 { <li><Lot count={count} paper={paper}/></li> }
        }
      </ul>
    }
    if shown.out_of_reach > 0 {
      <p class="unreachable">"{shown.out_of_reach.with_noun("window")} out of reach"</p>
    }
    <p class="muted">
      "This plans one performance on your routes, from an empty city, with beats counted from 1. "
      "Columns and floors count from 1 at the bottom left. A spare has already flown when the "
      "picture forms, and may be of any paper."
    </p>
    <p class="muted">
      "On each unlisted beat after a door's first line, its keeper puts nothing in, but waits at "
      "the door as if with a lantern. The offices take their turns by who is waiting."
    </p>
    if shown.left_out is not none {
      <p class="muted">
        "A door stays shut until its first line, and nobody waits there before then. A door may "
        "still begin with spares, if other lanterns need them to keep their beats and windows."
      </p>
    }
  </section>
}

// On the screen, a door's pages run together under the first one's heading.
view DoorPages(door: Door, shown: Sheet) {
  pages = printed_pages.pages_of(door.lines())

  <section class="door" id="door-{door.number}" aria-label={door.name} tabindex="-1">
    for k, lines in pages key k {
      <div class="page">
        <PageHead door={door} shown={shown} number={k + 1} count={pages.size}/>
        <ul>
          for line in lines {
            <li>"{wording.beats_of(line)}: " <Lot count={line.count()} paper={line.paper}/></li>
          }
        </ul>
      </div>
    }
  </section>
}

// A doorkeeper gets only their own printed pages, so each repeats what they need from the summary.
view PageHead(door: Door, shown: Sheet, number: Int, count: Int) {
  <div class="caption">{wording.caption_of(shown)}</div>
  <header class="row">
    <h3>{door.name}</h3>
    <p class="muted">{door.lanterns.size.with_noun("lantern")}</p>
    if count > 1 { <p class="page-number">"Page {number} of {count}"</p> }
  </header>
  if count > 1 {
    <p class="reminder">"This door's list takes {count} pages. Follow them in order."</p>
  }
  match door.opening() {
    none => <p class="reminder">"Keep the door shut."</p>
    some(1) => {}
    some(beat) => <p class="reminder">"Keep the door shut until beat {beat}."</p>
  }
  if door.must_wait(shown.beat) {
    <p class="reminder">
      "After the first line, wait at the door on each beat that isn't listed, up to beat "
      "{shown.beat}. Put nothing in, but stand as if with a lantern."
    </p>
  }
}

// Some lanterns of one paper, with its swatch, or else some spares.
view Lot(count: Int, paper: Color?) {
  "{count.with_commas()} {wording.name_of(paper)}"
  if paper is some(color) {
    (red, green, blue) = color.channels()
    <span class="sample" style.background-color="rgb({red} {green} {blue})"></span>
  }
}
