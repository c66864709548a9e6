// What the loading sheet says: its summary, and then each door's printed pages. The same markup
// serves the screen and the printer, and style.css chooses what each of them shows.
import ../rules/color { Color }
import ../sheet/printed_pages
import ../sheet/sheet { Door, Sheet }
import ../sheet/wording

pub view Printout(shown: Sheet) {
  <Summary shown={shown}/>
  for door in shown.doors { <DoorPages door={door} shown={shown}/> }
}

view Summary(shown: Sheet) {
  <section class="summary stack">
    <h3>{shown.title}</h3>
    <ul class="figures" aria-label="Totals">
      <li>"Forms on beat {shown.beat}"</li>
      <li>{shown.doors.size.with_noun("door")}</li>
      <li>{shown.lantern_count().with_noun("lantern")}</li>
      <li>{shown.count_of(none).with_noun("spare")}</li>
      if shown.left_out is some(count) { <li>"{count.with_noun("spare")} left out"</li> }
    </ul>
    if shown.doors.is_empty() {
      <p>"No doors are open."</p>
    } else {
      <ul class="figures" aria-label="Papers">
        for paper in Color.all {
          count = shown.count_of(paper)
          if count > 0 { <li><Lot count={count} paper={paper}/></li> }
        }
      </ul>
    }
    if shown.out_of_reach > 0 {
      <p class="unreachable">"{shown.out_of_reach.with_noun("window")} out of reach"</p>
    }
    <p class="muted">
      "This plans one performance on your routes, from an empty city, with beats counted from 1. "
      "Columns and floors count from 1 at the bottom left. A spare has already flown when the "
      "picture forms, and may be of any paper."
    </p>
    <p class="muted">
      "On each unlisted beat after a door's first line, its keeper puts nothing in, but waits at "
      "the door as if with a lantern. The offices take their turns by who is waiting."
    </p>
    if shown.left_out is not none {
      <p class="muted">
        "A door stays shut until its first line, and nobody waits there before then. A door may "
        "still begin with spares, if other lanterns need them to keep their beats and windows."
      </p>
    }
  </section>
}

// On the screen, a door's pages run together under the first one's heading.
view DoorPages(door: Door, shown: Sheet) {
  pages = printed_pages.pages_of(door.lines())

  <section class="door" id="door-{door.number}" aria-label={door.name} tabindex="-1">
    for k, lines in pages key k {
      <div class="page">
        <PageHead door={door} shown={shown} number={k + 1} count={pages.size}/>
        <ul>
          for line in lines {
            <li>"{wording.beats_of(line)}: " <Lot count={line.count()} paper={line.paper}/></li>
          }
        </ul>
      </div>
    }
  </section>
}

// A doorkeeper gets only their own printed pages, so each repeats what they need from the summary.
view PageHead(door: Door, shown: Sheet, number: Int, count: Int) {
  <div class="caption">{wording.caption_of(shown)}</div>
  <header class="row">
    <h3>{door.name}</h3>
    <p class="muted">{door.lanterns.size.with_noun("lantern")}</p>
    if count > 1 { <p class="page-number">"Page {number} of {count}"</p> }
  </header>
  if count > 1 {
    <p class="reminder">"This door's list takes {count} pages. Follow them in order."</p>
  }
  match door.opening() {
    none => <p class="reminder">"Keep the door shut."</p>
    some(1) => {}
    some(beat) => <p class="reminder">"Keep the door shut until beat {beat}."</p>
  }
  if door.must_wait(shown.beat) {
    <p class="reminder">
      "After the first line, wait at the door on each beat that isn't listed, up to beat "
      "{shown.beat}. Put nothing in, but stand as if with a lantern."
    </p>
  }
}

// Some lanterns of one paper, with its swatch, or else some spares.
view Lot(count: Int, paper: Color?) {
  "{count.with_commas()} {wording.name_of(paper)}"
  if paper is some(color) {
    (red, green, blue) = color.channels()
    <span class="sample" style.background-color="rgb({red} {green} {blue})"></span>
  }
}
