// The two paintings that the Picture menu keeps, as a person meets them.
import json
import test_tabs { BrowserTab, becomes_true, css, role, wait }
import ../design/design { Design }
import ../design/gallery { Subject }
import ../design/weaving
import ../rules/color { Color }
import ../rules/helpers { all_in, at, motley, shafts }
import ../rules/loading { Picture }
import ../rules/routes { Routes }
import ../rules/skyline { WindowId }
import ../testing/hands { drag, paint_gold_line, paint_line }
import ../testing/looking { draw, papers_in, sample_windows }
import ../testing/storing { saved_design, saved_text, store_design, store_text }
import ../testing/visiting { choose, items_of, open_city, reload, title }
import ./tools { Tool }

with test_tabs

// What the Picture menu lists above the gallery.
fn listed(tab: BrowserTab) -> List<Text> {
  items = items_of(tab, "Picture")
  items[..items.find("The Koi") else panic("the gallery isn't listed")]
}

// The colors that are drawn in these windows on the announced beat.
fn formed(tab: BrowserTab, windows: [WindowId]) -> List<Color> {
  for label in ["Watch", "Hurry to the picture"] { tab.click(label) }
  expect becomes_true(8s, () => tab.has_text(css(".announcement"), "now!"))
  draw(tab)
  papers_in(tab, windows)
}

fn expect_on_show(tab: BrowserTab, painting: Picture) {
  windows = sample_windows() + [at(30, 10), at(45, 10), at(2, 3), at(2, 8)]
  expect title(tab) == "Your Picture" and saved_design(tab).painting == painting
  expect formed(tab, windows) == windows.map(window => painting[window])
}

test "a painting outlasts a look at the gallery and a reload" {
  set_time_limit(12m)
  tab = open_city()
  expect listed(tab) == []
  gold_line = paint_gold_line(tab)
  choose(tab, "Picture", "The Owl")
  reload(tab)
  expect title(tab) == "The Koi" and listed(tab) == ["Your Picture"]

  choose(tab, "Picture", "Your Picture")
  expect formed(tab, skyline.windows) == skyline.windows.map(window => gold_line[window])
  expect papers_in(tab, [at(30, 10), at(2, 3)]) == [:gold, :midnight]
}

test "a painting outlasts a look at the gallery in another tab" {
  set_time_limit(12m)
  (first, second) = (open_city(), open_city())
  gold_line = paint_gold_line(first)
  choose(second, "Picture", "The Owl")
  choose(first, "Chains", "Straight up")
  expect listed(first) == ["Your Picture"] and listed(second) == ["Your Picture"]

  choose(second, "Picture", "Your Picture")
  expect saved_design(first).routes == weaving.straight()
  for tab in [first, second] { expect_on_show(tab, gold_line) }
}

test "leaving a painting for the gallery is one step, however many pictures are looked at" {
  set_time_limit(12m)
  tab = open_city()
  gold_line = paint_gold_line(tab)
  for item in ["The Owl", "The Lotus"] { choose(tab, "Picture", item) }
  tab.click("Undo")
  expect_on_show(tab, gold_line)
  tab.click("Redo")
  expect title(tab) == "The Lotus" and listed(tab) == ["Your Picture"]
}

test "a painting comes back on the routes as they are now, and choosing it again does nothing" {
  set_time_limit(5m)
  tab = open_city()
  paint_gold_line(tab)
  choose(tab, "Picture", "The Owl")
  choose(tab, "Chains", "Remove them all")
  choose(tab, "Picture", "Your Picture")
  wait(1s)
  tab.click("Pause or play")
  wait(1s)
  expect title(tab) == "Your Picture" and tab.is_visible("1,794 windows out of reach")

  countdown = tab.texts(role(:timer))
  choose(tab, "Picture", "Your Picture")
  expect tab.texts(role(:timer)) == countdown
  tab.click("Undo")
  expect title(tab) == "The Owl" and tab.is_visible("1,794 windows out of reach")
}

test "a design that was saved before paintings could be put away still opens" {
  set_time_limit(12m)
  tab = open_city()
  gold_line = paint_gold_line(tab)
  (routes, painting) = (json.encode(weaving.straight()), json.encode(gold_line))
  store_text(tab, "\{\"routes\":{routes},\"painting\":{painting}}")
  reload(tab)
  expect listed(tab) == ["Your Picture"]
  expect_on_show(tab, gold_line)
  expect tab.is_visible("Beat 49: now!")
}

test "the brush shows the gallery's picture as its plan while the painting is put away" {
  set_time_limit(12m)
  tab = open_city()
  paint_gold_line(tab)
  choose(tab, "Picture", "The Owl")
  draw(tab)
  owl = Subject.owl.picture()
  expect papers_in(tab, sample_windows()) == sample_windows().map(window => owl[window])
}

test "a painting outlasts a dab on a gallery picture and a reload, and the two can be swapped" {
  set_time_limit(12m)
  tab = open_city()
  gold_line = paint_gold_line(tab)
  choose(tab, "Picture", "The Owl")
  tab.click("red")
  tab.type("Brush size", "1")
  drag(tab, at(2, 3), at(2, 3))
  var dabbed = Subject.owl.picture()
  dabbed[at(2, 3)] = :red
  expect title(tab) == "Your Picture" and saved_design(tab).painting == dabbed

  reload(tab)
  expect listed(tab) == ["Your Picture", "Your Earlier Picture"]
  for painting in [gold_line, dabbed] {
    choose(tab, "Picture", "Your Earlier Picture")
    expect_on_show(tab, painting)
  }
}

test "a painting outlasts two blank canvases and a reload, and a blank one isn't kept for it" {
  set_time_limit(12m)
  tab = open_city()
  gold_line = paint_gold_line(tab)
  for _ in 0..2 { choose(tab, "Picture", "Blank canvas") }
  reload(tab)
  expect listed(tab) == ["Your Picture", "Your Earlier Picture"]
  choose(tab, "Picture", "Your Earlier Picture")
  expect_on_show(tab, gold_line)
  expect listed(tab) == ["Your Picture"]
}

test "a third painting drops the earlier one, and Undo brings that back" {
  set_time_limit(12m)
  tab = open_city()
  gold_line = paint_gold_line(tab)
  red_line = paint_line(tab, :red, at(2, 3), at(2, 8))
  choose(tab, "Picture", "Blank canvas")
  expect saved_design(tab).earlier == red_line and not is_saved(tab, gold_line)
  tab.click("Undo")
  expect_on_show(tab, red_line)
  expect saved_design(tab).earlier == gold_line
}

type Deed = pick(menu: Text, item: Text) | stroke(Tool) | reload

// The menus are read from the page, so that an item that's added later is tried too.
fn every_deed(tab: BrowserTab) -> List<Deed> {
  picks =
    ["Picture", "Chains"].flat_map(menu => items_of(tab, menu).map(item => Deed.pick(menu, item)))

  picks + Tool.all.map(tool => Deed.stroke(tool)) + [Deed.reload]
}

fn Deed.do(self, tab: BrowserTab) {
  match self {
    :pick(menu, item) => choose(tab, menu, item)
    :stroke(tool) => {
      tab.press(tool.name.first_bytes(1))
      drag(tab, at(2, 3), at(3, 4))
    }
    :reload => reload(tab)
  }
}

fn is_saved(tab: BrowserTab, painting: Picture) -> Bool {
  saved_text(tab) is some(text) and text.contains(json.encode(painting))
}

test "nothing that a person can do loses or alters their only painting, except brushing it" {
  set_time_limit(12m)
  is_put_away = each(false, true)
  tab = open_city()
  design = Design { routes: shafts([2, 3]), painting: motley(), is_put_away }
  store_design(tab, design)
  var spoilers = List<Deed>()
  for deed in every_deed(tab) {
    store_design(tab, design)
    deed.do(tab)
    if not is_saved(tab, motley()) { spoilers.push(deed) }
  }

  expect spoilers == (if is_put_away { [] } else { [Deed.stroke(:paint)] })
}

// The rules of README.md, "Your paintings", written out plainly.
data Kept {
  yours: Picture? = none,
  earlier: Picture? = none,
  is_gallery: Bool = true,
  has_routes: Bool = false,
}

type Step = gallery | yours | earlier | blank | dab(Color) | chains

fn Kept.with_new(self, painting: Picture) -> Kept {
  is_worth_keeping = @yours is some(yours) and skyline.windows.any(it => yours[it] != :midnight)
  earlier = if is_worth_keeping { @yours } else { @earlier }
  Kept { ..self, yours: painting, earlier, is_gallery: false }
}

fn Kept.dabbed(self, paper: Color, shown_title: Str) -> Kept {
  subject = Subject.all.first_where(subject => subject.title == shown_title)
  var painting = subject?.picture() else @yours else panic("nothing is on show")
  if painting[at(2, 3)] == paper { return self }
  painting[at(2, 3)] = paper
  if @is_gallery { @with_new(painting) } else { Kept { ..self, yours: painting } }
}

// Makes a change in the page, and returns what should then be kept.
fn Kept.after(self, step: Step, tab: BrowserTab) -> Kept {
  match step {
    :gallery => {
      choose(tab, "Picture", "The Owl")
      Kept { ..self, is_gallery: true }
    }
    :yours => {
      choose(tab, "Picture", "Your Picture")
      Kept { ..self, is_gallery: false }
    }
    :earlier => {
      choose(tab, "Picture", "Your Earlier Picture")
      Kept { ..self, earlier: none }.with_new(@earlier else panic("there's no earlier painting"))
    }
    :blank => {
      choose(tab, "Picture", "Blank canvas")
      @with_new(all_in(:midnight))
    }
    :dab(paper) => {
      shown_title = title(tab)
      for label in ["Paint", paper.name] { tab.click(label) }
      tab.type("Brush size", "1")
      drag(tab, at(2, 3), at(2, 3))
      @dabbed(paper, shown_title)
    }
    :chains => {
      choose(tab, "Chains", if @has_routes { "Remove them all" } else { "Straight up" })
      Kept { ..self, has_routes: not @has_routes }
    }
  }
}

fn Kept.expect_in(self, tab: BrowserTab) {
  design = saved_design(tab)
  expect design.painting == @yours and design.earlier == @earlier
  expect (design.routes != Routes()) == @has_routes
  expect (title(tab) != "Your Picture") == @is_gallery

  var names = List<Text>()
  if @yours is not none { names.push("Your Picture") }
  if @earlier is not none { names.push("Your Earlier Picture") }
  expect listed(tab) == names
}

test "each change is one step for Undo and Redo, reaches the other tab and outlasts a reload" {
  set_time_limit(20m)
  steps: List<Step> = [
    :gallery, :blank, :blank, :gallery, :blank, :dab(:red), :yours, :gallery, :gallery, :chains,
    :dab(:red), :earlier, :gallery, :earlier, :gallery, :yours, :gallery, :blank, :dab(:lime),
    :dab(:midnight), :gallery, :dab(:pink), :blank, :earlier,
  ]

  // A pause keeps the gallery from moving on in the middle of a step.
  tabs = [open_city(), open_city()]
  for tab in tabs { tab.click("Pause or play") }
  store_design(tabs[0], Design { routes: Routes() })

  var kept = Kept {}
  for k, step in steps {
    (tab, other) = (tabs[k % 2], tabs[1 - k % 2])
    next = kept.after(step, tab)
    expect tab.is_enabled("Undo") == (next != kept)
    if next != kept {
      tab.click("Undo")
      kept.expect_in(tab)
      expect tab.is_disabled("Undo")
      tab.click("Redo")
    }

    kept = next
    reload(tab)
    tab.click("Pause or play")
    for either in [tab, other] { kept.expect_in(either) }
  }
}
