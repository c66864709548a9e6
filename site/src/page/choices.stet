// The paintbox, and the menus of ready-made pictures and routes.
import icons { Icon }
import widgets/menus { Menu, MenuItem }
import ../design/gallery { Subject }
import ../design/weaving
import ../rules/color { Color }
import ../rules/routes { Routes }
import ./studio
import ./tools

pub view Paintbox() {
  <div class="toolbar">
    <div role="group" aria-label="Paper">
      for paper in Color.all {
        (red, green, blue) = paper.channels()
        <button
          class="plain swatch"
          style.background-color="rgb({red} {green} {blue})"
          aria-label={paper.name}
          aria-pressed={paper == tools.paper}
          on.click={tools.choose_paper(paper)}
        ></button>
      }
    </div>
    <input
      type="range"
      aria-label="Brush size"
      data-tip="Brush size"
      min="1"
      max="5"
      value={tools.brush_size}
      on.input={tools.resize_brush(value)}
    />
  </div>
}

pub view PictureMenu() {
  <Menu class="ghost" popup_class="picture-menu" aria-label="Picture">
    view label() {
      <Icon name={icons.image}/> <span class="wide-only">"Picture"</span>
    }
    if studio.running.design.painting is not none {
      <MenuItem on.click={studio.show_painting()}>"Your Picture"</MenuItem>
    }
    if studio.running.design.earlier is not none {
      <MenuItem on.click={studio.swap_paintings()}>"Your Earlier Picture"</MenuItem>
    }
    for subject in Subject.all {
      <MenuItem on.click={studio.feature(subject)}>{subject.title}</MenuItem>
    }
    <MenuItem on.click={start_painting()}>"Blank canvas"</MenuItem>
  </Menu>
}

pub view RoutesMenu() {
  <Menu class="ghost" aria-label="Chains">
    view label() {
      <Icon name={icons.shuffle}/> <span class="wide-only">"Chains"</span>
    }
    <MenuItem on.click={studio.replace_routes(weaving.weave(new_seed()))}>"Weave anew"</MenuItem>
    <MenuItem on.click={studio.replace_routes(weaving.straight())}>"Straight up"</MenuItem>
    <MenuItem on.click={start_repairs()}>"Let a storm break some"</MenuItem>
    <MenuItem on.click={start_routing()}>"Remove them all"</MenuItem>
  </Menu>
}

fn new_seed() -> Int { Random.below(1_000_000) }

fn start_painting() {
  studio.clear_picture()
  tools.take_up(:paint)
}

fn start_repairs() {
  studio.raise_storm(new_seed())
  tools.take_up(:route)
}

fn start_routing() {
  studio.replace_routes(Routes())
  tools.take_up(:route)
}
