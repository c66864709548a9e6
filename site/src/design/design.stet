// All that a designer decides.
import json { Json }
import random
import ../rules/loading { Picture }
import ../rules/routes { Routes }
import ../rules/skyline
import ./weaving

const storm_breaks = 3

// `painting` is Your Picture. If there's none, or it's put away, the festival shows the gallery's
// pictures in turn. `earlier` is Your Earlier Picture.
pub data Design {
  routes: Routes,
  painting: Picture? = none,
  is_put_away: Bool = false,
  earlier: Picture? = none,
}

pub Design is Json

pub fn Design.new() -> Design { Design { routes: weaving.weave(1) } }

pub fn Design.shows_gallery(self) -> Bool { @painting is none or @is_put_away }

pub fn Design.painting_on_show(self) -> Picture? {
  if @shows_gallery() { none } else { @painting }
}

pub fn Design.show_gallery(edit self) { @is_put_away = @painting is not none }

pub fn Design.show_painting(edit self) {
  claim identical(self, Design { ..old self, is_put_away: @is_put_away })
  claim @painting_on_show() == @painting

  @is_put_away = false
}

pub fn Design.start_painting(edit self, take canvas: Picture) {
  claim identical(@routes, old @routes) and @painting_on_show() == canvas

  // A painting is only lost if it's blank, or if it's the earlier of two and the other isn't blank.
  claim if old @painting is some(last) and not is_blank(last) {
    @earlier == last
  } else {
    @earlier == old @earlier
  }

  if @painting is some(last) and not is_blank(last) { @earlier = last }
  (@painting, @is_put_away) = (canvas, false)
}

pub fn Design.swap_paintings(edit self) {
  claim identical(@routes, old @routes)
  claim if old @earlier is some(chosen) {
    @painting_on_show() == chosen
      and @earlier == (if old @painting is some(last) and not is_blank(last) { last } else { none })
  } else {
    identical(self, old self)
  }

  // No painting is lost that has any color in it.
  claim every painting: Picture {
    if (old self).keeps(painting) and not is_blank(painting) { @keeps(painting) }
  }

  chosen = @earlier.take() else return
  @start_painting(chosen)
}

spec fn Design.keeps(self, painting: Picture) -> Bool {
  @painting == painting or @earlier == painting
}

// The places above the roofs don't count, since they're never shown and no brush reaches them.
fn is_blank(picture: Picture) -> Bool {
  skyline.windows.all(window => picture[window] == :midnight)
}

// Cuts a few routes, for a person to find and mend. One stroke is enough for each.
pub fn Design.raise_storm(edit self, seed: Int) {
  claim identical(self, Design { ..old self, routes: @routes })

  var rng = random.new(seed)
  exposed = skyline.windows.filter(window => {
    office = @routes.offices[window]
    office.even is :to(_) and not office.is_fork()
  })

  for window in rng.sample(exposed, min(storm_breaks, exposed.size)) {
    @routes.lead(window, :nowhere)
  }
}
