// All that a designer decides.
import json { Json }
import random
import ../rules/loading { Picture }
import ../rules/routes { Routes }
import ../rules/skyline
import ./weaving

const storm_breaks = 3

// With no painting, the festival shows the gallery's pictures in turn.
pub data Design { routes: Routes, painting: Picture? = none }
pub Design is Json

pub fn Design.new() -> Design { Design { routes: weaving.weave(1) } }

// Cuts a few routes, for a person to find and mend. One stroke is enough for each.
pub fn Design.raise_storm(edit self, seed: Int) {
  var rng = random.new(seed)
  exposed = skyline.windows.filter(window => {
    office = @routes.offices[window]
    office.even is :to(_) and not office.is_fork()
  })

  for window in rng.sample(exposed, min(storm_breaks, exposed.size)) {
    @routes.lead(window, :nowhere)
  }
}
