// What the rules for one beat come to over many. These are worded by what a person could see from
// the street, and not by the records that forks and merges keep.
import ./rehearsal { Rehearsal }
import ./routes { Parity }
import ./skyline { WindowId }
import ./turns { Source }

// A fork only sends two lanterns in a row the same way if its other branch has been without room.
pub proof fn fork_alternates(rehearsal: Rehearsal, fork: WindowId, first: Size, second: Size) {
  spec (routes, beats) = (rehearsal.routes, rehearsal.passings)

  require first < second < rehearsal.length()
  require routes.offices[fork].is_fork() and not routes.is_paired(fork)
  require beats[first].sends(fork) and beats[second].sends(fork)
  require every beat in first + 1..second { not beats[beat].sends(fork) }

  spec side = beats[first].sides[fork]
  claim if beats[second].sides[fork] == side {
    any beat in first + 1..=second { beats[beat].is_jammed(routes.way(fork, side.other())) }
  }

  way_is_recorded(rehearsal, fork, side, first, second)
  way_is_recorded(rehearsal, fork, side.other(), first, second)
  if routes.way(fork, side.other()) is :to(next) {
    wait_is_recorded(rehearsal, next, first + 1, second)
  }
}

// A merge never serves one giver twice while another waits. It has at most nine, so none waits
// forever.
pub proof fn merge_passes_nobody_over(
  rehearsal: Rehearsal,
  window: WindowId,
  waiting: Source,
  first: Size,
  second: Size,
) {
  spec (routes, beats) = (rehearsal.routes, rehearsal.passings)

  require first < second < rehearsal.length()
  require turns.offers(routes, rehearsal.traffic[second], beats[second].sides, waiting, window)

  spec rival = beats[first].sources[window]
  claim if beats[second].sources[window] == rival and rival != :window(window) {
    any beat in first..second { beats[beat].sources[window] == waiting }
  }

  if beats[second].sources[window] != rival or rival == :window(window) { return }
  (traffic, sides) = (rehearsal.traffic[second], beats[second].sides)
  door_is_recorded(rehearsal, window, first, second)

  // The rival is served on both beats, and so offers on both.
  prove beats[second].merges_take_turns(routes, traffic)
  if rival is :window(from) {
    // Only one of its sides leads here.
    prove beats[first].sends(from) and beats[first].sides[from] == sides[from]
    way_is_recorded(rehearsal, from, sides[from], first, second)
  }

  // The rival went first again, so the waiting giver was served at least as lately.
  prove traffic.last_served(sides, waiting, window) > rehearsal.traffic[first].beat
  if waiting is :window(from) { way_is_recorded(rehearsal, from, sides[from], first, second) }
}

// Each of the traffic's records is later than `since` just if its event has happened since then.
proof fn way_is_recorded(
  rehearsal: Rehearsal,
  from: WindowId,
  side: Parity,
  since: Size,
  now: Size,
) {
  require since <= now <= rehearsal.length()
  claim (rehearsal.traffic[now].last_used.way(from, side) > rehearsal.traffic[since].beat)
    == any beat in since..now {
      rehearsal.passings[beat].sends(from) and rehearsal.passings[beat].sides[from] == side
    }

  if now > since { way_is_recorded(rehearsal, from, side, since, now - 1) }
}

proof fn door_is_recorded(rehearsal: Rehearsal, window: WindowId, since: Size, now: Size) {
  require since <= now <= rehearsal.length()
  claim (rehearsal.traffic[now].last_used.door[window] > rehearsal.traffic[since].beat)
    == any beat in since..now { rehearsal.passings[beat].sources[window] == :street }

  if now > since { door_is_recorded(rehearsal, window, since, now - 1) }
}

proof fn wait_is_recorded(rehearsal: Rehearsal, window: WindowId, since: Size, now: Size) {
  require since <= now <= rehearsal.length()
  claim (rehearsal.traffic[now].last_waited[window] > rehearsal.traffic[since].beat)
    == any beat in since..now { rehearsal.passings[beat].moves[window] == :to(window) }

  if now > since { wait_is_recorded(rehearsal, window, since, now - 1) }
}
