// Finds the quickest chain of associations to a tale.
part proofs/route

import ./talk { Talk, can_turn_to, is_clear }

pub data Route {
  tales: List<Int>,  // Each names the next, and the last is the goal.
  turns: Int,        // how long it takes until he can turn to the goal, if nothing bursts
}

pub spec fn can_start_at(talk: Talk, tale: Int) -> Bool {
  tale == talk.current or can_turn_to(talk, tale)
}

// How long he has to stay on a tale before the subjects in this passage are open.
pub spec fn turns_until(talk: Talk, tale: Int, at: Int) -> Int {
  claim result >= 1

  if 0 <= tale < talk.channels.size and at > talk.channels[tale].told {
    at - talk.channels[tale].told + 1
  } else {
    1
  }
}

// Whether some chain of associations leads from the tale to the goal in at most this many turns.
pub spec fn leads_to(talk: Talk, tale: Int, goal: Int, turns: Int) -> Bool {
  claim if result { is_clear(talk, goal) }
  decreases max(turns + 1, 0)

  if turns < 0 or not is_clear(talk, tale) { return false }
  tale == goal or any at, passage in talk.life.tales[tale].passages {
    any named in passage.names {
      leads_to(talk, named, goal, turns - turns_until(talk, tale, at))
    }
  }
}

// The chain ends at the goal, and any tale just before that names it.
spec fn arrives_at(talk: Talk, tales: [Int], goal: Int) -> Bool {
  match tales {
    [.., link, last] => last == goal
      and 0 <= link < talk.life.tales.size
      and any passage in talk.life.tales[link].passages { passage.names.has(goal) }
    [only] => only == goal
    [] => false
  }
}

// The route starts with the tale that he's on, or with one that's open. There's none while the goal
// waits for other tales.
pub fn find(talk: Talk, goal: Int) -> Route? {
  claim terminates

  // The goal can really be reached from where the route starts, in the time that it gives.
  claim if result is some(route) {
    route.tales.size > 0
      and can_start_at(talk, route.tales[0])
      and leads_to(talk, route.tales[0], goal, route.turns)
  }

  claim if result is some(route) { arrives_at(talk, route.tales, goal) }

  // If there's any way to the goal, it's found, and no other is quicker.
  claim every start in 0..talk.channels.size {
    every turns: Int {
      if can_start_at(talk, start) and leads_to(talk, start, goal, turns) {
        result is some(route) and route.turns <= turns
      }
    }
  }

  if talk.in_the_way(goal) is not none { return none }
  var best = List<Route?>()
  for tale in 0..talk.channels.size {
    best.push(if tale == goal { Route { tales: [goal], turns: 0 } } else { none })
  }

  while shorten(talk, goal, edit best) {
    decreases (unknown(best), total_turns(best))
  }

  proof settled_routes_are_quickest(talk, goal, best)
  starts = talk.tales_where(tale => tale == talk.current or talk.is_open(tale))
  try starts.filter_map(tale => best[tale]).min_by(route => route.turns)
}

// One round of Bellman-Ford over each tale's best route. Returns whether any got shorter. The goal
// is only passed for the claims.
fn shorten(talk: Talk, goal: Int, edit best: [Route?]) -> Bool {
  proved require are_real(talk, goal, best)
  claim are_real(talk, goal, best)
  claim if result { is_progress(old best, best) } else { is_settled(talk, best) }

  var has_changed = false
  for tale in 0..best.size {
    invariant are_real(talk, goal, best)
    invariant if has_changed { is_progress(old best, best) } else { best == old best }
    invariant has_changed or every done in 0..tale { is_tale_settled(talk, best, done) }

    if talk.in_the_way(tale) is not none { continue }
    for at, passage in talk.life.tales[tale].passages {
      invariant has_changed or every done in 0..at { is_passage_settled(talk, best, tale, done) }

      // Even if he has told that passage, it takes a turn to pass through the tale.
      turns_here = max(at + 1 - talk.channels[tale].told, 1)
      for place, named in passage.names {
        invariant are_real(talk, goal, best)
        invariant has_changed
          or every done in passage.names[..place] { is_link_settled(talk, best, tale, at, done) }

        onward = best[named] else continue
        turns = turns_here + onward.turns
        if best[tale] is some(known) and known.turns <= turns { continue }
        best[tale] = Route { tales: [tale] + onward.tales, turns }
        has_changed = true
      }
    }
  }

  has_changed
}
