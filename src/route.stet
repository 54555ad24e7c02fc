// Finds the quickest chain of associations to a tale.
import ./talk { Talk }

pub data Route {
  tales: List<Int>,  // Each names the next, and the last is the goal.
  turns: Int,        // how long it takes until he can turn to the goal, if nothing bursts
}

// The route starts with the tale that he's on, or with one that's open. There's none while the goal
// waits for other tales.
pub fn find(talk: Talk, goal: Int) -> Route? {
  if talk.in_the_way(goal) is not none { return none }
  var best = List<Route?>()
  for tale in 0..talk.channels.size {
    best.push(if tale == goal { Route { tales: [goal], turns: 0 } } else { none })
  }

  while shorten(talk, edit best) {}

  starts = talk.tales_where(tale => tale == talk.current or talk.is_open(tale))
  try starts.filter_map(tale => best[tale]).min_by(route => route.turns)
}

// One round of Bellman-Ford over each tale's best route. Returns whether any got shorter.
fn shorten(talk: Talk, edit best: [Route?]) -> Bool {
  var has_changed = false
  for tale in 0..best.size {
    if talk.in_the_way(tale) is not none { continue }
    for at, passage in talk.life.tales[tale].passages {
      // Even if he has told that passage, it takes a turn to pass through the tale.
      turns_here = max(at + 1 - talk.channels[tale].told, 1)
      for named in passage.names {
        onward = best[named] else continue
        turns = turns_here + onward.turns
        if best[tale] is some(known) and known.turns <= turns { continue }
        best[tale] = Route { tales: [tale] + onward.tales, turns }
        has_changed = true
      }
    }
  }

  has_changed
}
