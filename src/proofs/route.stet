// Why the search for a route ends, and finds the quickest.
part of route

spec fn are_real(talk: Talk, goal: Int, best: [Route?]) -> Bool {
  best.size == talk.channels.size
    and 0 <= goal < best.size
    and best[goal] is some(arrived)
    and arrived.turns == 0
    and every tale, entry in best {
      if entry is some(route) {
        route.tales.size > 0
          and route.tales[0] == tale
          and arrives_at(talk, route.tales, goal)
          and route.turns >= 0
          and leads_to(talk, tale, goal, route.turns)
      }
    }
}

spec fn unknown(best: [Route?]) -> Int { best.count(entry => entry is none) }

spec fn total_turns(best: [Route?]) -> Int {
  best.sum(entry => if entry is some(route) { max(route.turns, 0) } else { 0 })
}

spec fn is_progress(before: [Route?], after: [Route?]) -> Bool {
  unknown(after) < unknown(before)
    or (unknown(after) == unknown(before) and total_turns(after) < total_turns(before))
}

spec fn is_link_settled(talk: Talk, best: [Route?], tale: Int, at: Int, named: Int) -> Bool {
  if 0 <= tale < best.size and 0 <= named < best.size and best[named] is some(onward) {
    best[tale] is some(route) and route.turns <= turns_until(talk, tale, at) + onward.turns
  } else {
    true
  }
}

spec fn is_passage_settled(talk: Talk, best: [Route?], tale: Int, at: Int) -> Bool {
  0 <= tale < talk.life.tales.size
    and 0 <= at < talk.life.tales[tale].passages.size
    and every named in talk.life.tales[tale].passages[at].names {
      is_link_settled(talk, best, tale, at, named)
    }
}

spec fn is_tale_settled(talk: Talk, best: [Route?], tale: Int) -> Bool {
  not is_clear(talk, tale) or every at in 0..talk.life.tales[tale].passages.size {
    is_passage_settled(talk, best, tale, at)
  }
}

spec fn is_settled(talk: Talk, best: [Route?]) -> Bool {
  every tale in 0..best.size { is_tale_settled(talk, best, tale) }
}

proof fn settled_routes_are_quickest(talk: Talk, goal: Int, best: [Route?]) {
  require are_real(talk, goal, best), is_settled(talk, best)
  claim every tale in 0..best.size {
    every turns: Int {
      if leads_to(talk, tale, goal, turns) { is_within(best, tale, turns) }
    }
  }

  prove every tale in 0..best.size {
    every turns: Int {
      if leads_to(talk, tale, goal, turns) { is_within(best, tale, turns) }
    }
  } by {
    none_is_quicker(talk, goal, best, tale, turns)
  }
}

spec fn is_within(best: [Route?], tale: Int, turns: Int) -> Bool {
  0 <= tale < best.size and best[tale] is some(route) and route.turns <= turns
}

proof fn none_is_quicker(talk: Talk, goal: Int, best: [Route?], tale: Int, turns: Int) {
  require are_real(talk, goal, best), is_settled(talk, best)
  claim if leads_to(talk, tale, goal, turns) { is_within(best, tale, turns) }
  decreases max(turns + 1, 0)

  if turns < 0 or not is_clear(talk, tale) or tale == goal { return }
  prove every at, passage in talk.life.tales[tale].passages {
    every named in passage.names {
      if leads_to(talk, named, goal, turns - turns_until(talk, tale, at)) {
        is_within(best, tale, turns)
      }
    }
  } by {
    none_is_quicker(talk, goal, best, named, turns - turns_until(talk, tale, at))
  }
}
