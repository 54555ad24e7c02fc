// Why the guide's loop ends.
part of guide

spec fn is_needed(talk: Talk, tale: Int) -> Bool {
  0 <= tale < talk.life.tales.size
    and not is_drained(talk, tale)
    and (talk.life.tales[tale].fact is not none
      or any other in talk.life.tales { other.waits_for.has(tale) })
}

spec fn is_near(talk: Talk, start: Int, turns: Int) -> Bool {
  any goal in 0..talk.channels.size { is_needed(talk, goal) and leads_to(talk, start, goal, turns) }
}

spec fn distance(talk: Talk) -> Int {
  if nearest(talk) is some(way) { way.turns } else { 0 }
}

// How many passages of the first `count` tales he has still to tell.
spec fn untold(talk: Talk, count: Int) -> Int {
  claim result >= 0

  if not 0 < count <= talk.channels.size { return 0 }
  last = count - 1
  untold(talk, last) + talk.life.tales[last].passages.size - talk.channels[last].told
}

proof fn less_is_untold(before: Talk, after: Talk, turn: Turn, count: Int) {
  require before.life == after.life, 0 <= count <= before.channels.size
  require every tale in 0..before.channels.size {
    after.channels[tale].told
      == before.channels[tale].told
        + if tale == turn.tale and turn.passage is not none { 1 } else { 0 }
  }

  claim untold(after, count)
    == untold(before, count)
      - if 0 <= turn.tale < count and turn.passage is not none { 1 } else { 0 }

  if count > 0 { less_is_untold(before, after, turn, count - 1) }
}

spec fn has_same_places(a: Talk, b: Talk) -> Bool {
  a.life == b.life
    and every tale in 0..a.channels.size { a.channels[tale].told == b.channels[tale].told }
}

// What leads where depends only on how much of each tale has been told.
proof fn same_ways(a: Talk, b: Talk, tale: Int, goal: Int, turns: Int) {
  require has_same_places(a, b)
  claim if leads_to(a, tale, goal, turns) { leads_to(b, tale, goal, turns) }
  decreases max(turns + 1, 0)

  if turns < 0 or not is_clear(a, tale) { return }
  prove every at, passage in a.life.tales[tale].passages {
    every named in passage.names {
      if leads_to(a, named, goal, turns - turns_until(a, tale, at)) {
        leads_to(b, named, goal, turns - turns_until(b, tale, at))
      }
    }
  } by {
    same_ways(a, b, named, goal, turns - turns_until(a, tale, at))
  }
}

// Every subject of a finished tale is open while he's on it, and one of them is a turn nearer.
proof fn finished_tale_leads_on(talk: Talk, turns: Int) {
  require is_drained(talk, talk.current), is_near(talk, talk.current, turns)
  claim turns > 0
  claim any start in 0..talk.channels.size {
    can_start_at(talk, start) and is_near(talk, start, turns - 1)
  }
}

proof fn recap_brings_nearer(before: Talk, after: Talk) {
  require has_same_places(before, after), is_drained(after, after.current)
  require nearest(before) is some(way) and way.tales[0] == after.current
  claim distance(after) < distance(before)

  prove every goal in 0..before.channels.size {
    if leads_to(before, after.current, goal, distance(before)) {
      leads_to(after, after.current, goal, distance(before))
    }
  } by {
    same_ways(before, after, after.current, goal, distance(before))
  }

  finished_tale_leads_on(after, distance(before))
}
