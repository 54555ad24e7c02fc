// A player who knows the whole life in advance. The bus is timed by how long this one takes, which
// is why every visit can be won.
part proofs/guide

import ./route { Route, can_start_at, leads_to, turns_until }
import ./talk { Move, Talk, Turn, has_told_every_fact, is_clear, is_drained, played }

// Whether these moves get every fact told. If he hasn't spoken yet, the first has to be the murmur
// that the game plays itself.
pub spec fn is_winning(start: Talk, moves: [Move]) -> Bool {
  (start.turns > 0 or moves.size == 0 or moves[0] is :murmur)
    and played(start, moves) is some(end)
    and has_told_every_fact(end)
}

// The moves that win from here. At the start of a visit, a murmur stands for his opening.
pub fn winning_moves(start: Talk) -> List<Move> {
  claim terminates
  claim is_winning(start, result)

  var talk = copy start
  var moves = List<Move>()
  while next_move(talk) is some(move) {
    invariant played(start, moves) == talk
    invariant start.turns > 0 or moves.size == 0 or moves[0] is :murmur

    // Each turn tells a passage, or gets past the opening or a flood, or else is a recap that
    // brings him nearer to a tale that's wanted.
    decreases (
      untold(talk, talk.channels.size),
      if talk.turns == 0 or talk.is_flooding { 1 } else { 0 },
      distance(talk),
    )

    spec before = talk
    turn = talk.hear(move)
    proof less_is_untold(before, talk, turn, talk.channels.size)
    proof if turn.passage is none and before.turns > 0 and not before.is_flooding {
      recap_brings_nearer(before, talk)
    }

    moves.push(move)
  }

  moves
}

// Returns none once every fact has been told.
pub fn next_move(talk: Talk) -> Move? {
  claim if result is none { has_told_every_fact(talk) }
  claim if result is some(move) and talk.turns > 0 and not talk.is_flooding {
    match move {
      :murmur => not is_drained(talk, talk.current)
      :subject(first) =>
        first != talk.current and nearest(talk) is some(way) and way.tales[0] == first
      else => false
    }
  }

  wanted = talk.tales_where(tale => is_wanted(talk, tale))
  if wanted.is_empty() { return none }
  if talk.turns == 0 or wanted.has(talk.current) { return :murmur }
  if talk.is_flooding { return :interruption }

  way = nearest(talk) else panic("a fact only waits for tales that can be reached")
  first = way.tales[0]
  proof if first == talk.current and is_drained(talk, first) {
    finished_tale_leads_on(talk, way.turns)
  }

  if first == talk.current { :murmur } else { :subject(first) }
}

// The quickest route to any tale that's wanted.
fn nearest(talk: Talk) -> Route? {
  claim if result is some(way) {
    way.tales.size > 0
      and way.turns >= 0
      and can_start_at(talk, way.tales[0])
      and is_near(talk, way.tales[0], way.turns)
  }

  claim every start in 0..talk.channels.size {
    every turns: Int {
      if can_start_at(talk, start) and is_near(talk, start, turns) {
        result is some(way) and way.turns <= turns
      }
    }
  }

  wanted = talk.tales_where(tale => is_wanted(talk, tale))
  try wanted.filter_map(tale => route.find(talk, tale)).min_by(way => way.turns)
}

fn is_wanted(talk: Talk, tale: Int) -> Bool {
  claim result == is_needed(talk, tale)

  tales = talk.life.tales
  not talk.is_finished(tale)
    and (tales[tale].fact is not none or tales.any(other => other.waits_for.has(tale)))
}
