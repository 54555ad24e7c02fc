// Looks for a quicker win than the guide's, for a player who has asked for an early bus. There are
// far too many ways to play to try them all, so it can miss the very quickest.
part proofs/race

import ./guide { is_winning }
import ./talk { Move, Talk, played }

// How many attempts are carried from one turn to the next. This many take about a second.
const attempts_kept = 100

// Some first moves, where they leave him, and how many the guide would need in all from there.
data Attempt { moves: List<Move>, talk: Talk, length: Int }

// Returns moves that win within this many turns, or else the fewest that were found. The limit only
// says when to stop looking, so a longer one never fails where a shorter one succeeds.
pub fn winning_moves(start: Talk, limit: Int) -> List<Move> {
  claim terminates
  claim is_winning(start, result) and result.size <= guide.winning_moves(start).size

  var best = guide.winning_moves(start)
  var attempts: List<Attempt> = [Attempt { moves: [], talk: start, length: best.size }]
  for turn in 1..best.size {
    invariant every attempt in attempts { is_real(start, attempt) }

    if best.size <= max(limit, turn) { break }

    // Of the attempts that have got him equally far, only the first is followed.
    var next = List<Attempt>(), places = Set<(Int, List<Size>)>()
    for attempt in attempts {
      for move in choices(attempt.talk) {
        invariant is_winning(start, best) and best.size <= guide.winning_moves(start).size
        invariant every kept in next { is_real(start, kept) }

        var talk = copy attempt.talk
        _ = talk.hear(move)
        if not places.add((talk.current, talk.channels.map(channel => channel.told))) { continue }

        moves = attempt.moves + [move]
        rest = guide.winning_moves(talk)
        proof plays_on(start, moves, talk, rest)
        whole = moves + rest
        next.push(Attempt { moves, talk, length: whole.size })
        if whole.size < best.size { best = whole }
      }
    }

    next.sort_by(attempt => attempt.length)
    next.truncate(attempts_kept)
    attempts = next
  }

  best
}

// A word that isn't listed is left out, since it's only a murmur that fills the gauges faster.
fn choices(talk: Talk) -> List<Move> {
  claim every move in result { talk.turns > 0 or move is :murmur }

  if talk.turns == 0 { return [:murmur] }
  words = talk.tales_where(tale => talk.is_open(tale)).map(tale => Move.subject(tale))
  [Move.murmur, :interruption] + words
}
