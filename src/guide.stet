// A player who knows the whole life in advance. The bus is timed by how long this one takes, which
// is why every visit can be won.
import ./life { Life }
import ./route
import ./talk { Move, Talk }

// The moves of a winning visit, starting with the murmur that stands for his opening.
pub fn winning_moves(life: Life) -> List<Move> {
  var talk = Talk.new(life)
  var moves = List<Move>()
  while next_move(talk) is some(move) {
    _ = talk.hear(move)
    moves.push(move)
  }

  moves
}

// Returns none once every fact has been told.
pub fn next_move(talk: Talk) -> Move? {
  wanted = talk.tales_where(tale => is_wanted(talk, tale))
  if wanted.is_empty() { return none }
  if talk.turns == 0 or wanted.has(talk.current) { return :murmur }
  if talk.is_flooding { return :interruption }

  nearest = wanted.filter_map(tale => route.find(talk, tale)).min_by(way => way.turns)
    else panic("a fact only waits for tales that can be reached")
  first = nearest.tales[0]
  if first == talk.current { :murmur } else { :subject(first) }
}

fn is_wanted(talk: Talk, tale: Int) -> Bool {
  tales = talk.life.tales
  not talk.is_finished(tale)
    and (tales[tale].fact is not none or tales.any(other => other.waits_for.has(tale)))
}
