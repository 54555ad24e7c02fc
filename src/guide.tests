import ./helpers { Play, drawn_move }
import ./life
import ./visit { Visit }

// A player who goes only by what's on the screen. It asks after each fact, follows his hints back
// to a word that's listed, and hears out any tale that it knows it needs.
fn newcomer_move(state: Visit) -> Move {
  now = state.talk
  if now.turns == 0 { return :murmur }
  goals = state.questions()
    .filter(tale => state.answer(tale) is none)
    .map(tale => state.known_obstacle(tale) else tale)
  is_needed = goals.has(now.current)
  if now.is_flooding {
    return if is_needed { :murmur } else { :interruption }
  }

  // Each trail ends at a listed word, at the tale that he's on, or at something to ask about.
  trails = goals.map(goal => trail(state, goal))
  if not is_needed
      and trails.filter(way => now.is_open(way[way.size - 1])).min_by(way => way.size)
        is some(way) {
    return :subject(way[way.size - 1])
  }

  if not is_needed and trails.any(way => way.last() == now.current) { return :murmur }
  unknown = trails.filter(way => not way.any(tale => tale == now.current or now.is_open(tale)))
  shortest = unknown.min_by(way => way.size) else return :murmur
  :subject(shortest[shortest.size - 1])
}

fn trail(state: Visit, goal: Int) -> List<Int> {
  var way: List<Int> = [goal], at = goal
  while at != state.talk.current and not state.talk.is_open(at) {
    at = state.leads.get(at) else break
    if way.has(at) { break }
    way.push(at)
  }

  way
}

// How many of the first forty keepers this player gets the facts from.
fn wins(player: fn(Visit) -> Move) -> Int {
  var count = 0
  for seed in 0..40 {
    var state = Visit.new(life.generate(seed))
    while not state.is_over() { _ = state.play(player(state)) }
    if state.is_won() { count += 1 }
  }

  count
}

test "the guide's moves win with time to spare" (seed: Int) {
  var state = Visit.new(life.generate(seed))
  for move in winning_moves(state.talk) { _ = state.play(move) }
  expect state.is_won() and state.minutes_left() == 15
}

test "the guide wins from wherever a player has left him" (
  seed: Int,
  plays: List<Play>,
  turns: u8,
) {
  var state = Talk.new(life.generate(seed))
  for _ in 0..=Int(turns) { _ = state.hear(drawn_move(plays, state)) }

  moves = winning_moves(state)
  for move in moves { _ = state.hear(move) }
  for at, tale in state.life.tales {
    if tale.fact is not none { expect state.is_finished(at) }
  }
}

test "a newcomer who follows his hints usually wins, but not always" {
  expect 24 <= wins(state => newcomer_move(state)) <= 36
}

test "a player who never steers misses the bus" {
  move = each(Move.murmur, :interruption)
  expect wins(_ => move) == 0
}
