import ./life

fn arriving(seed: Int) -> Talk { Talk.new(life.generate(seed)) }

fn wins(start: Talk, moves: [Move]) -> Bool {
  var state = copy start
  for move in moves { _ = state.hear(move) }
  state
    .tales_where(tale => state.life.tales[tale].fact is not none and not state.is_finished(tale))
    .is_empty()
}

test "the guide's moves are kept if they're quick enough" (seed: Int, spare: u8) {
  guided = guide.winning_moves(arriving(seed))
  expect winning_moves(arriving(seed), guided.size + spare) == guided
}

test "a quicker win than the guide's is found" {
  set_time_limit(120s)

  (seed, guided, quickest) = each((3, 45, 40), (68, 34, 33), (22717, 32, 30))
  expect guide.winning_moves(arriving(seed)).size == guided

  // A limit that can't be met gets the same moves as the least that can.
  moves = winning_moves(arriving(seed), 1)
  expect moves.size == quickest and moves[0] is :murmur and wins(arriving(seed), moves)
  expect winning_moves(arriving(seed), quickest) == moves
}
