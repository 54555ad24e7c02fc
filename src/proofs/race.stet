// Why the moves that the search finds really win.
part of race

// Its moves begin with his opening, and really do leave him there.
spec fn is_real(start: Talk, attempt: Attempt) -> Bool {
  (start.turns > 0 or attempt.moves.size == 0 or attempt.moves[0] is :murmur)
    and played(start, attempt.moves) is some(end)
    and identical(end, attempt.talk)
}

proof fn plays_on(start: Talk, first: [Move], middle: Talk, rest: [Move]) {
  require played(start, first) is some(end) and identical(end, middle)
  claim identical(played(start, first + rest), played(middle, rest))

  if rest.size > 0 { plays_on(start, first, middle, rest[..rest.size - 1]) }
}
