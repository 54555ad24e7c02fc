import ./helpers { goose, mabel, quarry, quarry_life, small_life, to_the_brink, tuba }
import ./life { Life }
import ./visit { Visit }

// His reply to the last of these moves. He has told one passage of the goose before them.
fn last_reply(life: Life, moves: [Move]) -> Reply? {
  var state = Visit.new(life)
  var last: Reply? = none
  for move in [Move.murmur] + moves { last = state.play(move).reply }
  last
}

test "a move that works needs no reply" {
  expect last_reply(small_life(), [each(Move.murmur, :interruption, :subject(mabel))]) is none
}

test "he says which tale leads to a subject, or which stands in its way" {
  expect last_reply(small_life(), [:subject(tuba)]) == :lead(tuba, quarry, :comes_into)
  expect last_reply(small_life(), [:subject(quarry)]) == :lead(quarry, goose, :coming_to)
  expect last_reply(quarry_life(), [:subject(quarry)]) == :not_before(quarry, mabel)
}

test "he has gone past a subject unless he names it again, in a passage or a recap" {
  // The goose names the quarry in its second passage, and the quarry waits for the goose.
  var small = quarry_life()
  small.tales[quarry].waits_for = [goose]
  asking: List<Move> = [:murmur, :murmur, :subject(quarry)]
  expect last_reply(small, asking) == :lead(quarry, goose, :gone_past)
  small.tales[goose].passages[3].names = [quarry]
  expect last_reply(small, asking) == :lead(quarry, goose, :coming_to)

  // When Mabel's tale ends, all that he can do is sum up the goose.
  small.tales[goose].passages[3].names = []
  small.tales[mabel].passages[0].names = [mabel]
  told: List<Move> = [:murmur, :murmur, :murmur, :subject(mabel), :murmur, :murmur, :murmur]
  expect last_reply(small, told + [Move.subject(quarry)]) == :lead(quarry, goose, :coming_to)
}

test "the subject that he's on, and a word that's no subject, get no hint" {
  expect last_reply(small_life(), [:subject(goose)]) == :on_it(goose)
  expect last_reply(small_life(), [:stray]) == :puzzled
}

test "a burst and its flood sweep a word away" {
  expect last_reply(small_life(), to_the_brink() + List.filled(each(1, 2), Move.subject(tuba)))
    == :swept_away
}
