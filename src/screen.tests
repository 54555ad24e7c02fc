import ./helpers { mabel, small_life }

// What's printed for the last of these moves. He has told one passage of the goose before them.
fn shown(moves: [Move]) -> Text {
  var state = Visit.new(small_life())
  var text = ""
  for move in [Move.murmur] + moves {
    said = state.play(move)
    text = exchange(state, said)
  }

  text
}

test "the status shows each gauge, and the words that will work" {
  expect shown([:subject(mabel)])
    .ends_with("  | Cut off: [##..........] GOOSE\n  | Words: GOOSE, QUARRY\n")
}

test "no words are offered when he wouldn't hear them" {
  brink = [Move.subject(mabel)] + List.filled(5, Move.stray("X"))
  expect shown(brink).contains("[############] GOOSE\n  | Words: too late.")
  expect shown(brink + [Move.murmur]).contains("Words: no use.")
}

test "a reply comes before the passage that he carries on with" {
  expect shown([:stray("BANANA")])
    .starts_with("Banana, is it? You do run on, don't you?\n\n—goose part two—\n")
}
