import ./helpers { Play, goose, mabel, move_for, small_life }

// What he says to the last of these moves. He has told one passage of the goose before them.
fn answer(moves: [Move]) -> List<Text> {
  var state = Talk.new(small_life())
  var said = List<Text>()
  for move in [Move.murmur] + moves {
    turn = state.hear(move)
    said = speak(state, move, turn)
  }

  said
}

test "dashes show where a sentence is broken" {
  expect answer([]) == ["This is goose part one—"]
  expect answer([:murmur]) == ["—goose part two—"]
  expect answer([:murmur, :murmur, :murmur]) == ["—goose part four."]
}

test "a return is announced, and he repeats the words where he stopped" {
  expect answer([:murmur, :subject(mabel), :interruption]) == [
    "All right, all right, there's no need to shout. Back to the GOOSE. "
      + "I'd got as far as \"...goose part two\"",
    "—goose part three—",
  ]
}

test "a recap says that it's one, and names the tale's guests" {
  expect answer([:murmur, :murmur, :murmur, :subject(mabel), :murmur, :subject(goose)]) == [
    "I've told you about the GOOSE: the goose gist. I did it rather well. "
      + "You'll remember it had MABEL and the QUARRY in it.",
  ]
}

test "every wording of a change of subject names the subject" (seed: Int, plays: List<Play>) {
  var state = Talk.new(life.generate(seed))
  for play in plays {
    move = move_for(play, state)
    turn = state.hear(move)
    subject = state.life.tales[turn.tale].subject().lower_ascii()
    lead_in = speak(state, move, turn)[0].lower_ascii()
    match turn.bridge {
      :carry_on => {}
      :slide => expect lead_in.contains(subject)
      :go_back | :burst => expect lead_in.contains("back to {subject}")
      :recap => expect lead_in.starts_with("i've told you about {subject}")
    }
  }
}

test "a hint about a finished tale says that he has told it" {
  var state = Talk.new(small_life())
  for _ in 0..5 { _ = state.hear(:murmur) }
  expect retort(state, :comes_into(goose, mabel))
    == "I've done the GOOSE, you know. But there's a mention in the story of MABEL."
}
