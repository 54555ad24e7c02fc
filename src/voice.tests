import ./helpers { Play, drawn_move, goose, mabel, move_for, small_life }
import ./visit { Visit }

// What he says to the last of these moves. He has told one passage of the goose before them.
fn answer(moves: [Move]) -> List<Text> {
  var state = Talk.new(small_life())
  var said = List<Text>()
  for move in [Move.murmur] + moves {
    turn = state.hear(move)
    said = speak(state, move, turn)
  }

  said
}

test "dashes show where a sentence is broken" {
  expect answer([]) == ["This is goose part one—"]
  expect answer([:murmur]) == ["—goose part two—"]
  expect answer([:murmur, :murmur, :murmur]) == ["—goose part four."]
}

test "a return is announced, and he repeats the words where he stopped" {
  expect answer([:murmur, :subject(mabel), :interruption]) == [
    "All right, all right, there's no need to shout. Back to the GOOSE. "
      + "I'd got as far as \"...goose part two\"",
    "—goose part three—",
  ]
}

test "a recap says that it's one, and names the tale's guests" {
  expect answer([:murmur, :murmur, :murmur, :subject(mabel), :murmur, :subject(goose)]) == [
    "I've told you about the GOOSE: the goose gist. I did it rather well. "
      + "You'll remember it had MABEL and the QUARRY in it.",
  ]
}

test "every wording of a change of subject names the subject" (seed: Int, plays: List<Play>) {
  var state = Talk.new(life.generate(seed))
  for play in plays {
    move = move_for(play, state)
    turn = state.hear(move)
    subject = state.life.tales[turn.tale].subject().lower_ascii()
    lead_in = speak(state, move, turn)[0].lower_ascii()
    match turn.bridge {
      :carry_on => {}
      :slide => expect lead_in.contains(subject)
      :go_back | :burst => expect lead_in.contains("back to {subject}")
      :recap => expect lead_in.starts_with("i've told you about {subject}")
    }
  }
}

test "a hint about a finished tale says that he has told it" {
  var state = Visit.new(small_life())
  for _ in 0..5 { _ = state.play(:murmur) }
  hint = state.play(:subject(goose)).reply else panic("Mabel hasn't named the goose yet")
  expect retort(state.talk, hint, "GOOSE")
    == "I've done the GOOSE, you know. But there's a mention in the story of MABEL."
}

test "a word that puzzles him starts his sentence with a capital, in any alphabet" {
  (word, repeated) = each(("BANANA", "Banana?"), ("ÉCLAIR", "Éclair?"), ("ЧАЙ", "Чай?"))
  expect retort(Talk.new(small_life()), :puzzled, word).starts_with(repeated)
}

// Whether a hint means something true to a player who asked for this subject. In a wording, X is
// that subject and Y is the other one that he names, or else the tale that he's on. A new wording
// has to be added here, with what it tells the player. `speech` is the turn's passage or recap.
fn is_true(hint: Str, speech: Str, asked: Int, state: Talk) -> Bool {
  tales = state.life.tales
  unasked = hint.replace("The ", "the ").replace(tales[asked].subject(), "X")
  other = tales.find_where(tale => unasked.contains(tale.word)) else state.current
  wording = unasked.replace(tales[other].subject(), "Y")

  is_new = state.channels[asked].told == 0
  is_obstacle = tales[asked].waits_for.has(other) and not state.is_finished(other)
  is_way = state.life.guests(other).has(asked)
    and [asked, other].all(tale => state.in_the_way(tale) is none)
  is_way_to_come = is_new and is_way and not state.is_finished(other) and other != state.current

  untold = tales[state.current].passages[state.channels[state.current].told..]
  is_ahead =
    speech.contains(tales[asked].word) or untold.any(part => part.text.contains(tales[asked].word))
  match wording {
    "X? Oh, you'd never follow that until you've heard all about Y." => is_obstacle
    "X? I couldn't. Not with Y still on my chest." => is_obstacle
    "X? All in good time. It means nothing without the whole story of Y." => is_obstacle
    "X? There's a proper order to these things, and Y comes first." => is_obstacle
    "X? I'm just coming to that, if you'd let me speak." => is_new and is_way and is_ahead
    "X? I've gone past that. Ask me again." => is_new and is_way and not is_ahead
    "X? You do jump about. That comes into the story of Y." => is_way_to_come
    "X? You could get me there by way of Y." => is_way_to_come
    "X? Remind me when I'm on Y." => is_way_to_come
    "X? That came into the story of Y. I've told you that one, but get me back on it." =>
      is_new and is_way and state.is_finished(other) and other != state.current
    "I've done X, you know. But there's a mention in the story of Y." =>
      state.is_finished(asked) and is_way
    else => false
  }
}

test "every hint is true as he words it" (seed: Int, plays: List<Play>) {
  // The bus is late enough for all of the plays.
  var state = Visit.with_bus(life.generate(seed), 999)
  for _ in 0..max(plays.size + 1, 30) {
    _ = state.play(drawn_move(plays, state.talk))
    for asked in 0..state.talk.channels.size {
      var next = copy state
      said = next.play(:subject(asked))
      hint = said.reply else continue
      if hint is :swept_away | :on_it(_) | :no_more(_) { continue }
      paragraphs = speak(next.talk, said.move, said.turn)
      worded = retort(next.talk, hint, next.talk.life.tales[asked].word)
      expect is_true(worded, paragraphs[paragraphs.size - 1], asked, next.talk)
    }
  }
}
