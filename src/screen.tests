import ./guide
import ./helpers { Play, drawn_move, goose, line_for, mabel, quarry, to_the_brink, tuba, tuba_life }
import ./life
import ./talk { Move }

// What's printed once the player has made this move, with the ending if it was the last.
pub fn printed_for(state: Visit, said: Exchange, has_diary: Bool = false) -> Text {
  text = exchange(state, said, line_for(said.move, state.talk.life))
  if state.is_over() { text + ending(state, has_diary) } else { text }
}

// The visit, and what's printed for the last of these moves. He has told one passage of the goose
// before them.
fn played(moves: [Move]) -> (Visit, Text) {
  var state = Visit.new(tuba_life())
  var text = ""
  for move in [Move.murmur] + moves {
    said = state.play(move)
    text = printed_for(state, said)
  }

  (state, text)
}

fn shown(moves: [Move]) -> Text { played(moves).1 }

test "the status shows each gauge, and the words that will work" {
  expect shown([:subject(mabel)])
    .ends_with("  | Cut off: [##..........] GOOSE\n  | Words: GOOSE, QUARRY\n")
}

test "a word is listed just when it will steer him, and each gauge shows its pressure" (
  seed: Int,
  plays: List<Play>,
) {
  var state = Visit.new(life.generate(seed))
  for _ in 0..30 {
    said = state.play(drawn_move(plays, state.talk))
    if state.is_over() { return }
    text = printed_for(state, said)
    listed = (text.cut_text("| Words: ").1 else "").words().map(word => word.trim_suffix(","))
    for subject, tale in state.talk.life.tales {
      var next = copy state.talk
      turn = next.hear(:subject(subject))
      is_obeyed = turn.tale == subject and turn.from != subject and turn.bridge is not :burst
      expect listed.has(tale.word) == is_obeyed

      pressure = min(state.talk.channels[subject].pressure, 12)
      gauge = "[{"#".repeat(pressure)}{".".repeat(12 - pressure)}] {tale.word}\n"
      expect text.contains(gauge) == (pressure > 0)
    }
  }
}

test "no words are offered when he wouldn't hear them" {
  expect shown(to_the_brink()).contains("[############] GOOSE\n  | Words: too late.")
  expect shown(to_the_brink() + [Move.murmur]).contains("Words: no use.")
}

test "a burst is shown as one, and an ordinary return isn't" {
  burst = shown(to_the_brink() + [Move.murmur])
  expect omens.any(omen => burst.starts_with("({omen})")) and burst.contains("GOOSE!")
  calm = shown(to_the_brink()[..5] + [Move.subject(goose)])
  expect not omens.any(omen => calm.contains(omen)) and calm.contains("the GOOSE.")
}

test "a reply comes before the passage that he carries on with" {
  expect shown([:stray])
    .starts_with("Banana, is it? You do run on, don't you?\n\n—goose part two—\n")
}

test "interrupted, he either changes story or first says that he's pressing on" (
  seed: Int,
  plays: List<Play>,
) {
  var state = Visit.new(life.generate(seed))
  _ = state.play(:murmur)
  for _ in 0..30 {
    move = drawn_move(plays, state.talk)
    for tried in [move, Move.interruption] {
      var next = copy state
      said = next.play(tried)
      text = printed_for(next, said)
      presses_on = tried is :interruption and next.talk.current == state.talk.current
      expect text.starts_with("Wait? There's nothing to go back to, so I'll press on.\n\n")
        == presses_on
      expect text.count("nothing to go back to") == if presses_on { 1 } else { 0 }
    }

    _ = state.play(move)
    if state.is_over() { return }
  }
}

test "the help warns of every way that a story gets cut off" (seed: Int, plays: List<Play>) {
  var state = Talk.new(life.generate(seed))
  _ = state.hear(:murmur)
  for _ in 0..30 {
    move = drawn_move(plays, state)
    had_cut_off = not state.tales_where(tale => state.is_cut_off(tale)).is_empty()
    turn = state.hear(move)
    if not state.is_cut_off(turn.from) { continue }
    warning = match move {
      _ if turn.bridge is :burst => "When its gauge is full it bursts out"
      :subject(_) => "He turns to it if it's listed under Words."
      :interruption if had_cut_off => "He goes back to the last story cut off."
      :interruption => "If there's none, he changes the subject if he can."
      :murmur | :stray => panic("the help gives no warning for this move")
    }

    expect help.contains(warning)
  }
}

// These drain Mabel, and ask about the tuba meanwhile.
fn draining() -> List<Move> { [:subject(mabel), :subject(tuba), :murmur, :murmur] }

test "an obstacle is shown from when he names it until it's drained" {
  expect shown(draining()[..1]).contains("Need: TUBA\n")
  expect shown(draining()[..2]).contains("Need: TUBA (after MABEL)\n")
  expect shown(draining()).contains("(That's MABEL drained. Try him on the TUBA again.)\n")
  expect shown(draining()).contains("Need: TUBA\n")
}

test "the notes hold the form, his leads and the tales that are drained" {
  expect notes(played(draining() + [Move.subject(quarry)]).0)
    == "  1. What key is the TUBA in?  ________\n  Drained: MABEL.\n"
  expect notes(played([:subject(quarry)]).0)
    == "  1. What key is the TUBA in?  ________\n  The way to the QUARRY is through the GOOSE.\n"
}

test "a lead leaves the notes once he has started on its subject" {
  expect not notes(played([:subject(quarry), :subject(quarry)]).0).contains("The way to")
}

test "asked for more of a tale that has ended, he says that there isn't any" {
  expect shown([:murmur, :murmur, :murmur, :subject(goose)])
    .starts_with("No, that's all there is of the GOOSE.")
}

test "the answer is written down only when its tale ends" {
  var moves = draining() + [Move.subject(quarry), :subject(tuba)]
  while not played(moves).0.talk.is_finished(tuba) {
    expect not shown(moves).contains("B flat") and not notes(played(moves).0).contains("B flat")
    moves.push(:subject(tuba))
  }

  expect shown(moves).contains("(You write down: B flat.)")
  expect shown(moves).contains("1. What key is the TUBA in?  B flat\n")
}

test "each turn takes a minute, and the bus goes after the last" {
  var state = Visit.new(life.generate(1))
  for left in reverse 0..state.next_bus {
    said = state.play(:murmur)
    expect printed_for(state, said)
      .contains(if left > 0 { "Bus in {left} min" } else { "last bus" })
    expect state.is_over() == (left == 0)
  }
}

test "after a win, he finishes by letter whatever was cut off" {
  // The goose bursts out just before the answer, and is cut off again.
  moves =
    draining() + [Move.subject(quarry), :subject(tuba), :murmur, :murmur, :murmur, :interruption]
  expect shown(moves).ends_with("""
    On Thursday a letter comes. There's no greeting.

        Back to the GOOSE. I'd got as far as "...goose part two"

        —goose part three goose part four.

        Back to the QUARRY. I'd got as far as "...This is quarry part one"

        —quarry part two quarry part three quarry part four.

    THE END

    """)
}

test "the status says how far he has got" {
  expect shown([:murmur]).contains("He's on: GOOSE, 2 of 4 told\n")
}

test "a first passage that names only a fact offers no words" {
  var small = tuba_life()
  small.tales[0].passages[0].names = [0, tuba]
  small.tales[0].passages[2].names = [mabel]
  var state = Visit.new(small)
  said = state.play(:murmur)
  expect printed_for(state, said).ends_with("Words: none yet\n")
}

test "coming back shows the notes, where he had got to and the status" {
  expect coming_back(played([:subject(mabel), :murmur]).0, 3) == """
    THE DAM KEEPER TALKS (keeper 3)

    You come back in. He hasn't moved.

      1. What key is the TUBA in?  ________

    He'd got as far as this:

        —mabel part two—

      | Bus in 22 min. He's on: MABEL, 2 of 4 told
      | Need: TUBA
      | Cut off: [###.........] GOOSE
      | Words: GOOSE, QUARRY

    """
}

test "coming back shows the end of a story that's finished" {
  expect coming_back(played([:murmur, :murmur, :murmur]).0, 3).contains(
    "  Drained: GOOSE.\n\nHe'd got as far as this:\n\n    —goose part four.\n\n  | Bus in"
  )
}

test "coming back shows his latest passage as its turn had it, and no other" (
  seed: Int,
  plays: List<Play>,
) {
  var state = Visit.new(life.generate(seed))
  var latest = Map<Int, Text>()  // for each tale, as he said it
  for _ in 0..100 {
    said = state.play(drawn_move(plays, state.talk))
    if state.is_won() { return }
    speech = voice.speak(state.talk, said.move, said.turn)
    if said.turn.bridge is not :recap { latest[said.turn.tale] = speech[speech.size - 1] }

    is_spring = state.is_over()
    if is_spring { state.pass_winter() }
    text = if is_spring { spring(state, seed) } else { coming_back(state, seed) }
    (before, after) = text.cut_text("{notes(state)}\nHe'd got as far as this:\n\n")
    expect after is not none and before.lines().size == 4
    (quoted, rest) = (after else "").cut_text("\n\n")
    expect quoted.lines().map(line => line.trim()).join(" ") == latest[said.turn.tale]
    expect quoted.lines().all(line => line.starts_with("    ") and line.char_count() <= width)
    expect rest == status_lines(state)
  }
}

// Plays until the visit is over, and returns what's printed for the last turn, with a diary.
fn last_screen(edit state: Visit, player: fn(Talk) -> Move) -> Text {
  var text = ""
  while not state.is_over() {
    said = state.play(player(state.talk))
    text = printed_for(state, said, has_diary: true)
  }

  text
}

test "with a diary a missed bus is to be continued, and a win counts the winters" {
  (winters, count) = each(
    (0, ""),
    (1, "It has only taken you 1 winter.\n\n"),
    (2, "It has only taken you 2 winters.\n\n"),
  )
  var state = Visit.new(tuba_life())
  for _ in 0..winters {
    // He's kept off the quarry, which is the only way to the tuba.
    missed =
      last_screen(edit state, now => :subject(if now.current == goose { mabel } else { goose }))
    expect missed.ends_with("________\n\nTO BE CONTINUED\n")
    state.pass_winter()
  }

  won = last_screen(edit state, now => guide.next_move(now) else panic("it isn't won yet"))
  expect won.contains("with 15 minutes to spare.\n\n{count}") and won.ends_with("\nTHE END\n")
  expect won.count("winter") == min(winters, 1)
}
