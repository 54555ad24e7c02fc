import sim
import ./helpers { Play, drawn_move, goose, quarry_life }
import ./screen { printed_for }

// What's printed for the last turn, if the guide plays and the bus leaves this much later than it
// needs.
fn ending(seed: Int, spare: Int) -> Text {
  keeper = life.generate(seed)
  moves = guide.winning_moves(Talk.new(keeper))
  var state = Visit { talk: Talk.new(keeper), next_bus: moves.size + spare }
  var text = ""
  for move in moves {
    if state.is_over() { break }
    said = state.play(move)
    text = printed_for(state, said)
  }

  text
}

test "a fact in the last minute counts, and one a minute later doesn't" (seed: Int) {
  expect ending(seed, 1).contains("You catch the bus with 1 minute to spare.")
  expect ending(seed, 0).contains("You catch the bus as it pulls away.")
  missed = ending(seed, -1)
  expect missed.contains("the last bus changes gear") and missed.count("________") == 1
  expect not missed.contains("You catch the bus") and not missed.contains("a letter comes")
}

// The same life, but with another answer to this tale's question, in its last passage too.
fn with_other_answer(keeper: Life, tale: Int) -> Life {
  var other = copy keeper
  if edit other.tales[tale].fact is some(fact) { fact.answer = "something else" }
  other.tales[tale].passages[3].text = "something else."
  other
}

test "nothing that's printed depends on an answer until its tale is told to the end" (
  seed: Int,
  plays: List<Play>,
) {
  keeper = life.generate(seed)
  var real = Visit.new(keeper)
  secret = real.questions()[each(0..3)]
  var other = Visit.new(with_other_answer(keeper, secret))
  expect screen.arrival(real, seed) == screen.arrival(other, seed)

  // The guide's moves come first for a while, so that the plays can start close to a fact.
  guided = guide.winning_moves(Talk.new(keeper))
  lead = guided.size - Sim.below(guided.size)
  while not real.is_over() {
    at = real.talk.turns
    move = if at < lead { guided[at] } else { drawn_move(plays, real.talk, after_turn: lead) }
    said = real.play(move)
    other_said = other.play(move)
    is_same = printed_for(real, said) == printed_for(other, other_said)
      and screen.notes(real) == screen.notes(other)
    expect is_same == (real.talk.channels[secret].told < 4)
    expect is_same == (screen.coming_back(real, seed) == screen.coming_back(other, seed))
  }
}

test "he says that he's pressing on even if all that he has left is a recap" {
  // The goose names only the quarry, which waits for Mabel.
  var small = quarry_life()
  small.tales[goose].passages[0].names = [goose]
  var state = Visit { talk: Talk.new(small), next_bus: 60 }
  for _ in 0..4 { _ = state.play(:murmur) }
  said = state.play(:interruption)
  expect printed_for(state, said).starts_with(
    "Wait? There's nothing to go back to, so I'll press on.\n\nI've told you about the GOOSE"
  )
}

test "a winter changes only the gauges and the bus, and each spring can be won" (
  seed: Int,
  plays: List<Play>,
) {
  var state = Visit.new(life.generate(seed))
  _ = state.play(:murmur)
  for winters in 1..=3 {
    while not state.is_over() { _ = state.play(drawn_move(plays, state.talk)) }
    if state.is_won() { return }
    autumn = copy state
    state.pass_winter()
    expect state.winters == winters and screen.notes(state) == screen.notes(autumn)
    for tale, channel in autumn.talk.channels {
      gain = if autumn.talk.is_cut_off(tale) { 12 } else { 0 }
      expect state.talk.channels[tale]
        == talk.Channel { ..channel, pressure: channel.pressure + gain }
    }

    var guided = copy state
    for move in guide.winning_moves(state.talk) { _ = guided.play(move) }
    expect guided.is_won() and guided.minutes_left() == 15
  }
}

test "a chosen bus is refused unless there's a way to catch it" {
  set_time_limit(120s)

  keeper = life.generate(22717)
  expect Visit.with_bus(keeper, 1) fails TooSoon { asked: 1, least: 30 }
  expect Visit.with_bus(keeper, 29) fails TooSoon { asked: 29, least: 30 }

  var state = Visit.with_bus(keeper, 30)
  for move in race.winning_moves(state.talk, 30) { _ = state.play(move) }
  expect state.is_won() and state.minutes_left() == 0
}

test "a chosen bus changes nothing that he says, and only the first bus" (
  seed: Int,
  plays: List<Play>,
  spare: u8,
) {
  var usual = Visit.new(life.generate(seed))
  first_bus = usual.next_bus - 15 + spare
  var chosen = Visit.with_bus(usual.talk.life, Minutes.of(first_bus) else panic("it's in range"))

  // This one has no bus, so it can keep up with a late one.
  usual.next_bus = Int.max_value()
  while not chosen.is_over() {
    move = drawn_move(plays, chosen.talk)
    expect chosen.play(move) == usual.play(move) and screen.notes(chosen) == screen.notes(usual)
  }

  if chosen.is_won() { return }
  expect chosen.talk.turns == first_bus
  chosen.pass_winter()
  expect chosen.minutes_left() == guide.winning_moves(chosen.talk).size + 15
}
