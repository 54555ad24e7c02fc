import ./helpers {
  Play, drawn_move, goose, mabel, move_for, quarry, quarry_life, small_life, to_the_brink, tuba,
}

// He starts on the goose, and has told one passage of it before these moves.
fn after(moves: [Move]) -> Talk {
  var talk = Talk.new(small_life())
  _ = talk.hear(:murmur)
  for move in moves { _ = talk.hear(move) }
  talk
}

fn last_turn(moves: [Move]) -> Turn {
  var talk = after(moves[..moves.size - 1])
  talk.hear(moves[moves.size - 1])
}

test "a murmur lets him go on, and then slide to something that he named" {
  expect last_turn([:murmur]) == Turn { from: goose, tale: goose, bridge: :carry_on, passage: 1 }
  expect last_turn([:murmur, :murmur, :murmur, :murmur])
    == Turn { from: goose, tale: mabel, bridge: :slide, passage: 0 }
}

test "a word steers him only once he has named it" {
  expect last_turn([:subject(quarry)]).bridge == :carry_on
  expect last_turn([:murmur, :subject(quarry)])
    == Turn { from: goose, tale: quarry, bridge: :slide, passage: 0 }
  expect last_turn([each(Move.subject(tuba), :subject(goose), :subject(-1), :stray)])
    == Turn { from: goose, tale: goose, bridge: :carry_on, passage: 1 }
}

test "a tale that was cut off resumes where it stopped, even if he hasn't named it since" {
  expect last_turn([:murmur, :subject(quarry), :subject(tuba), :subject(quarry)])
    == Turn { from: tuba, tale: quarry, bridge: :go_back, passage: 1 }
}

test "an interruption sends him back to the last tale cut off, or else off on a new one" {
  expect last_turn([:subject(mabel), :subject(quarry), :interruption])
    == Turn { from: quarry, tale: mabel, bridge: :go_back, passage: 1 }
  expect last_turn([:interruption]) == Turn { from: goose, tale: mabel, bridge: :slide, passage: 0 }
}

test "a finished tale is only summed up, and its words work again" {
  moves: List<Move> = [:murmur, :murmur, :murmur, :subject(mabel), :murmur, :subject(goose)]
  expect last_turn(moves) == Turn { from: mabel, tale: goose, bridge: :recap, passage: none }
  expect after(moves).is_open(quarry)
}

test "whatever was said before, murmuring gets every tale told, once and in order" (
  seed: Int,
  plays: List<Play>,
) {
  var talk = Talk.new(life.generate(seed))
  var turns = List<Turn>()
  for play in plays { turns.push(talk.hear(move_for(play, talk))) }
  for _ in 0..300 { turns.push(talk.hear(:murmur)) }
  for at in 0..talk.channels.size {
    expect turns.filter(turn => turn.tale == at).filter_map(turn => turn.passage) == [0, 1, 2, 3]
  }
}

// The goose is cut off after one passage, and these moves follow.
fn goose_pressure(moves: [Move]) -> Int {
  after([Move.subject(mabel)] + moves).channels[goose].pressure
}

test "pressure rises by one for a murmur, two for a word, and more after a second cut" {
  expect goose_pressure([]) == 2
  expect goose_pressure([:murmur]) == 3
  expect goose_pressure([:stray]) == 4
  expect goose_pressure([:subject(goose)]) == 0
  expect goose_pressure([:subject(goose), :subject(mabel), :murmur]) == 5
}

test "a full tale bursts out, whatever the player says" {
  expect after(to_the_brink()[..5]).bursting() is none
  expect last_turn(to_the_brink() + [each(Move.murmur, :interruption, :subject(tuba))])
    == Turn { from: quarry, tale: goose, bridge: :burst, passage: 1 }
}

test "only an interruption stops a flood, and a flood ends with its tale" {
  flood = to_the_brink() + [Move.murmur]
  expect last_turn(flood + [Move.subject(quarry)]).bridge == :carry_on
  expect last_turn(flood + [Move.interruption])
    == Turn { from: goose, tale: quarry, bridge: :go_back, passage: 2 }
  expect not after(flood + [Move.interruption]).is_flooding
  expect after(flood + [Move.murmur]).is_flooding
  expect not after(flood + [Move.murmur, :murmur]).is_flooding
}

test "no tale is left cut off for long, however the player fights" (seed: Int, plays: List<Play>) {
  var talk = Talk.new(life.generate(seed))
  for _ in 0..80 {
    _ = talk.hear(drawn_move(plays, talk))
    for tale, channel in talk.channels {
      if talk.is_cut_off(tale) { expect talk.turns - channel.last_turn <= 2 * bursting_point }
    }
  }
}

test "he won't start a fact's tale until the one in its way is finished" {
  var talk = Talk.new(quarry_life())
  _ = talk.hear(:murmur)
  _ = talk.hear(:subject(mabel))
  for _ in 0..3 {
    expect talk.has_named(quarry) and talk.in_the_way(quarry) == mabel
    expect talk.hear(:subject(quarry)).tale == mabel
  }

  // Left to himself, he'd still rather not.
  var left_alone = copy talk
  expect left_alone.hear(:murmur).tale == goose
  expect talk.hear(:subject(quarry))
    == Turn { from: mabel, tale: quarry, bridge: :slide, passage: 0 }
}

// He can only be stopped if he has somewhere else to go, which depends on how the stock is written.
test "an interruption stops any flood, wherever the tale broke off" (seed: Int, plays: List<Play>) {
  var talk = Talk.new(life.generate(seed))
  for _ in 0..80 {
    _ = talk.hear(drawn_move(plays, talk))
    if talk.is_flooding and talk.bursting() is none {
      var stopped = copy talk
      expect stopped.hear(:interruption).tale != talk.current and not stopped.is_flooding
    }
  }
}

test "a winter adds 12 to what's cut off, and the fullest still bursts first" {
  var talk = after([:subject(mabel), :subject(quarry), :subject(goose), :subject(quarry)])
  expect talk.channels.map(channel => channel.pressure) == [3, 6, 0, 0]
  talk.pass_winter()
  expect talk.channels.map(channel => channel.pressure) == [15, 18, 0, 0]
  expect talk.hear(:murmur) == Turn { from: quarry, tale: mabel, bridge: :burst, passage: 1 }
}

test "a flood lasts through a winter" {
  var talk = after(to_the_brink() + [Move.murmur])
  talk.pass_winter()
  expect talk.is_flooding and talk.current == goose and talk.channels[goose].pressure == 0
}
