import ./guide
import ./life { Life, Passage, Tale }
import ./stock { Fact }
import ./talk { Move, Talk }
import ./visit { Visit }

pub const goose = 0
pub const mabel = 1
pub const quarry = 2
pub const tuba = 3

// A tale of four passages. The first two each name a guest.
fn small_tale(word: Str, own: Int, first: Int, second: Int) -> Tale {
  low = word.lower_ascii()
  Tale {
    kind: if own == mabel { :person } else { :thing },
    word,
    gist: "the {low} gist",
    passages: [
      Passage { text: "This is {low} part one", names: [own, first] },
      Passage { text: "{low} part two", names: [second] },
      Passage { text: "{low} part three", names: [] },
      Passage { text: "{low} part four.", names: [] },
    ],
  }
}

pub fn small_life() -> Life {
  Life {
    keeper: "Sugden",
    dam: "Cold Withens",
    tales: [
      small_tale("GOOSE", goose, mabel, quarry),
      small_tale("MABEL", mabel, quarry, goose),
      small_tale("QUARRY", quarry, tuba, goose),
      small_tale("TUBA", tuba, goose, mabel),
    ],
  }
}

// The small life, in which this tale holds the only fact, and waits for Mabel.
fn life_with_fact(tale: Int, fact: Fact) -> Life {
  var small = small_life()
  small.tales[tale].fact = fact
  small.tales[tale].waits_for = [mabel]
  small
}

// The goose names the quarry, so this fact is close at hand.
pub fn quarry_life() -> Life {
  life_with_fact(quarry, Fact { question: "How deep is the QUARRY?", answer: "very" })
}

// Only the quarry names the tuba, so this fact has to be looked for.
pub fn tuba_life() -> Life {
  life_with_fact(tuba, Fact { question: "What key is the TUBA in?", answer: "B flat" })
}

// After his opening, these moves fill the goose's gauge, and in the small life they leave him two
// passages into the quarry.
pub fn to_the_brink() -> List<Move> { [Move.subject(mabel)] + List.filled(5, Move.stray) }

// A line that a player could type for this move, and that's echoed just as it is.
pub fn line_for(move: Move, keeper: Life) -> Text {
  match move {
    :murmur => "mm"
    :interruption => "wait"
    :subject(tale) => keeper.tales[tale].word.lower_ascii()
    :stray => "banana"
  }
}

// A generated move. Few of a life's words are open at once, so `open_word` picks among those.
pub type Play = murmur | interruption | stray | any_word(u8) | open_word(u8)

pub fn move_for(play: Play, state: Talk) -> Move {
  match play {
    :murmur => :murmur
    :interruption => :interruption
    :stray => :stray
    :any_word(n) => :subject(Int(n) % state.channels.size)
    :open_word(n) => {
      open = state.tales_where(tale => state.is_open(tale))
      if open.is_empty() { :murmur } else { :subject(open[Int(n) % open.size]) }
    }
  }
}

// The drawn player's next move. The game plays the opening. The player then makes the plays, one in
// each turn, and goes on with listed words when they run out. `after_turn` is for a player who
// takes over later than that.
pub fn drawn_move(plays: [Play], state: Talk, after_turn: Int = 1) -> Move {
  if state.turns == 0 { return :murmur }
  at = state.turns - after_turn
  move_for(plays.get(at) else :open_word(u8.wrap(at)), state)
}

// All of the drawn player's moves, until the visit is over.
pub fn drawn_moves(seed: Int, plays: [Play]) -> List<Move> {
  var state = Visit.new(life.generate(seed))
  _ = state.play(:murmur)
  var moves = List<Move>()
  while not state.is_over() {
    move = drawn_move(plays, state.talk)
    _ = state.play(move)
    moves.push(move)
  }

  moves
}

// Drawn moves seldom win, so here the guide plays, apart from a detour that starts at this turn.
pub fn guided_moves(seed: Int, start: Int, detour: [Play]) -> List<Move> {
  var state = Talk.new(life.generate(seed))
  _ = state.hear(:murmur)
  var moves = List<Move>()
  while guide.next_move(state) is some(best) {
    move = detour.get(moves.size - start).map(play => move_for(play, state)) else best
    _ = state.hear(move)
    moves.push(move)
  }

  moves
}
