// One visit to the dam, from the greeting to the farewell.
import ./life { Life }
import ./reply { Reply }
import ./talk { Move, Talk, Turn }

pub type Visit { pub readonly talk: Talk }

// All that happened in one turn.
pub data Exchange { move: Move, reply: Reply?, turn: Turn }

pub fn Visit.new(take life: Life) -> Visit { Visit { talk: Talk.new(life) } }

pub fn Visit.play(edit self, move: Move) -> Exchange {
  was_flooding = @talk.is_flooding
  turn = @talk.hear(move)
  Exchange { move, reply: reply.to(move, turn, @talk, was_flooding), turn }
}
