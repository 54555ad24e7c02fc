// One visit to the dam, from the greeting to the farewell.
import ./life { Life }
import ./talk { Move, Talk, Turn }

pub type Visit { pub readonly talk: Talk }

// All that happened in one turn.
pub data Exchange { move: Move, turn: Turn }

pub fn Visit.new(take life: Life) -> Visit { Visit { talk: Talk.new(life) } }

pub fn Visit.play(edit self, move: Move) -> Exchange { Exchange { move, turn: @talk.hear(move) } }
