// One visit to the dam, from the greeting to the farewell.
import ./life { Life }
import ./reply { Reply }
import ./talk { Move, Talk, Turn }

// The player's notes hold his latest hint about each subject, and nothing that he hasn't said.
pub type Visit {
  pub readonly talk: Talk,
  pub readonly obstacles: Map<Int, Int> = Map(),  // the tale that has to be finished first
  pub readonly leads: Map<Int, Int> = Map(),      // a tale that names the subject
}

// All that happened in one turn.
pub data Exchange { move: Move, reply: Reply?, turn: Turn }

pub fn Visit.new(take life: Life) -> Visit { Visit { talk: Talk.new(life) } }

pub fn Visit.play(edit self, move: Move) -> Exchange {
  was_flooding = @talk.is_flooding
  turn = @talk.hear(move)
  said = reply.to(move, turn, @talk, was_flooding)
  if said is some(:not_before(subject, obstacle)) { @obstacles[subject] = obstacle }
  if said is some(:comes_into(subject, tale)) { @leads[subject] = tale }
  Exchange { move, reply: said, turn }
}

// The tales whose facts the player came for.
pub fn Visit.questions(self) -> List<Int> {
  @talk.tales_where(tale => @talk.life.tales[tale].fact is not none)
}

// What the player has written on the form for this tale.
pub fn Visit.answer(self, tale: Int) -> Text? {
  if not @talk.is_finished(tale) { return none }
  (try @talk.life.tales[tale].fact).answer
}

// The unfinished tale that he has said is in this one's way.
pub fn Visit.known_obstacle(self, tale: Int) -> Int? {
  obstacle = try @obstacles.get(tale)
  if @talk.is_finished(obstacle) { none } else { obstacle }
}

pub fn Visit.is_won(self) -> Bool { @questions().all(tale => @answer(tale) is not none) }
