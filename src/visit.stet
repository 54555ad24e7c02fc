// One visit to the dam, from the greeting to the farewell.
import ./guide
import ./life { Life }
import ./reply { Reply }
import ./talk { Move, Talk, Turn }

// The bus allows this much longer than the guide needs, for the player to learn the way.
const spare_minutes = 15

// The player's notes hold his latest hint about each subject, and nothing that he hasn't said.
pub type Visit {
  pub readonly talk: Talk,
  pub readonly minutes: Int,  // from the player's arrival to the bus. A turn takes one.
  pub readonly obstacles: Map<Int, Int> = Map(),  // the tale that has to be finished first
  pub readonly leads: Map<Int, Int> = Map(),  // a tale that names the subject
}

// All that happened in one turn.
pub data Exchange { move: Move, reply: Reply?, turn: Turn }

pub fn Visit.new(take life: Life) -> Visit {
  minutes = guide.winning_moves(life).size + spare_minutes
  Visit { talk: Talk.new(life), minutes }
}

pub fn Visit.play(edit self, move: Move) -> Exchange {
  was_flooding = @talk.is_flooding
  turn = @talk.hear(move)
  said = reply.to(move, turn, @talk, was_flooding)
  if said is some(:not_before(subject, obstacle)) { @obstacles[subject] = obstacle }
  if said is some(:comes_into(subject, tale)) { @leads[subject] = tale }
  Exchange { move, reply: said, turn }
}

// The tales whose facts the player came for.
pub fn Visit.questions(self) -> List<Int> {
  @talk.tales_where(tale => @talk.life.tales[tale].fact is not none)
}

// What the player has written on the form for this tale.
pub fn Visit.answer(self, tale: Int) -> Text? {
  claim if result is some(written) {
    @talk.channels[tale].told == @talk.life.tales[tale].passages.size
      and @talk.life.tales[tale].fact is some(fact)
      and written == fact.answer
  }

  if not @talk.is_finished(tale) { return none }
  (try @talk.life.tales[tale].fact).answer
}

// The unfinished tale that he has said is in this one's way.
pub fn Visit.known_obstacle(self, tale: Int) -> Int? {
  obstacle = try @obstacles.get(tale)
  if @talk.is_finished(obstacle) { none } else { obstacle }
}

pub fn Visit.is_won(self) -> Bool { @questions().all(tale => @answer(tale) is not none) }

pub fn Visit.minutes_left(self) -> Int { @minutes - @talk.turns }

pub fn Visit.is_over(self) -> Bool { @is_won() or @minutes_left() <= 0 }
