// One visit to the dam, from the greeting to the farewell.
import ./guide { is_winning }
import ./life { Life }
import ./race
import ./reply { Reply }
import ./talk {
  Move, Talk, Turn, after_hearing, at_start, differs_only_in_pressure, has_told_every_fact,
  is_backed_up, is_drained, turn_for, was_named,
}

// The usual bus allows this much longer than the guide needs, for the player to learn the way.
const spare_minutes = 15

// What the player may ask for, from his arrival to the first bus.
pub type Minutes = Int where 1 <= it <= 999

// No way was found to win before the bus that was asked for. There may be one, but `least` is the
// soonest that's accepted.
pub data TooSoon { asked: Minutes, least: Int }

// The player's notes hold his latest hint about each subject, and nothing that he hasn't said.
pub type Visit {
  pub readonly talk: Talk,
  pub readonly next_bus: Int,  // in minutes from the player's arrival. A turn takes one.
  pub readonly winters: Size = 0,  // how many the player has spent in the spare room
  pub readonly obstacles: Map<Int, Int> = Map(),  // the tale that has to be finished first
  pub readonly leads: Map<Int, Int> = Map(),  // a tale that names the subject
}
  claim @next_bus > 0

// All that happened in one turn.
pub data Exchange { move: Move, reply: Reply?, turn: Turn }

pub fn Visit.new(take life: Life) -> Visit {
  claim result.talk.life == life and result.talk.turns == 0

  // It can be won with fifteen minutes to spare.
  claim at_start(life) == result.talk
  claim any moves: List<Move> {
    is_winning(result.talk, moves) and moves.size + 15 == result.next_bus
  }

  claim terminates

  start = Talk.new(life)
  Visit { talk: start, next_bus: bus_time(start) }
}

// A visit whose first bus the player has chosen.
pub fn Visit.with_bus(take life: Life, first_bus: Minutes) -> Visit {
  // He starts just as he does with any other bus.
  claim if succeeds {
    result.next_bus == first_bus and at_start(life) == result.talk
  }

  claim if succeeds { result.talk.turns == 0 and result.winters == 0 }

  // It can be won before the bus goes.
  claim if succeeds {
    any moves: List<Move> { is_winning(result.talk, moves) and moves.size <= first_bus }
  }

  // It's never refused if it's no more than fifteen minutes before the usual one.
  claim if first_bus >= Visit.new(life).next_bus - 15 { succeeds }

  claim terminates

  start = Talk.new(life)
  least = race.winning_moves(start, first_bus).size
  if least > first_bus { fail TooSoon { asked: first_bus, least } }
  Visit { talk: start, next_bus: first_bus }
}

fn bus_time(from: Talk) -> Int { from.turns + guide.winning_moves(from).size + spare_minutes }

pub fn Visit.play(edit self, move: Move) -> Exchange {
  // Nothing can be said, and so nothing won, once the bus has gone.
  proved require @talk.turns < @next_bus

  // A turn takes one minute, and the bus doesn't wait.
  claim @talk.turns == old @talk.turns + 1
    and @next_bus == old @next_bus
    and @winters == old @winters
  claim terminates

  // He does just what the monologue's rules say, and that's the turn that goes to the screen.
  claim after_hearing(old @talk, move) == @talk
  claim turn_for(old @talk, move) == result.turn and result.move == move

  // He ignores nothing but a murmur: any other move changes his story or gets a reply.
  claim move is :murmur or @talk.current != old @talk.current or result.reply is not none

  // When he's interrupted, he either changes story or says that he's pressing on, and never both.
  claim (result.reply is some(:pressing_on))
    == (move is :interruption and @talk.current == old @talk.current)

  // He never tells the player that there's nothing to go back to when there is.
  claim if result.reply is some(:pressing_on) {
    every tale in 0..@talk.channels.size { not is_backed_up(old @talk, tale) }
  }

  // When he says that he's just coming to a subject, he does come to it.
  claim if result.reply is some(:lead(subject, _, :coming_to)) {
    is_ahead(old @talk, result.turn, subject)
  }

  // When he says that he has gone past one, he has.
  claim if result.reply is some(:lead(subject, _, :gone_past)) {
    was_named(@talk, subject) and not is_ahead(old @talk, result.turn, subject)
  }

  was_flooding = @talk.is_flooding
  turn = @talk.hear(move)
  said = reply.to(move, turn, @talk, was_flooding)
  if said is some(:not_before(subject, obstacle)) { @obstacles[subject] = obstacle }
  if said is some(:lead(subject, tale, _)) { @leads[subject] = tale }
  Exchange { move, reply: said, turn }
}

// Whether he names the subject in this turn, or later in its tale. A recap names all that the tale
// did.
spec fn is_ahead(before: Talk, turn: Turn, subject: Int) -> Bool {
  any at, passage in before.life.tales[turn.tale].passages {
    passage.names.has(subject) and (turn.bridge is :recap or at >= before.channels[turn.tale].told)
  }
}

// Whenever the bus goes, and however many have gone, he makes the same of a move until then.
pub proof fn bus_changes_nothing_said(a: Visit, b: Visit, move: Move) {
  require identical(a.talk, b.talk), a.talk.turns < a.next_bus, b.talk.turns < b.next_bus

  claim if outcome(a, move) returns one {
    if outcome(b, move) returns other { identical(one, other) }
  }
}

// This is only for that claim.
fn outcome(visit: Visit, move: Move) -> (Exchange, Talk) {
  proved require visit.talk.turns < visit.next_bus

  var next = copy visit
  said = next.play(move)
  (said, next.talk)
}

// The player stays on after a missed bus, until the spring.
pub fn Visit.pass_winter(edit self) {
  proved require @talk.turns >= @next_bus and not has_told_every_fact(@talk)

  claim @winters == old @winters + 1
  claim terminates

  // Whatever is cut off gains 12, and all else is as the player left it.
  claim every tale, channel in @talk.channels {
    channel.pressure
      == (old @talk).channels[tale].pressure + if is_backed_up(old @talk, tale) { 12 } else { 0 }
  }

  claim differs_only_in_pressure(old @talk, @talk)
  claim identical(@obstacles, old @obstacles) and identical(@leads, old @leads)

  // The spring can be won with fifteen minutes to spare, full gauges and all.
  claim any moves: List<Move> {
    is_winning(@talk, moves) and @talk.turns + moves.size + 15 == @next_bus
  }

  @talk.pass_winter()
  @next_bus = bus_time(@talk)
  @winters += 1
}

// The tales whose facts the player came for.
pub fn Visit.questions(self) -> List<Int> {
  claim every tale: Int {
    result.has(tale)
      == (0 <= tale < @talk.life.tales.size and @talk.life.tales[tale].fact is not none)
  }

  @talk.tales_where(tale => @talk.life.tales[tale].fact is not none)
}

// What the player has written on the form for this tale.
pub fn Visit.answer(self, tale: Int) -> Text? {
  claim if result is some(written) {
    @talk.channels[tale].told == @talk.life.tales[tale].passages.size
      and @talk.life.tales[tale].fact is some(fact)
      and written == fact.answer
  }

  claim if is_drained(@talk, tale) and @talk.life.tales[tale].fact is not none {
    result is not none
  }

  if not @talk.is_finished(tale) { return none }
  (try @talk.life.tales[tale].fact).answer
}

// The unfinished tale that he has said is in this one's way.
pub fn Visit.known_obstacle(self, tale: Int) -> Int? {
  obstacle = try @obstacles.get(tale)
  if @talk.is_finished(obstacle) { none } else { obstacle }
}

pub fn Visit.is_won(self) -> Bool {
  claim result == has_told_every_fact(@talk)

  @questions().all(tale => @answer(tale) is not none)
}

pub fn Visit.minutes_left(self) -> Int { @next_bus - @talk.turns }

// A fact that comes in the last minute counts, since a win doesn't depend on the time.
pub fn Visit.is_over(self) -> Bool {
  claim result == (has_told_every_fact(@talk) or @talk.turns >= @next_bus)

  @is_won() or @minutes_left() <= 0
}

pub fn Visit.has_missed_bus(self) -> Bool {
  claim result == (@talk.turns >= @next_bus and not has_told_every_fact(@talk))

  @is_over() and not @is_won()
}
