// What he makes of a word that doesn't steer him. These replies are how a player learns the way.
import ./route
import ./talk { Move, Talk, Turn }

pub type Reply =
  | swept_away           // He was in flood, and didn't hear it.
  | pressing_on          // He was interrupted, but has no other tale to turn to.
  | puzzled              // The word means nothing to him.
  | on_it(subject: Int)  // It's the tale that he was on.
  | not_before(subject: Int, obstacle: Int)
  | comes_into(subject: Int, tale: Int)
  | coming_to(subject: Int)  // He names it in this turn, or later in the tale that he's now on.
  | gone_past(subject: Int)  // He named it only earlier in that tale.

// `talk` is the state after the turn, so that a hint is good from where the player now stands.
pub fn to(move: Move, turn: Turn, talk: Talk, was_flooding: Bool) -> Reply? {
  is_deaf = was_flooding or turn.bridge is :burst
  match move {
    :interruption if turn.tale == turn.from => :pressing_on
    :murmur | :interruption => none
    :stray => if is_deaf { :swept_away } else { :puzzled }
    :subject(subject) if subject == turn.tale and subject != turn.from => none
    :subject(_) if is_deaf => :swept_away
    :subject(subject) if subject == turn.from => :on_it(subject)
    :subject(subject) => hint(talk, turn, subject)
  }
}

// He gives away only the last link of the way to a subject.
fn hint(talk: Talk, turn: Turn, subject: Int) -> Reply {
  if talk.in_the_way(subject) is some(obstacle) { return :not_before(subject, obstacle) }
  way = route.find(talk, subject) else panic("every subject can be reached")
  tale = match way.tales {
    [.., last_link, _] => last_link
    else => talk.current  // He has named it already.
  }

  if tale == talk.current and not talk.is_finished(subject) {
    // A recap goes over the whole tale again.
    ahead = talk.life.tales[tale].passages[(turn.passage else 0)..]
    if ahead.any(passage => passage.names.has(subject)) { return :coming_to(subject) }
    if talk.has_named(subject) { return :gone_past(subject) }
  }

  :comes_into(subject, tale)
}
