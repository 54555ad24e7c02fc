// What he makes of a word that doesn't steer him. These replies are how a player learns the way.
import ./route
import ./talk { Move, Talk, Turn }

pub type Reply =
  | swept_away             // He was in flood, and didn't hear it.
  | pressing_on            // He was interrupted, but has no other tale to turn to.
  | puzzled                // The word means nothing to him.
  | on_it(subject: Int)    // It's the tale that he's still on.
  | no_more(subject: Int)  // It's the tale that he had just finished, and has now left.
  | not_before(subject: Int, obstacle: Int)
  | lead(subject: Int, tale: Int, kind: Lead)  // The tale names the subject.

// Where he stands with a lead's subject and its tale.
pub type Lead =
  | already_told  // He has finished the subject's own tale. In all the other cases, he hasn't.
  | coming_to     // He's on the tale, and names the subject in this turn or later.
  | gone_past     // He's on the tale, and named the subject only earlier.
  | came_into     // It's another tale, and he has finished it.
  | comes_into    // It's another tale, and there's more of it to come.

// `talk` is the state after the turn, so that a hint is good from where the player now stands.
pub fn to(move: Move, turn: Turn, talk: Talk, was_flooding: Bool) -> Reply? {
  is_deaf = was_flooding or turn.bridge is :burst
  match move {
    :interruption if turn.tale == turn.from => :pressing_on
    :murmur | :interruption => none
    :stray => if is_deaf { :swept_away } else { :puzzled }
    :subject(subject) if subject == turn.tale and subject != turn.from => none
    :subject(_) if is_deaf => :swept_away
    :subject(subject) if subject == turn.tale => :on_it(subject)
    :subject(subject) if subject == turn.from => :no_more(subject)
    :subject(subject) => hint(talk, turn, subject)
  }
}

// He gives away only the last link of the way to a subject.
fn hint(talk: Talk, turn: Turn, subject: Int) -> Reply {
  if talk.in_the_way(subject) is some(obstacle) { return :not_before(subject, obstacle) }
  way = route.find(talk, subject) else panic("every subject can be reached")
  tale = match way.tales {
    [.., last_link, _] => last_link
    else => talk.current  // He has named it already.
  }

  :lead(subject, tale, kind_of_lead(talk, turn, subject, tale))
}

fn kind_of_lead(talk: Talk, turn: Turn, subject: Int, tale: Int) -> Lead {
  if talk.is_finished(subject) { return :already_told }
  if tale != talk.current {
    return if talk.is_finished(tale) { :came_into } else { :comes_into }
  }

  // A recap goes over the whole tale again.
  ahead = talk.life.tales[tale].passages[(turn.passage else 0)..]
  if ahead.any(passage => passage.names.has(subject)) { :coming_to } else { :gone_past }
}
