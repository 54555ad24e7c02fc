// Lays out all that the player reads. Each function returns whole lines.
import unicode
import unicode/wrapping
import ./talk { Move, Talk }
import ./visit { Exchange, Visit }
import ./voice

const width = 76

pub const help: Text = """
  Each time he draws breath, you can slip in one of these:
    a word       Any in CAPITALS. He turns to it if it's listed under Words.
    mm           A murmur, or just Enter. He carries on.
    wait         An interruption. He goes back to the last story cut off.
  These take no time: help, quit.

  """

pub fn arrival(visit: Visit, seed: Int) -> Text {
  life = visit.talk.life
  "THE DAM KEEPER TALKS (keeper {seed})\n\n"
    + paragraph(
      "The Water Board has sent you up to {life.dam} Dam. Mr {life.keeper}, the keeper, has had no "
        + "visitor for months. He has the door open before you can knock, and he seems to have "
        + "started without you."
    )
    + "{help}\n"
}

pub fn exchange(visit: Visit, said: Exchange) -> Text {
  var text = ""
  for speech in voice.speak(visit.talk, said.move, said.turn) { text += paragraph(speech) }
  text + words(visit.talk)
}

pub fn walking_out() -> Text {
  paragraph("You back away down the path. At the second bend you can still hear him.")
}

// Stands in for the player's typing, in a transcript.
pub fn echo(talk: Talk, move: Move) -> Text {
  word = match move {
    :murmur => "mm"
    :interruption => "wait"
    :subject(tale) => talk.life.tales[tale].word
    :stray(stray) => stray
  }

  "> {unicode.lower(word)}\n"
}

fn words(talk: Talk) -> Text {
  open = talk.tales_where(tale => talk.is_open(tale)).map(tale => {
    word = talk.life.tales[tale].word
    if talk.is_finished(tale) { "{word} (told)" } else { word }
  })

  status("Words", open.join(", "))
}

fn status(label: Str, value: Str) -> Text { wrapped("{label}: {value}", "  | ") }

fn paragraph(text: Str) -> Text { wrapped(text, "") + "\n" }

fn wrapped(text: Str, margin: Str) -> Text {
  room = F64(width - margin.size)
  lines = wrapping.at_spaces(text, room, part => F64(unicode.display_width(part)))
  lines.map(line => "{margin}{line}\n").join("")
}
