// Lays out all that the player reads. Each function returns whole lines.
import unicode
import unicode/wrapping
import ./talk { Move, Talk, bursting_point }
import ./visit { Exchange, Visit }
import ./voice

const width = 76

pub const help: Text = """
  Each time he draws breath, you can slip in one of these:
    a word       Any in CAPITALS. He turns to it if it's listed under Words.
                 If it isn't, he lets slip how to get there.
    mm           A murmur, or just Enter. He carries on.
    wait         An interruption. He goes back to the last story cut off.
  A story that's cut off builds up pressure, faster if you do more than murmur.
  When its gauge is full it bursts out, and then only "wait" will stop it.
  These take no time: help, quit.

  """

const omens: List<Text> = [
  "A button flies off his cardigan.",
  "He has gone a deep, even red. The teacups start to rattle.",
  "There's a low rumble, and it isn't the dam.",
  "His cap lifts slightly, and settles again.",
  "A thin whistle comes from somewhere behind his moustache.",
]

pub fn arrival(visit: Visit, seed: Int) -> Text {
  life = visit.talk.life
  "THE DAM KEEPER TALKS (keeper {seed})\n\n"
    + paragraph(
      "The Water Board has sent you up to {life.dam} Dam. Mr {life.keeper}, the keeper, has had no "
        + "visitor for months. He has the door open before you can knock, and he seems to have "
        + "started without you."
    )
    + "{help}\n"
}

pub fn exchange(visit: Visit, said: Exchange) -> Text {
  var text = ""
  if said.reply is some(reply) { text += paragraph(voice.retort(visit.talk, reply)) }
  if said.turn.bridge is :burst { text += paragraph("({voice.vary(visit.talk, omens)})") }
  for speech in voice.speak(visit.talk, said.move, said.turn) { text += paragraph(speech) }
  text + gauges(visit.talk) + words(visit.talk)
}

pub fn walking_out() -> Text {
  paragraph("You back away down the path. At the second bend you can still hear him.")
}

// Stands in for the player's typing, in a transcript.
pub fn echo(talk: Talk, move: Move) -> Text {
  word = match move {
    :murmur => "mm"
    :interruption => "wait"
    :subject(tale) => talk.life.tales[tale].word
    :stray(stray) => stray
  }

  "> {unicode.lower(word)}\n"
}

fn gauges(talk: Talk) -> Text {
  talk
    .tales_where(tale => talk.is_cut_off(tale))
    .map(tale => {
      level = min(talk.channels[tale].pressure, bursting_point)  // The gauge stops at full.
      gauge = "#".repeat(level).pad_end(bursting_point, '.')
      status("Cut off", "[{gauge}] {talk.life.tales[tale].word}")
    })
    .join("")
}

fn words(talk: Talk) -> Text {
  if talk.bursting() is not none {
    return status("Words", "too late. Something's about to give.")
  }

  if talk.is_flooding {
    return status("Words", "no use. He's in full flood: murmur, or say wait.")
  }

  open = talk.tales_where(tale => talk.is_open(tale)).map(tale => {
    word = talk.life.tales[tale].word
    if talk.is_finished(tale) { "{word} (told)" } else { word }
  })

  status("Words", open.join(", "))
}

fn status(label: Str, value: Str) -> Text { wrapped("{label}: {value}", "  | ") }

fn paragraph(text: Str) -> Text { wrapped(text, "") + "\n" }

fn wrapped(text: Str, margin: Str) -> Text {
  room = F64(width - margin.size)
  lines = wrapping.at_spaces(text, room, part => F64(unicode.display_width(part)))
  lines.map(line => "{margin}{line}\n").join("")
}
