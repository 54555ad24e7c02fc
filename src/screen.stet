// Lays out all that the player reads. Each function returns whole lines.
import unicode
import unicode/wrapping
import ./talk { Talk, bursting_point }
import ./visit { Exchange, Visit }
import ./voice

const width = 76

pub const help: Text = """
  Each time he draws breath, you can slip in one of these:
    a word       Any in CAPITALS. He turns to it if it's listed under Words.
                 If it isn't, he lets slip how to get there.
    mm           A murmur, or just Enter. He carries on.
    wait         An interruption. He goes back to the last story cut off.
                 If there's none, he changes the subject if he can.
  A story that's cut off builds up pressure, faster if you speak than murmur.
  When its gauge is full it bursts out, and then only "wait" will stop it.
  Each turn takes a minute. These take no time: notes, help, quit.
  Start with --diary FILE to keep a visit, even past a missed bus.

  """

const omens: List<Text> = [
  "A button flies off his cardigan.",
  "He has gone a deep, even red. The teacups start to rattle.",
  "There's a low rumble, and it isn't the dam.",
  "His cap lifts slightly, and settles again.",
  "A thin whistle comes from somewhere behind his moustache.",
]

fn title(seed: Int) -> Text { "THE DAM KEEPER TALKS (keeper {seed})\n\n" }

pub fn arrival(visit: Visit, seed: Int) -> Text {
  life = visit.talk.life
  title(seed)
    + paragraph(
      "The Water Board has sent you up to {life.dam} Dam. Mr {life.keeper}, the keeper, has had no "
        + "visitor for months. He has the door open before you can knock, and he seems to have "
        + "started without you."
    )
    + paragraph("You need only three facts from him before the last bus goes:")
    + "{form(visit)}\n{help}\n"
}

pub fn coming_back(visit: Visit, seed: Int) -> Text {
  title(seed) + paragraph("You come back in. He hasn't moved.") + reminder(visit)
}

pub fn spring(visit: Visit, seed: Int) -> Text {
  title(seed)
    + paragraph("You hide in the spare room until spring. He has kept the place.")
    + reminder(visit)
}

// All that the player needs to take a visit up again. The passage is given whole, since its turn
// may have been saved and never printed.
fn reminder(visit: Visit) -> Text {
  "{notes(visit)}\n"
    + paragraph("He'd got as far as this:")
    + indented(voice.latest_passage(visit.talk))
    + status_lines(visit)
}

pub fn already_won(visit: Visit, seed: Int) -> Text { "{title(seed)}{form(visit)}\nTHE END\n" }

// Any reply to the word that he caught, and then his turn.
pub fn exchange(visit: Visit, said: Exchange, word: Str) -> Text {
  reply = said.reply else return turn(visit, said)
  paragraph(voice.retort(visit.talk, reply, word)) + turn(visit, said)
}

// Once the visit is over, `ending` takes the place of the status.
pub fn turn(visit: Visit, said: Exchange) -> Text {
  var text = ""
  if said.turn.bridge is :burst { text += paragraph("({voice.vary(visit.talk, omens)})") }
  for speech in voice.speak(visit.talk, said.move, said.turn) { text += paragraph(speech) }
  if said.turn.passage is not none { text += progress(visit, said.turn.tale) }
  if visit.is_over() { text } else { text + status_lines(visit) }
}

fn status_lines(visit: Visit) -> Text {
  position(visit) + status("Need", needs(visit)) + gauges(visit.talk) + words(visit.talk)
}

// What the player gains if that was the tale's last passage.
fn progress(visit: Visit, tale: Int) -> Text {
  if visit.answer(tale) is some(answer) { return paragraph("(You write down: {answer}.)") }
  if not visit.talk.is_finished(tale) { return "" }
  tales = visit.talk.life.tales
  waiting = visit.questions().filter(question => visit.obstacles.get(question) == tale)
  if waiting.is_empty() { return "" }
  subjects = voice.listed(waiting.map(question => tales[question].subject()))
  paragraph("(That's {tales[tale].subject()} drained. Try him on {subjects} again.)")
}

// How a run ends, whether the visit is over or the player has left. With a diary, only a win is
// final.
pub fn ending(visit: Visit, has_diary: Bool) -> Text {
  if visit.is_won() { return victory(visit) + "THE END\n" }
  if visit.is_over() {
    return missed_bus(visit) + if has_diary { "TO BE CONTINUED\n" } else { "THE END\n" }
  }

  leaving = if has_diary {
    "You step out for some air. He holds his breath."
  } else {
    "You back away down the path. At the second bend you can still hear him."
  }

  "\n{paragraph(leaving)}"
}

fn victory(visit: Visit) -> Text {
  left = visit.minutes_left()
  margin = if left == 0 {
    "as it pulls away"
  } else {
    "with {left.with_noun("minute", "minutes")} to spare"
  }

  paragraph(
    "That's all three. You cap your pen, and he stops, for the first time, and looks at it."
  )
    + paragraph("\"Well,\" he says. \"It's been lovely hearing all your news.\"")
    + "{form(visit)}\n"
    + paragraph("You catch the bus {margin}.")
    + time_taken(visit.winters)
    + postscript(visit.talk)
}

fn time_taken(winters: Int) -> Text {
  if winters == 0 { return "" }

  // `with_noun` would write "1,002 winters", and this count has no comma.
  paragraph("It has only taken you {winters} {if winters == 1 { "winter" } else { "winters" }}.")
}

// What's still cut off has to come out somehow.
fn postscript(talk: Talk) -> Text {
  unfinished = talk.tales_where(tale => talk.is_cut_off(tale))
  if unfinished.is_empty() {
    return paragraph("You left nothing backed up. That night, for once, he sleeps right through.")
  }

  var text = paragraph("On Thursday a letter comes. There's no greeting.")
  for tale in unfinished {
    for part in voice.rest_of(talk, tale) { text += indented(part) }
  }

  text
}

fn missed_bus(visit: Visit) -> Text {
  paragraph("Far below, the last bus changes gear and goes away down the valley.")
    + paragraph(
      "\"Was that yours?\" says Mr {visit.talk.life.keeper}. \"Never mind, there's another in the "
        + "spring. I've aired the bed. Now we can have a proper talk.\""
    )
    + "{form(visit)}\n"
}

pub fn notes(visit: Visit) -> Text {
  tales = visit.talk.life.tales
  var text = form(visit)
  for subject, tale in visit.leads {
    if visit.talk.channels[subject].told > 0 { continue }
    text += "  The way to {tales[subject].subject()} is through {tales[tale].subject()}.\n"
  }

  drained = visit.talk.tales_where(tale => visit.talk.is_finished(tale))
  if drained.is_empty() { return text }
  text + wrapped("Drained: {drained.map(tale => tales[tale].word).join(", ")}.", "  ")
}

fn form(visit: Visit) -> Text {
  var text = ""
  for at, tale in visit.questions() {
    fact = visit.talk.life.tales[tale].fact else panic("a question comes from a fact")
    text += "  {at + 1}. {fact.question}  {visit.answer(tale) else "________"}\n"
  }

  text
}

fn needs(visit: Visit) -> Text {
  tales = visit.talk.life.tales
  needed = visit.questions().filter(tale => visit.answer(tale) is none).map(tale => {
    obstacle = visit.known_obstacle(tale) else return copy tales[tale].word
    "{tales[tale].word} (after {tales[obstacle].word})"
  })

  needed.join(", ")
}

// Stands in for the player's typing, in a transcript.
pub fn echo(word: Str) -> Text { "> {unicode.lower(word)}\n" }

fn position(visit: Visit) -> Text {
  tale = visit.talk.life.tales[visit.talk.current]
  told = visit.talk.channels[visit.talk.current].told
  status(
    "Bus in {visit.minutes_left()} min. He's on",
    "{tale.word}, {told} of {tale.passages.size} told",
  )
}

fn gauges(talk: Talk) -> Text {
  talk
    .tales_where(tale => talk.is_cut_off(tale))
    .map(tale => {
      level = min(talk.channels[tale].pressure, bursting_point)  // The gauge stops at full.
      gauge = "#".repeat(level).pad_end(bursting_point, '.')
      status("Cut off", "[{gauge}] {talk.life.tales[tale].word}")
    })
    .join("")
}

fn words(talk: Talk) -> Text {
  if talk.bursting() is not none {
    return status("Words", "too late. Something's about to give.")
  }

  if talk.is_flooding {
    return status("Words", "no use. He's in full flood: murmur, or say wait.")
  }

  open = talk.tales_where(tale => talk.is_open(tale)).map(tale => {
    word = talk.life.tales[tale].word
    if talk.is_finished(tale) { "{word} (told)" } else { word }
  })

  status("Words", if open.is_empty() { "none yet" } else { open.join(", ") })
}

fn status(label: Str, value: Str) -> Text { wrapped("{label}: {value}", "  | ") }

fn paragraph(text: Str) -> Text { wrapped(text, "") + "\n" }

fn indented(text: Str) -> Text { wrapped(text, "    ") + "\n" }

fn wrapped(text: Str, margin: Str) -> Text {
  room = F64(width - margin.size)
  lines = wrapping.at_spaces(text, room, part => F64(unicode.display_width(part)))
  lines.map(line => "{margin}{line}\n").join("")
}
