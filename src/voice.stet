// Puts a turn into the keeper's words.
import unicode
import ./life { Tale }
import ./reply { Lead, Reply }
import ./talk { Move, Talk, Turn }

// How many words he repeats to show where he stopped.
const cue_words = 7

// Returns the paragraphs that he says. `talk` is the state after the turn.
pub fn speak(talk: Talk, move: Move, turn: Turn) -> List<Text> {
  tale = talk.life.tales[turn.tale]
  lead_in = match turn.bridge {
    :carry_on => ""
    :slide => slide(talk, move, turn)
    :go_back => "{go_back(talk, move, tale)} {cue(tale, talk.channels[turn.tale].told - 1)}"
    :burst => "{burst(talk, tale)} {cue(tale, talk.channels[turn.tale].told - 1)}"
    :recap => recap(talk, turn.tale)
  }

  var paragraphs = List<Text>()
  if not lead_in.is_empty() { paragraphs.push(lead_in) }
  if turn.passage is some(at) { paragraphs.push(passage(tale, at)) }
  paragraphs
}

// The last that he has told of the tale that he's on. He has to have made his opening.
pub fn latest_passage(talk: Talk) -> Text {
  passage(talk.life.tales[talk.current], talk.channels[talk.current].told - 1)
}

// All that's left of a tale that was cut off, in one go.
pub fn rest_of(talk: Talk, cut_off: Int) -> List<Text> {
  tale = talk.life.tales[cut_off]
  told = talk.channels[cut_off].told
  rest = tale.passages[told..].map(part => part.text).join(" ")
  ["Back to {tale.subject()}. {cue(tale, told)}", "—{rest}"]
}

// He gets this in before the turn's own words. `word` is the one that he caught.
pub fn retort(talk: Talk, reply: Reply, word: Str) -> Text {
  tales = talk.life.tales
  match reply {
    :swept_away => "(Your word is swept away.)"
    :pressing_on => "Wait? There's nothing to go back to, so I'll press on."
    :puzzled => puzzled(talk, capitalized(unicode.lower(word)))
    :on_it(subject) => "Yes, {tales[subject].subject()}, that's what I'm telling you."
    :no_more(subject) => "No, that's all there is of {tales[subject].subject()}. I'm sorry too."
    :not_before(subject, obstacle) =>
      not_before(talk, capitalized(tales[subject].subject()), tales[obstacle].subject())
    :lead(subject, tale, kind) => lead(talk, kind, tales[subject].subject(), tales[tale].subject())
  }
}

fn puzzled(talk: Talk, word: Str) -> Text {
  vary(talk, [
    "{word}? Not up here. Not since the van stopped coming.",
    "{word}? I've no story about that. I wish I had.",
    "{word}, is it? You do run on, don't you?",
  ])
}

fn not_before(talk: Talk, subject: Str, obstacle: Str) -> Text {
  vary(talk, [
    "{subject}? Oh, you'd never follow that until you've heard all about {obstacle}.",
    "{subject}? I couldn't. Not with {obstacle} still on my chest.",
    "{subject}? All in good time. It means nothing without the whole story of {obstacle}.",
    "{subject}? There's a proper order to these things, and {obstacle} comes first.",
  ])
}

// The tale is a quick way to the subject, but seldom the only one, and it may be half told.
fn lead(talk: Talk, kind: Lead, subject: Str, tale: Str) -> Text {
  asked = "{capitalized(subject)}?"
  match kind {
    :already_told => "I've done {subject}, you know. But there's a mention in the story of {tale}."
    :coming_to => "{asked} I'm just coming to that, if you'd let me speak."
    :gone_past => "{asked} I've gone past that. Ask me again."
    :came_into =>
      "{asked} That came into the story of {tale}. I've told you that one, but get me back on it."
    :comes_into => vary(talk, [
      "{asked} You do jump about. That comes into the story of {tale}.",
      "{asked} You could get me there by way of {tale}.",
      "{asked} Remind me when I'm on {tale}.",
    ])
  }
}

// A dash marks each end at which the passage breaks a sentence.
fn passage(tale: Tale, at: Int) -> Text {
  before = if at > 0 { "—" } else { "" }
  after = if at < tale.passages.size - 1 { "—" } else { "" }
  "{before}{tale.passages[at].text}{after}"
}

fn slide(talk: Talk, move: Move, turn: Turn) -> Text {
  subject = talk.life.tales[turn.tale].subject()
  if move == :subject(turn.tale) {
    vary(talk, [
      "{capitalized(subject)}! Now you've said it.",
      "Oh, don't get me started on {subject}.",
      "You noticed {subject}, did you? People do.",
      "{capitalized(subject)}? Well, I wasn't going to, but since you press me.",
      "Funny you should ask about {subject}.",
    ])
  } else if move is :interruption {
    vary(talk, [
      "What? Now you've put me off. Was it {subject}? It must have been.",
      "There, it's gone. I know I'd mentioned {subject}, so we'll go from there.",
    ])
  } else {
    vary(talk, [
      "And speaking of {subject}.",
      "Which brings me to {subject}.",
      "I mentioned {subject} just now, and I saw you wondering.",
      "No, don't get up, because I've not explained about {subject}.",
      "But I say '{subject}' as if you knew.",
    ])
  }
}

fn go_back(talk: Talk, move: Move, tale: Tale) -> Text {
  subject = tale.subject()
  if move is :interruption {
    vary(talk, [
      "What? Yes, quite right, I've wandered. Back to {subject}.",
      "All right, all right, there's no need to shout. Back to {subject}.",
      "Now I've lost my thread. I'll have to go back to {subject}.",
    ])
  } else {
    vary(talk, [
      "I never finished, did I? Back to {subject}.",
      "You'll have been worrying, so we'll go back to {subject}.",
      "Yes, back to {subject}. I've kept the place.",
    ])
  }
}

fn burst(talk: Talk, tale: Tale) -> Text {
  subject = tale.subject()
  vary(talk, [
    "No, it's no good, I can't hold it! I have to go back to {subject}!",
    "Stand clear, it's coming over the top! Back to {subject}!",
    "I'm sorry, no, it's been pressing on me and something's given. Back to {subject}!",
    "Not another word! A man can only take so much! Back to {subject}!",
  ])
}

// He repeats the last few words before the passage that he resumes with.
fn cue(tale: Tale, at: Int) -> Text {
  words = tale.passages[at - 1].text.words().list()
  "I'd got as far as \"...{words.last_items(cue_words).join(" ")}\""
}

fn recap(talk: Talk, at: Int) -> Text {
  tale = talk.life.tales[at]
  guests = talk.life.guests(at).map(guest => talk.life.tales[guest].subject())
  regret = vary(talk, ["More's the pity.", "I did it rather well.", "I wish I'd saved it."])
  "I've told you about {tale.subject()}: {tale.gist}. {regret} "
    + "You'll remember it had {listed(guests)} in it."
}

// Takes the wordings in rotation, so that he doesn't use one twice running.
pub fn vary(talk: Talk, wordings: [Text]) -> Text { wordings[talk.turns % wordings.size] }

pub fn capitalized(text: Str) -> Text {
  first = unicode.first_graphemes(text, 1)
  "{unicode.upper(first)}{text[first.size..]}"
}

// Gives "a", "a and b" or "a, b and c".
pub fn listed(items: [Text]) -> Text {
  if items.size < 2 { return items.join("") }
  "{items[..items.size - 1].join(", ")} and {items[items.size - 1]}"
}
