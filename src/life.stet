// A keeper's life, generated from a seed: one tale about each of the people, places and things in
// it. A tale is known by its position in the life, and so is its subject.
import codec
import json { Json }
import random
import sha256
import ./stock { Anecdote, Fact, Kind }

const tales_of_each_kind = 6

// For each fact that the player needs, how many tales stand in its way.
const tales_in_the_way = [1, 2, 2]

const keepers: List<Text> = ["Ollerenshaw", "Thwaite", "Arkwright", "Dimmock", "Sugden", "Pogson"]
const dams: List<Text> = ["Upper Grimble", "Cold Withens", "Nether Sopping", "Long Dribbling"]

pub data Passage {
  text: Text,
  names: List<Int>,  // the subjects that the text names
}

pub data Tale {
  kind: Kind,
  word: Text,  // its subject, in capitals
  gist: Text,
  passages: List<Passage>,
  fact: Fact? = none,         // what the player learns from its last passage
  waits_for: List<Int> = [],  // He won't start it until he has finished these.
}

pub data Life { keeper: Text, dam: Text, tales: List<Tale> }

Life is Json

// Tells this life from any other, without giving away a word of it. Diaries hold these, so adding
// or renaming a field of a life, at any depth, would get them all refused.
pub fn Life.fingerprint(self) -> Text { codec.hex(sha256.sha256(json.encode(self))) }

// The subject as he'd put it in a sentence, such as "the GOOSE".
pub fn Tale.subject(self) -> Text { "{@kind.article}{@word}" }

pub fn Life.find(self, word: Str) -> Int? { @tales.find_where(tale => tale.word == word) }

// The other subjects that a tale names, in the order that it names them.
pub fn Life.guests(self, tale: Int) -> List<Int> {
  @tales[tale].passages.flat_map(passage => passage.names.filter(named => named != tale))
}

// An anecdote on its way to being a tale. It has at most one guest of each kind.
data Draft { anecdote: Anecdote, word: Text, fact: Fact?, guests: Map<Kind, Int> = Map() }

fn Draft.new(edit rng: random.Rng, anecdote: Anecdote) -> Draft {
  var draft = Draft { anecdote, word: pick(edit rng, anecdote.words), fact: anecdote.fact }
  if edit draft.fact is some(fact) { fact.answer = pick(edit rng, fact.answer) }
  draft
}

pub fn generate(seed: Int) -> Life {
  claim terminates

  var rng = random.new(seed)
  var drafts = List<Draft>()
  for shelf in [stock.people, stock.places, stock.things] {
    for anecdote in rng.sample(shelf, tales_of_each_kind) { drafts.push(Draft(edit rng, anecdote)) }
  }

  rng.shuffle(edit drafts)
  join_in_ring(edit drafts)

  // The facts stay out of the ring, since he can't pass through a tale that he won't start.
  first_fact = drafts.size
  for anecdote in rng.sample(stock.facts, tales_in_the_way.size) {
    drafts.push(Draft(edit rng, anecdote))
  }

  fill_guests(edit rng, edit drafts)

  var tales = List<Tale>()
  for at in 0..drafts.size { tales.push(write_tale(edit rng, drafts, at)) }
  for at, count in tales_in_the_way {
    tales[first_fact + at].waits_for = rng.sample(drafts[first_fact + at].guests.values(), count)
  }

  Life { keeper: keepers[rng.below(keepers.size)], dam: dams[rng.below(dams.size)], tales }
}

// Each tale names the next, so that he can be steered from any subject to any other.
fn join_in_ring(edit drafts: [Draft]) {
  for at in 0..drafts.size {
    next = (at + 1) % drafts.size
    kind = drafts[next].anecdote.kind
    drafts[at].guests[kind] = next
  }
}

// Gives each empty role to the subject that has had the fewest, so that none is hard to come by.
fn fill_guests(edit rng: random.Rng, edit drafts: [Draft]) {
  for at in 0..drafts.size {
    for kind in Kind.all {
      if drafts[at].guests.has(kind) { continue }
      var candidates = List.filled_by(drafts.size, other => other)
      candidates.retain(other => other != at and drafts[other].anecdote.kind == kind)

      // A fact waits for its guests, so two facts that named each other could wait forever.
      if drafts[at].fact is not none { candidates.retain(other => drafts[other].fact is none) }
      rng.shuffle(edit candidates)
      guest = candidates.min_by(other => drafts.count(draft => draft.guests.get(kind) == other))
        else panic("a life has several subjects of each kind")
      drafts[at].guests[kind] = guest
    }
  }
}

fn write_tale(edit rng: random.Rng, drafts: [Draft], at: Int) -> Tale {
  draft = drafts[at]
  var passages = List<Passage>()
  for template in draft.anecdote.passages {
    passages.push(write_passage(edit rng, drafts, at, template))
  }

  Tale {
    kind: draft.anecdote.kind,
    word: draft.word,
    gist: draft.anecdote.gist,
    passages,
    fact: draft.fact,
  }
}

// Fills in each pair of braces in the template.
fn write_passage(edit rng: random.Rng, drafts: [Draft], at: Int, template: Str) -> Passage {
  var passage = Passage { text: "", names: [] }
  for piece in template.split('}') {
    (plain, braced) = piece.cut('{')
    passage.text += plain
    blank = braced else continue
    if subject_for(drafts[at], at, blank) is some(subject) {
      passage.text += drafts[subject].word
      passage.names.push(subject)
    } else if blank == "answer" and drafts[at].fact is some(fact) {
      passage.text += fact.answer
    } else {
      passage.text += pick(edit rng, blank)
    }
  }

  passage
}

fn subject_for(draft: Draft, at: Int, blank: Str) -> Int? {
  if blank == "self" { return at }
  try draft.guests.get(try Kind.from_name(blank))
}

// Picks one of the choices that `|` separates.
fn pick(edit rng: random.Rng, choices: Str) -> Text {
  all = choices.split('|').list()
  all[rng.below(all.size)]
}
