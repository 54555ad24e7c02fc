// The stock of anecdotes that lives are made from. They're written in tales/, like this:
//
//     = MABEL|ENID
//     gist: the quarrel and the cardigan
//
//     My sister {self} wanted the {thing} for {ten|twelve} years, and she had
//
//     the arms for it.
//
// Each paragraph is a passage, which is as much as he says in one turn. All but the last break off
// in the middle of a sentence. A life picks one of each set of choices that `|` separates, and
// fills {person}, {place} and {thing} with the subjects of its other anecdotes.
//
// An anecdote that holds a fact also has `question:` and `answer:` lines, and ends on {answer}.

pub table Kind | article: Str {
  person       | ""
  place        | "the "
  thing        | "the "
}

pub data Fact { question: Text, answer: Text }

pub data Anecdote {
  kind: Kind,
  words: Text,  // the choices for its subject
  gist: Text,   // how he sums it up once he has told it
  passages: List<Text>,
  fact: Fact? = none,  // with the choices for its answer
}

const people_file: [u8] = embed "tales/people.txt"
const places_file: [u8] = embed "tales/places.txt"
const things_file: [u8] = embed "tales/things.txt"
const facts_file: [u8] = embed "tales/facts.txt"

pub const people: List<Anecdote> = parse(people_file, :person)
pub const places: List<Anecdote> = parse(places_file, :place)
pub const things: List<Anecdote> = parse(things_file, :thing)
pub const facts: List<Anecdote> = parse(facts_file, :thing)

fn parse(file: [u8], kind: Kind) -> List<Anecdote> {
  text = file.utf8() else panic("the tales are written in UTF-8")
  var anecdotes = List<Anecdote>()
  for paragraph in text.trim().split_text("\n\n") {
    if paragraph.starts_with("= ") {
      anecdotes.push(Anecdote {
        kind,
        words: field(paragraph, "= ") else panic("a heading starts with its words"),
        gist: field(paragraph, "gist: ") else panic("a heading has a gist"),
        passages: [],
        fact: fact_in(paragraph),
      })
    } else {
      anecdotes[anecdotes.size - 1].passages.push(paragraph.replace("\n", " "))
    }
  }

  anecdotes
}

fn fact_in(heading: Str) -> Fact? {
  Fact { question: try field(heading, "question: "), answer: try field(heading, "answer: ") }
}

fn field(heading: Str, label: Str) -> Text? {
  for line in heading.lines() {
    if line.strip_prefix(label) is some(value) { return value }
  }

  none
}
