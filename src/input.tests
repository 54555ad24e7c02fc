import ./helpers { goose, mabel, small_life }
import ./stock

fn meaning(line: Str) -> Command { understand(line, small_life()) }

test "a blank line or a polite noise is a murmur" {
  expect meaning(each("", "  ", "...", "mm", "Hmmm.", "go on", "I see")) == :say(:murmur, "MM")
}

test "a protest is an interruption" {
  expect meaning(each("!", "wait", "No!", "excuse me", "but—")) == :say(:interruption, "WAIT")
}

test "he catches the first subject in a sentence" {
  expect meaning(each("goose", " GOOSE!", "wait, the goose and Mabel?"))
    == :say(:subject(goose), "GOOSE")
  expect meaning("Mabel's") == :say(:subject(mabel), "MABEL")
}

test "a word that he doesn't know is a stray, with nothing in it but letters and digits" {
  expect meaning("café au lait") == :say(:stray, "CAFÉ")
  expect meaning("\u{1b}[2J") == :say(:stray, "2J")
}

test "notes, help and quit aren't said to him" {
  expect meaning(each("notes", "form")) == :notes
  expect meaning(each("help", "?")) == :help
  expect meaning("Quit") == :quit
}

// A subject is caught before anything else, so an anecdote about a WELL would spoil that murmur.
test "every subject in the stock can be typed, and none hides another move" {
  for anecdote in stock.people + stock.places + stock.things + stock.facts {
    for word in anecdote.words.split('|') {
      var keeper = small_life()
      keeper.tales[goose].word = word
      expect understand(word.lower_ascii(), keeper) == :say(:subject(goose), word)
      expect understand(word, Life { ..keeper, tales: [] }) == :say(:stray, word)
    }
  }
}

// Quitting can't be undone, so nothing that might be meant for him may do it.
test "no sentence ends the visit" (picks: List<u8>) {
  known = murmurs
    + interruptions
    + ["WAIT", "STOP", "QUIT", "NOTES", "FORM", "HELP", "GOOSE", "RAMBLING", "IT"]
  gap = each(" ", ", ", "! ", "-")
  rest = picks.map(pick => "{gap}{known[Int(pick) % known.size]}").join("")
  for first in known {
    expect (meaning("{first}{rest}") is :quit) == (first == "QUIT" and picks.is_empty())
  }
}

// These are written out, so that a slip in the lists that he goes by shows up here.
const anywhere: List<Text> = ["wait", "WAIT", "Wait", "stop", "STOP", "sToP"]
const only_first: List<Text> = ["no", "but", "Sorry", "excuse", "hang", "hold", "ahem", "hey", "oi"]
const near_misses: List<Text> = ["waiting", "await", "unstoppable", "stops", "stop2", "éwait"]
const others: List<Text> = ["oh", "mm", "please", "don't", "goose", "notes", "form", "help"]

test "a sentence interrupts him just when it should" (picks: List<u8>) {
  known = anywhere + only_first + near_misses + others
  gap = each(" ", ", ", "! ", "-", "—", "\t")
  for first in known {
    words = [first] + picks.map(pick => known[Int(pick) % known.size])
    for size in 1..=min(words.size, 8) {
      sentence = words[..size]
      meant = meaning(sentence.join(gap))
      if sentence.has("goose") {
        expect meant == :say(:subject(goose), "GOOSE")
      } else if first == "notes" or first == "form" {
        expect meant == :notes
      } else if first == "help" {
        expect meant == :help
      } else if only_first.has(first) or sentence.any(word => anywhere.has(word)) {
        expect meant == :say(:interruption, "WAIT")
      } else {
        expect meant is :say(:murmur | :stray, _) and meant == meaning(first)
      }
    }
  }
}
