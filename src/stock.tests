fn all_anecdotes() -> List<Anecdote> { people + places + things + facts }

test "a heading starts an anecdote, and each paragraph is a passage" {
  expect parse("= A|B\ngist: g\n\none\ntwo\n\nthree\n\n= C\ngist: h\n\nfour\n", :place) == [
    Anecdote { kind: :place, words: "A|B", gist: "g", passages: ["one two", "three"] },
    Anecdote { kind: :place, words: "C", gist: "h", passages: ["four"] },
  ]
}

test "each anecdote opens with its subject, and names a person, a place and a thing" {
  for anecdote in all_anecdotes() {
    expect anecdote.passages[0].contains(`{self}`)
    for kind in Kind.all {
      expect anecdote.passages.any(passage => passage.contains("{kind.article}\{{kind.name}}"))
    }
  }
}

// A flood is at least two passages in, and a thing may be a fact that he won't start yet.
test "each anecdote names a person or a place early enough for a way out of its flood" {
  for anecdote in all_anecdotes() {
    expect anecdote.passages[..2].any(text => text.contains(`{person}`) or text.contains(`{place}`))
  }
}

test "only the last passage finishes its sentence" {
  for anecdote in all_anecdotes() {
    for at, passage in anecdote.passages {
      ends_sentence = [".", "?'"].any(ending => passage.ends_with(ending))
      expect not passage.ends_with(",")  // A dash would look wrong after it.
      expect ends_sentence == (at == anecdote.passages.size - 1)
    }
  }
}

test "a subject's word belongs to it alone, and isn't used in passing" {
  for anecdote in all_anecdotes() {
    for word in anecdote.words.split('|') {
      for other in all_anecdotes() {
        expect other.words.split('|').has(word) == (other == anecdote)
        expect not other.passages.any(passage => passage.upper_ascii().contains(" {word}"))
      }
    }
  }
}

test "only the facts have an answer, and it comes in their last passage" {
  for anecdote in all_anecdotes() {
    is_fact = facts.has(anecdote)
    expect (anecdote.fact is not none) == is_fact
    for at, passage in anecdote.passages {
      expect passage.contains(`{answer}`) == (is_fact and at == anecdote.passages.size - 1)
    }
  }
}
