// The words of two or more capitals, which are the ones that a player will take for subjects.
fn capital_words(text: Str) -> List<Text> {
  separators = ascii_set_where(c => c is not 'A'..='Z')
  var words = List<Text>()
  for word in text.split_in(separators) {
    if word.size > 1 { words.push(word) }
  }

  words
}

test "a seed always gives the same life, and another seed gives another" {
  expect generate(1) == generate(1)
  expect generate(1) != generate(2)
}

test "a passage's names are exactly the subjects in its text, and no blank is left" (seed: Int) {
  life = generate(seed)
  for tale in life.tales {
    for passage in tale.passages {
      expect capital_words(passage.text) == passage.names.map(named => life.tales[named].word)
      expect not [`{`, `}`, `|`].any(mark => passage.text.contains(mark))
    }
  }
}

test "a tale opens with its own subject, and names another of each kind" (seed: Int) {
  life = generate(seed)
  for at, tale in life.tales {
    expect life.find(tale.word) == at
    expect tale.passages[0].names[0] == at
    expect life.guests(at).map(guest => Int(life.tales[guest].kind)).sorted() == [0, 1, 2]
  }
}

test "every subject can be reached from every tale, without passing through a fact" (seed: Int) {
  life = generate(seed)
  for start in 0..life.tales.size {
    var reached: List<Int> = [start]
    var done = 0
    while done < reached.size {
      if done == 0 or life.tales[reached[done]].fact is none {
        for guest in life.guests(reached[done]) { reached.push_unique(guest) }
      }

      done += 1
    }

    expect reached.size == life.tales.size
  }
}

test "there are three facts, and each waits for ordinary tales that it names" (seed: Int) {
  life = generate(seed)
  expect life.tales.count(tale => tale.fact is not none) == 3 and life.tales[0].fact is none
  for at, tale in life.tales {
    expect tale.waits_for.is_empty() == (tale.fact is none)
    for other in tale.waits_for {
      expect life.guests(at).has(other) and life.tales[other].fact is none
    }

    if tale.fact is some(fact) { expect tale.passages[3].text.starts_with("{fact.answer}.") }
  }
}
