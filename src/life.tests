import ./helpers { quarry_life }

// The words of two or more capitals, which are the ones that a player will take for subjects.
fn capital_words(text: Str) -> List<Text> {
  separators = ascii_set_where(c => c is not 'A'..='Z')
  var words = List<Text>()
  for word in text.split_in(separators) {
    if word.size > 1 { words.push(word) }
  }

  words
}

test "a seed always gives the same life, and another seed gives another" {
  expect generate(1) == generate(1)
  expect generate(1) != generate(2)
}

test "a passage's names are exactly the subjects in its text, and no blank is left" (seed: Int) {
  life = generate(seed)
  for tale in life.tales {
    for passage in tale.passages {
      expect capital_words(passage.text) == passage.names.map(named => life.tales[named].word)
      expect not [`{`, `}`, `|`].any(mark => passage.text.contains(mark))
    }
  }
}

test "a tale opens with its own subject, and names another of each kind" (seed: Int) {
  life = generate(seed)
  for at, tale in life.tales {
    expect life.find(tale.word) == at
    expect tale.passages[0].names[0] == at
    expect life.guests(at).map(guest => Int(life.tales[guest].kind)).sorted() == [0, 1, 2]
  }
}

test "every subject can be reached from every tale, without passing through a fact" (seed: Int) {
  life = generate(seed)
  for start in 0..life.tales.size {
    var reached: List<Int> = [start]
    var done = 0
    while done < reached.size {
      if done == 0 or life.tales[reached[done]].fact is none {
        for guest in life.guests(reached[done]) { reached.push_unique(guest) }
      }

      done += 1
    }

    expect reached.size == life.tales.size
  }
}

test "there are three facts, and each waits for ordinary tales that it names" (seed: Int) {
  life = generate(seed)
  expect life.tales.count(tale => tale.fact is not none) == 3 and life.tales[0].fact is none
  for at, tale in life.tales {
    expect tale.waits_for.is_empty() == (tale.fact is none)
    for other in tale.waits_for {
      expect life.guests(at).has(other) and life.tales[other].fact is none
    }

    if tale.fact is some(fact) { expect tale.passages[3].text.starts_with("{fact.answer}.") }
  }
}

// If this changes, every diary that has been saved is refused.
test "the same life always has the same fingerprint" {
  expect quarry_life().fingerprint()
    == "5f819b66c3691b2fd9c37f09593b7d21617307310b931ac7d6002a62293a8f0f"
}

test "a change to any part of a life changes its fingerprint" (seed: Int, which: u8) {
  var changed = generate(seed)
  at = Int(which) % changed.tales.size
  last = changed.tales.size - 1
  fact = copy (changed.tales[last].fact else panic("the facts come last"))
  match each(0..10) {
    0 => changed.keeper += "s"
    1 => changed.tales[at].word += "S"
    2 => changed.tales[at].gist += " again"
    3 => changed.tales[at].passages[Int(which) % 4].text += " and"
    4 => changed.tales[at].kind = if changed.tales[at].kind is :place { :thing } else { :place }
    5 => changed.tales[at].waits_for.push(0)
    6 => changed.tales[last].fact = Fact { ..fact, question: "Why?" }
    7 => changed.tales[last].fact = Fact { ..fact, answer: "never" }
    8 => changed.tales.swap(at, (at + 1) % changed.tales.size)
    else => {
      // The words are the same, but he draws breath somewhere else.
      edit passages = changed.tales[at].passages
      (word, rest) = passages[1].text.cut(' ')
      (moved, kept) = (copy word, copy (rest else panic("a passage has several words")))
      passages[0].text += " {moved}"
      passages[1].text = kept
    }
  }

  expect changed.fingerprint() != generate(seed).fingerprint()
}
