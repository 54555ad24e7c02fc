// Whole visits, checked as a listener would check them, from nothing but what's printed.
import server/scenarios
import /src/guide
import /src/helpers { Play, drawn_moves, guided_moves }
import /src/life { Life }
import /src/main { lines_for, on_one_line, printed, with_game }
import /src/talk { Move, Talk }

with scenarios

// Checks the rules as a listener would, from nothing but the words of each turn. Returns how many
// passages of each tale were heard.
fn check_by_ear(keeper: Life, turns: [Str]) -> List<Int> {
  var told = List.filled(keeper.tales.size, 0), current = 0
  for number, words in turns {
    said_so_far = keeper.tales[current].passages[..told[current]].map(part => part.text).join(" ")
    var subjects = List<Int>()
    for at, tale in keeper.tales {
      subject = tale.subject().lower_ascii()
      is_shared = said_so_far.contains(tale.word)
      if words.lower_ascii().contains("i've told you about {subject}:") {
        expect is_shared and told[at] == tale.passages.size
        subjects.push(at)
      }

      for part, passage in tale.passages {
        if not words.contains(passage.text) { continue }
        expect part == told[at]
        expect tale.waits_for.all(other => told[other] == keeper.tales[other].passages.size)
        if at != current and part == 0 { expect is_shared }
        if at != current and part > 0 {
          cue = tale.passages[part - 1].text.words().list().last_items(3).join(" ")
          expect words.lower_ascii().contains("back to {subject}")
          expect words.contains("{cue}\" —{passage.text}")
        }

        told[at] += 1
        subjects.push(at)
      }

      if tale.fact is some(fact) {
        expect words.contains("(You write down: {fact.answer}.)")
          == words.contains(tale.passages[tale.passages.size - 1].text)
      }
    }

    // He speaks of exactly one tale in each turn.
    expect subjects.size == 1 and (number > 0 or subjects[0] == 0)
    current = subjects[0]
  }

  told
}

// The letter has the rest of each tale that was left half told, from the very word, and no more.
fn check_letter(keeper: Life, told: [Int], letter: Str) {
  var unread = copy letter
  for at, tale in keeper.tales {
    if told[at] == 0 or told[at] == tale.passages.size { continue }
    heard = tale.passages[..told[at]].map(part => part.text).join(" ")
    whole = tale.passages.map(part => part.text).join(" ")
    cue = heard.words().list().last_items(7).join(" ")
    (before, after) = unread.cut_text(
      "Back to {tale.subject()}. I'd got as far as \"...{cue}\" —{whole[heard.size + 1..]} "
    )
    expect after is not none
    unread = "{before}{after else ""}"
  }

  expect unread == "There's no greeting. THE END"
}

// Checks all that's printed for a visit, and returns how many tales the letter had to finish.
fn check_visit(seed: Int, moves: [Move]) -> Int {
  keeper = life.generate(seed)
  text = on_one_line(printed("--seed={seed}", lines_for(seed, moves)))
  expect text.ends_with("THE END")
  (spoken, letter) = text.cut_text("On Thursday a letter comes. ")
  told = check_by_ear(keeper, spoken.split_text(" > ").list())

  ending = spoken.split_text(" > ").last() else panic("a visit has a turn")
  var is_won = true, half_told = 0
  for at, tale in keeper.tales {
    is_whole = told[at] == tale.passages.size
    if told[at] > 0 and not is_whole { half_told += 1 }
    fact = tale.fact else continue
    expect ending.contains("{fact.question} {if is_whole { fact.answer } else { "________" }}")
    if not is_whole { is_won = false }
  }

  expect ending.contains("You catch the bus") == is_won
  expect ending.contains("the last bus changes gear") == not is_won
  expect ending.contains("You left nothing backed up") == (is_won and half_told == 0)
  expect (letter is not none) == (is_won and half_told > 0)
  check_letter(keeper, told, letter else return 0)
  half_told
}

test "what's printed keeps the rules of the spec" (seed: u16, plays: List<Play>) {
  with_game(() => { _ = check_visit(seed, drawn_moves(seed, plays)) })
}

test "a visit of more than a hundred turns keeps the rules of the spec" {
  seed = each(11051, 34452)
  moves = drawn_moves(seed, [])
  expect moves.size > 100
  with_game(() => { _ = check_visit(seed, moves) })
}

test "a visit that's won keeps the rules of the spec, letter and all" (
  seed: u16,
  start: u8,
  detour: List<Play>,
) {
  with_game(() => {
    _ = check_visit(seed, guided_moves(seed, start % 32, detour))
  })
}

test "the won visits that are checked by ear have empty, short and long letters" {
  detour = List.filled_by(4, at => Play.open_word(u8(at)))
  var sizes = Set<Int>()
  with_game(() => {
    for seed in 0..30 {
      // A late detour leaves more cut off at the end than an early one.
      late = guide.winning_moves(Talk.new(life.generate(seed))).size - 2 - seed % 10
      for start in [seed, late] {
        sizes.add(check_visit(seed, guided_moves(seed, start, detour)))
      }
    }
  })

  expect [0, 1, 2, 3].all(size => sizes.has(size))
}

test "typing the guide's moves fills in the form" (seed: u16) {
  keeper = life.generate(seed)
  moves = guide.winning_moves(Talk.new(keeper))[1..] + [Move.murmur]
  with_game(() => {
    text = on_one_line(printed("--seed={seed}", lines_for(seed, moves)))
    expect text.contains("You catch the bus with 15 minutes to spare.")
      and text.ends_with("THE END")
    for fact in keeper.tales.filter_map(tale => tale.fact) {
      expect text.contains("{fact.question} {fact.answer}")
    }
  })
}
