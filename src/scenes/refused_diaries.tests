// The diaries that the game won't take up, and leaves alone.
import server/scenarios { CommandResult, read_file, write_file }
import /src/guide
import /src/helpers { Play, drawn_moves, guided_moves }
import /src/life
import /src/main { lines_for, run_game, two_facts, with_diary, with_game, word_by_word }
import /src/talk { Talk }

with scenarios

fn refusal(file: Str, trouble: Str) -> CommandResult {
  CommandResult { exit_code: 1, stderr: "dam-keeper: \"{file}\": {trouble}\n" }
}

fn tales_changed() -> CommandResult {
  refusal("dam.diary", "the tales have changed since it was saved")
}

// A test can't change the tales, but another keeper's number gives the diary another life too.
fn change_keeper(from: Int, to: Int) {
  kept = read_file("dam.diary") else panic("there's a diary")
  write_file("dam.diary", kept.replace("\"keeper\":{from},", "\"keeper\":{to},"))
}

test "a file that isn't a whole diary is refused" {
  contents = each("", "eggs\ncandles\n", `{"keeper":7,"entries":["murmur"]`)
  with_game(() => {
    write_file("shopping.txt", contents)
    expect run_game("--diary shopping.txt", ["mm"])
      == refusal("shopping.txt", "can't be read as a whole diary")
    expect read_file("shopping.txt") == contents
  })
}

test "a diary that can't be made is refused" {
  with_game(() => {
    expect run_game("--diary attic/dam.diary")
      == refusal("attic/dam.diary", "no such file or folder")
  })
}

test "another keeper's diary is refused, whether it's under way or at a missed bus" {
  with_game(() => {
    _ = with_diary("--seed 68", each(two_facts[..1], two_facts[..]))
    kept = read_file("dam.diary")
    expect run_game("--diary dam.diary --seed 8", ["mm"])
      == refusal("dam.diary", "is a diary of keeper 68, not of keeper 8")
    expect read_file("dam.diary") == kept
  })
}

test "another first bus than the diary's is refused, in any season" {
  // Keeper 68's usual bus is at 49 minutes too, so the same moves do for both.
  (begun, how) = each(("--minutes 49", "with --minutes 49"), ("", "without --minutes"))
  with_game(() => {
    // These leave the visit under way, at a missed bus, in the spring, and won.
    for lines in [List<Text>(), two_facts, ["mm"], word_by_word("wait cyril crank mm mm mm wait")] {
      _ = with_diary("--seed 68 {begun}", lines)
      kept = read_file("dam.diary")
      for minutes in [1, if begun.is_empty() { 49 } else { 48 }, 90] {
        expect run_game("--diary dam.diary --minutes {minutes}", ["mm"])
          == refusal("dam.diary", "was begun {how}, not with {minutes}")
        expect read_file("dam.diary") == kept
      }
    }

    expect with_diary(begun).ends_with("nineteen turns\n\nTHE END\n")
  })
}

test "a diary of twenty murmurs isn't taken up in another life" {
  with_game(() => {
    _ = with_diary("--seed 0", word_by_word("mm ".repeat(20)))
    change_keeper(0, 1)
    expect run_game("--diary dam.diary") == tales_changed()
  })
}

test "a diary's life is checked before its moves, and before --seed" {
  (keeper, trouble) =
    each((68, "can't be read as a whole diary"), (69, "the tales have changed since it was saved"))
  start = "\"keeper\":{keeper},\"fingerprint\":\"{life.generate(68).fingerprint()}\""
  with_game(() => {
    write_file("dam.diary", "\{{start},\"entries\":[\"murmur\",\"winter\"]}")
    expect run_game("--diary dam.diary {each("", "--seed 68")}", ["mm"])
      == refusal("dam.diary", trouble)
  })
}

test "however far a visit has got, its diary opens only on the life that it was saved with" (
  seed: u16,
  other: u16,
  plays: List<Play>,
  is_guided: Bool,
  turns: u8,
  has_chosen_bus: Bool,
) {
  set_time_limit(120s)

  if other == seed { return }
  moves = if is_guided { guided_moves(seed, 0, []) } else { drawn_moves(seed, plays) }
  start = Talk.new(life.generate(seed))

  // This bus is too soon for many other keepers, and their moves seldom fit either.
  bus = if has_chosen_bus { "--minutes {guide.winning_moves(start).size}" } else { "" }
  with_game(() => {
    _ = with_diary("--seed {seed} {bus}", lines_for(seed, moves.first_items(turns)))

    // If the bus was missed, the second round is in the spring.
    for _ in 0..2 {
      change_keeper(seed, other)
      kept = read_file("dam.diary")
      expect run_game("--diary dam.diary", ["mm"]) == tales_changed()
      expect read_file("dam.diary") == kept

      change_keeper(other, seed)
      expect with_diary().starts_with("THE DAM KEEPER TALKS (keeper {seed})")
    }
  })
}

test "a diary that doesn't say which life it's of is covered from its next save" {
  unchecked = `{"keeper":7,"entries":["murmur"]}`
  with_game(() => {
    write_file("dam.diary", unchecked)
    expect with_diary("", ["notes"]).contains("He's on: CREAMERY, 1 of 4 told")
    expect read_file("dam.diary") == unchecked

    _ = with_diary("", ["mm"])
    change_keeper(7, 8)
    expect run_game("--diary dam.diary") == tales_changed()
  })
}
