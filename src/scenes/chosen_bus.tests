// Choosing the first bus with --minutes.
import server/scenarios { CommandResult, read_file }
import /src/main { printed, run_game, seed_shown, two_facts, with_diary, with_game, word_by_word }

with scenarios

fn no_way_found(asked: Int, least: Int) -> CommandResult {
  problem = "--minutes: no way was found to win in {asked}, but {least} will do"
  CommandResult { exit_code: 2, stderr: "dam-keeper: {problem} (see --help)\n" }
}

test "--minutes sets the bus, and changes nothing else that's printed" {
  lines = word_by_word("padlock mm pruitt help quit")
  with_game(() => {
    var expected = run_game("--seed 7", lines)
    for turn in 1..=4 {
      expected.stdout = expected.stdout.replace("Bus in {62 - turn} ", "Bus in {120 - turn} ")
    }

    expect expected.stdout.count("Bus in 11") == 4
    expect run_game("--seed 7 --minutes 120", lines) == expected
  })
}

test "a chosen bus is caught as the usual one is" {
  lines = word_by_word("""
    mm mm mm helmet mm mm mm library mm mm mm siren mm mm mm parrot quarry mm mm mm barometer mm mm
    mm padlock mm mm mm helmet crank mm mm mm
    """)
  (minutes, margin) = each((40, "with 6 minutes to spare"), (34, "as it pulls away"))
  with_game(() => {
    usual = run_game("--seed 68", lines).stdout.cut_text("(You write down: nineteen").1
    run = run_game("--seed 68 --minutes {minutes}", lines)
    expect run.exit_code == 0 and run.stdout.contains("You catch the bus {margin}.")
    expect run.stdout.ends_with((usual else "?").replace("with 15 minutes to spare", margin))
  })
}

test "without a diary, missing a chosen bus is the end" {
  lines = word_by_word("""
    parrot parrot wait mm mm barometer wardrobe wait parrot mm parrot mm wait mm quarry library wait
    mabel library library mm mm mm creamery marrow station crank padlock fenwick mm mm mm wait mm
    """)
  with_game(() => {
    text = printed("--seed 68 --minutes 34", lines)
    expect text.count("\n> ") == 33 and text.contains("Bus in 1 min. He's on: GOOSE")
    expect text.contains("how I'd done the slug.\n\nFar below, the last bus changes gear")
    expect text.ends_with("________\n\nTHE END\n")
  })
}

test "a diary keeps the chosen bus, and the spring's is timed as ever" {
  again = each("", "--seed 68 --minutes 44")
  with_game(() => {
    first = with_diary("--seed 68 --minutes 44", two_facts[..4])
    expect first.contains("Bus in 43 min. He's on: PARROT") and first.contains("Bus in 39 min.")

    second = with_diary(again, two_facts[4..43])
    expect second.contains("Bus in 39 min. He's on: HELMET, 1 of 4 told")
    expect second.contains("as far as this:\n\n    The diving HELMET is Board issue")
    expect second.count("\n> ") == 39 and second.ends_with("TO BE CONTINUED\n")

    spring = with_diary(again, ["mm"])
    expect spring.contains("You hide in the spare room until spring.")
    expect spring.contains("as far as this:\n\n    Old EZRA was keeper before me")
    expect spring.contains("Bus in 26 min. He's on: EZRA, 1 of 4 told")
    expect with_diary(again).contains("Bus in 25 min. He's on: CHAPEL, 3 of 4 told")
  })
}

test "--minutes has to be a whole number from 1 to 999" {
  minutes = each("0", "-5", "1000", "99999999999999999999", "60.5", "goose", "")
  with_game(() => {
    run = run_game("--seed 7 --diary dam.diary --minutes={minutes}", ["mm"])
    expect run.exit_code == 2 and run.stdout == "" and run.stderr.contains("--minutes")
    expect read_file("dam.diary") is none

    expect with_diary("--seed 7 --minutes 999").contains("Bus in 998 min.")
    kept = read_file("dam.diary")
    expect run_game("--seed 7 --diary dam.diary --minutes={minutes}", ["mm"]) == run
    expect read_file("dam.diary") == kept
  })
}

test "a bus that's too soon is refused, with the soonest that's accepted" {
  set_time_limit(120s)

  minutes = each(1, 32)
  with_game(() => {
    expect run_game("--seed 68 --diary dam.diary --minutes {minutes}") == no_way_found(minutes, 33)
    expect read_file("dam.diary") is none
    expect with_diary("--seed 68 --minutes 33").contains("Bus in 32 min.")
    expect with_diary().contains("Bus in 32 min.")
  })
}

test "a bus's refusal doesn't say that more time is needed, since the search can miss a win" {
  set_time_limit(120s)

  lines = word_by_word("""
    hilda mm mm mm station mm mm bandstand mm helmet wait mm parrot mm mm mm mm pruitt chapel mm mm
    logbook banana mm logbook pruitt chapel library mm mm mm mm wait mm fenwick siren mm crank mm mm
    mm siren mm mm
    """)
  with_game(() => {
    won = run_game("--seed 27 --minutes 50", lines)
    expect won.stdout.contains("You catch the bus with 5 minutes to spare.")
    expect run_game("--seed 27 --minutes 45", ["mm"]) == no_way_found(45, 50)
  })
}

test "a bus's refusal gives the player's N and the least that's accepted, and claims no more" {
  set_time_limit(120s)

  keeper = each("", "--seed 3", "--seed=-1")
  with_game(() => {
    refused = run_game("{keeper} --minutes 1")
    numbers = refused.stderr.words().filter_map(word => word.trim_suffix(",").to_int())
    least = numbers.last() else panic("it names a time")
    expect refused == no_way_found(1, least)
    expect run_game("{keeper} --minutes {least - 1}") == no_way_found(least - 1, least)
    expect run_game("{keeper} --minutes {least}").stdout.contains("Bus in {least - 1} min.")
  })
}

test "without --seed, the keeper is one who can be won in the time" {
  set_time_limit(120s)

  minutes = each(30, 40, 50, 999)
  with_game(() => {
    run = run_game("--minutes {minutes}")
    seed = seed_shown(run.stdout)
    expect run.exit_code == 0 and run.stdout.contains("Bus in {minutes - 1} min.")
    expect run_game("--seed {seed} --minutes {minutes}") == run
  })
}

test "without --seed, the keeper still varies, and a bus is refused if none would do" {
  set_time_limit(120s)

  with_game(() => {
    expect Set.of(List.filled_by(3, _ => run_game("--minutes 50").stdout)).size > 1
    expect run_game("--minutes 29") == no_way_found(29, 30)
  })
}
