// Stepping out of a visit and taking it up from its diary, in the same season or the next.
import server/scenarios { read_file, start_command, write_file }
import /src/guide
import /src/helpers { Play, drawn_move, line_for }
import /src/life
import /src/main { run_game, two_facts, with_diary, with_game, word_by_word }
import /src/screen { printed_for }
import /src/visit { Visit }

with scenarios

const walking_out: Text =
  "\nYou back away down the path. At the second bend you can still hear him.\n\n"

const stepping_out: Text = "\nYou step out for some air. He holds his breath.\n\n"

test "a player who steps out comes back to the same place" {
  reminder = """
    THE DAM KEEPER TALKS (keeper 7)

    You come back in. He hasn't moved.

      1. How deep is the water, by the DIPSTICK?  ________
      2. How many turns of the CRANK shut the sluice?  ________
      3. What number opens the PADLOCK on the valve house?  ________
      The way to CUTHBERT is through SILAS.

    He'd got as far as this:

        PRUITT was the last inspector the Board sent before you. Lovely man.
        Came for ten minutes, with a form very like that one, and I was just
        walking him back as far as the CHAPEL when he happened to ask—

      | Bus in 58 min. He's on: PRUITT, 1 of 4 told
      | Need: DIPSTICK, CRANK, PADLOCK (after CUTHBERT)
      | Cut off: [##..........] CREAMERY
      | Words: CREAMERY, CHAPEL

    """
  with_game(() => {
    plain = run_game("--seed 7", ["padlock", "cuthbert", "pruitt", "mm", "wait", "help"]).stdout
    (before, after) = plain.trim_suffix(walking_out).cut_text("> mm")
    expect with_diary("--seed 7", ["padlock", "cuthbert", "pruitt", "quit"])
      == before + stepping_out
    expect with_diary("--seed 7") == reminder + stepping_out
    expect with_diary("", ["mm", "wait", "help"]) == "{reminder}> mm{after else ""}{stepping_out}"
  })
}

test "an opening that was saved and never printed is shown whole" {
  with_game(() => {
    write_file("dam.diary", `{"keeper":7,"entries":["murmur"]}`)
    expect with_diary("", ["mm", "mm", "mm"]).contains("""
      ________

      He'd got as far as this:

          My grandfather was foreman at the CREAMERY when they made the Great
          Cheese, for the Coronation. Four hundred tons. PRUITT still has the
          drawings. It was worked out to the ounce, and the one thing they hadn't
          allowed for was—

        | Bus in 61 min. He's on: CREAMERY, 1 of 4 told
      """)

    // So is the end of the story.
    expect with_diary("", ["mm"]).contains("""
        Drained: CREAMERY.

      He'd got as far as this:

          —'That's not a bad place for one.' They faced it with concrete,
          naturally. But put your nose to this wall on a warm day. Go on. It's
          just coming to its best.

        | Bus in 58 min. He's on: CREAMERY, 4 of 4 told
      """)
  })
}

test "after a recap, coming back shows the last passage of that story" {
  with_game(() => {
    expect with_diary("--seed 7", word_by_word("pruitt mm mm mm creamery pruitt"))
      .contains("I've told you about")
    expect with_diary().contains("""
      He'd got as far as this:

          —a monastery. One of the silent ones. He says he thinks of me every day,
          and that it's been a great help to him in his vocation.

        | Bus in 55 min. He's on: PRUITT, 4 of 4 told
      """)
  })
}

test "a diary remembers a keeper that the player didn't choose" {
  with_game(() => { expect with_diary().lines()[0] == with_diary().lines()[0] })
}

test "a diary from before --minutes goes on with the usual bus" {
  entries = `"murmur",{"subject":20},{"subject":8},{"subject":4},"stray"`
  with_game(() => {
    write_file("dam.diary", "\{\"keeper\":7,\"entries\":[{entries}]}")
    text = with_diary("", ["wait"])
    expect text.contains("as far as this:\n\n    —how I was keeping. Well, I told him.")
    expect text.contains("Bus in 57 min. He's on: PRUITT, 2 of 4 told")
    expect text.contains("Bus in 56 min. He's on: CREAMERY, 4 of 4 told")
    start = "\"keeper\":7,\"fingerprint\":\"{life.generate(7).fingerprint()}\""
    expect read_file("dam.diary") == "\{{start},\"entries\":[{entries},\"interruption\"]}"
  })
}

test "a player who misses the bus wins in the spring" {
  spring = """
    THE DAM KEEPER TALKS (keeper 68)

    You hide in the spare room until spring. He has kept the place.

      1. What signal on the SIREN means 'run'?  fourteen blasts
      2. What number opens the PADLOCK on the valve house?  7314
      3. How many turns of the CRANK shut the sluice?  ________
      The way to the CRANK is through CYRIL.
      Drained: PARROT, HELMET, LIBRARY, BAROMETER, TUNNEL, OLIVE, QUARRY,
      WILFRED, SIREN, PADLOCK.

    He'd got as far as this:

        CYRIL is the postman, and he's not been up since the clocks changed. He
        used to come to the door. Then he took to leaving things at the gate,
        and then at the TUNNEL, and lately he's been sending them up by—

      | Bus in 23 min. He's on: CYRIL, 1 of 4 told
      | Need: CRANK
      | Cut off: [############] CHAPEL
      | Cut off: [############] EZRA
      | Words: too late. Something's about to give.

    """
  won = """
    THE DAM KEEPER TALKS (keeper 68)

      1. What signal on the SIREN means 'run'?  fourteen blasts
      2. What number opens the PADLOCK on the valve house?  7314
      3. How many turns of the CRANK shut the sluice?  nineteen turns

    THE END

    """
  with_game(() => {
    plain = run_game("--seed 68", two_facts).stdout
    expect with_diary("--seed 68", two_facts) == plain.replace("THE END", "TO BE CONTINUED")

    second = with_diary("--seed 68", ["mm"])
    expect second.starts_with("{spring}> mm\n\n(A button flies off his cardigan.)\n")
    expect second.contains("something's given. Back to EZRA!") and second.ends_with(stepping_out)

    third = with_diary("", word_by_word("wait cyril crank mm mm mm wait"))
    expect third.contains("You come back in.") and third.contains("Bus in 22 min. He's on: EZRA")
    expect third.contains("as far as this:\n\n    —his knee. A twinge, rising.")
    expect third.contains(
      "You catch the bus with 15 minutes to spare.\n\nIt has only taken you 1 winter.\n\nOn Thursday"
    )

    kept = read_file("dam.diary")
    expect with_diary("", ["mm"]) == won and read_file("dam.diary") == kept

    // It doesn't wait for a move.
    expect start_command("--diary dam.diary").wait_for_exit(1s) == 0
  })
}

test "a diary that an earlier build saved goes on into a second spring, and is saved as it was" {
  wrapped = """
    \{"keeper":68,"fingerprint":"a55b42643b06eeac4ff4824a7e4e04c88ce237d7ead23670fbf506df20b488cb",
    "first_bus":34,"entries":["murmur",\{"subject":16},"murmur",\{"subject":0},"stray",
    "stray","interruption","stray",\{"subject":9},"murmur",\{"subject":10},\{"subject":9},
    "stray",\{"subject":10},\{"subject":0},"stray","murmur","stray","interruption",
    \{"subject":0},\{"subject":10},\{"subject":1},\{"subject":13},"murmur",\{"subject":3},
    "murmur","stray",\{"subject":2},"murmur","interruption","interruption","murmur",
    \{"subject":14},"murmur","winter",\{"subject":2},\{"subject":18},\{"subject":7},
    \{"subject":18},\{"subject":17},\{"subject":18},"murmur","interruption",\{"subject":2},
    "stray",\{"subject":8},"stray","stray","interruption","murmur",\{"subject":16},
    \{"subject":9},\{"subject":19},"interruption","murmur",\{"subject":20},\{"subject":17},
    \{"subject":20},"interruption",\{"subject":12},\{"subject":6},\{"subject":11},
    \{"subject":12},\{"subject":9},\{"subject":9},\{"subject":19},"stray","interruption"]}
    """
  saved = wrapped.replace("\n", "")
  with_game(() => {
    write_file("dam.diary", saved)
    text = with_diary("--minutes 34", ["wait", "mm", "wait", "mm"])
    expect text.contains("until spring") and text.contains("Bus in 19 min. He's on: CREAMERY")
    expect text.contains("with 15 minutes to spare.\n\nIt has only taken you 2 winters.\n")
    expect text.ends_with("after, to check.\n\nTHE END\n")

    added = `,"winter","interruption","murmur","interruption","murmur"]}`
    expect read_file("dam.diary") == saved.replace("]}", added)
  })
}

test "a winter passes once, even if the player makes no move" {
  with_game(() => {
    _ = with_diary("--seed 68", two_facts)
    spring = with_diary()
    expect with_diary() == spring.replace(
      "You hide in the spare room until spring. He has kept the place.",
      "You come back in. He hasn't moved.",
    )
    expect spring.contains("You hide in the spare room")
  })
}

test "stepping out after every move changes no turn, in any season" (seed: u16, plays: List<Play>) {
  set_time_limit(120s)

  // The model stays throughout, and reads no diary.
  var stayed = Visit.new(life.generate(seed))
  _ = stayed.play(:murmur)
  with_game(() => {
    _ = with_diary("--seed={seed}")
    while not stayed.is_won() {
      if stayed.is_over() { stayed.pass_winter() }
      move = if stayed.winters < 2 {
        drawn_move(plays, stayed.talk)
      } else {
        guide.next_move(stayed.talk) else panic("it isn't won yet")
      }

      line = line_for(move, stayed.talk.life)
      said = stayed.play(move)
      turn = printed_for(stayed, said, has_diary: true)
      ending = if stayed.is_over() { "" } else { stepping_out }
      expect with_diary("", [line]).ends_with("> {line}\n\n{turn}{ending}")
    }

    expect stayed.winters <= 2
  })
}
