// What he makes of a whole sentence, and the lines that aren't said to him.
import server/scenarios
import /src/helpers { Play, drawn_moves }
import /src/main { answers, lines_for, run_game, with_diary, with_game }

with scenarios

test "he hears wait or stop inside a sentence" {
  with_game(() => {
    said = answers(7, ["pruitt", "Oh, wait!", "don't STOP"])
    expect said[1].starts_with("wait What? Yes, quite right, I've wandered. Back to the CREAMERY.")
    expect said[2].starts_with(
      "wait All right, all right, there's no need to shout. Back to PRUITT."
    )
    expect said == answers(7, ["pruitt", "wait", "wait"])
  })
}

test "a sentence with wait or stop in it stops a flood" {
  with_game(() => {
    brink: List<Text> = ["pruitt", "banana", "banana", "banana", "banana", "banana"]
    said = answers(7, brink + ["do wait", "please stop"])
    expect said[6].starts_with("wait (His cap lifts slightly") and said[6].contains("in full flood")
    expect said[7].starts_with("wait What? Yes, quite right, I've wandered. Back to SILAS.")
    expect said == answers(7, brink + ["wait", "wait"])
  })
}

test "at any point in a visit, a sentence that interrupts does just what wait does" (
  seed: u16,
  plays: List<Play>,
) {
  sentences: List<Text> = ["Oh, wait!", "please stop", "mm, don't STOP now", "Sorry, what?"]
  plain = lines_for(seed, drawn_moves(seed, plays))
  wordy = List.filled_by(plain.size, at => {
    if plain[at] == "wait" { sentences[at % sentences.size] } else { plain[at] }
  })

  with_game(() => {
    expect run_game("--seed={seed}", wordy) == run_game("--seed={seed}", plain)
  })
}

test "telling him to quit rambling interrupts him, and doesn't end the visit" {
  with_game(() => {
    expect answers(1, ["mm", "Quit rambling!", "mm"]) == answers(1, ["mm", "Stop rambling!", "mm"])
  })
}

test "a longer word doesn't interrupt him, nor does a late no or sorry" {
  with_game(() => {
    expect answers(7, ["Oh no!", "I'm so sorry", "you're unstoppable", "still waiting"])
      == answers(7, ["mm", "mm", "you", "still"])
  })
}

test "a subject, help and notes all come before a wait or a stop" {
  with_game(() => {
    expect answers(7, ["oh wait, Pruitt?", "help me stop him", "notes, wait"])
      == answers(7, ["pruitt", "help", "notes"])
  })
}

test "odd lines are echoed as he understood them, with a diary too" {
  lines: List<Text> = [
    "Pruitt's drawings?", "!", "", "?", "Quit rambling!", "ÉCLAIR, anyone?", "form", "non-stop",
    "Quit.", "mm",
  ]
  with_game(() => {
    text = with_diary("--seed 7", lines)
    echoes = text.lines().filter_map(line => line.strip_prefix("> "))
    expect echoes.join(" ") == "pruitt wait mm wait éclair wait"
    expect text.contains("> éclair\n\nÉclair? Not up here.") and text.count("Each turn takes") == 2
    expect text.ends_with("STATION, PRUITT\n\nYou step out for some air. He holds his breath.\n\n")
  })
}

test "notes and help take no time" {
  with_game(() => {
    plain = run_game("--seed 1", ["mm"]).stdout.cut_text("> mm").1
    expect plain is not none
    expect run_game("--seed 1", ["notes", "help", "mm"]).stdout.cut_text("> mm").1 == plain
  })
}

test "the help gives both things that wait does, on arrival and when asked" {
  entry = "\n  wait         An interruption. He goes back to the last story cut off.\n"
    + "               If there's none, he changes the subject if he can.\n"
  with_game(() => {
    expect run_game("--seed 7").stdout.count(entry) == 1
    expect run_game("--seed 7", ["help"]).stdout.count(entry) == 2
  })
}

test "the help ends by telling of the diary, with or without one" {
  ending =
    "notes, help, quit.\nStart with --diary FILE to keep a visit, even past a missed bus.\n\n"
  with_game(() => {
    expect run_game(each("", "--diary dam.diary"), ["help"]).stdout.count(ending) == 2
  })
}
