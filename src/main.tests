// These tests run the real main on a simulated machine. This file has the helpers that run it, and
// the tests of its command line and its input. The rest are in scenes/, by topic.
import server/scenarios { CommandResult, becomes_true, run_command, start_command }
import ./helpers { line_for }
import ./life
import ./talk { Move }

with scenarios

// These lines get two facts from keeper 68, and miss the bus.
pub const two_facts: List<Text> = word_by_word("""
  mm mm mm helmet mm mm olive helmet library mm siren mm mm siren wilfred crank wait library mm
  siren parrot quarry wait wait wilfred parrot quarry crank mm mm barometer mm mm mm tunnel
  chapel mm barometer padlock mm tunnel padlock ezra padlock helmet wait ezra crank
  """)

pub fn with_game(scene: fn()) { scenarios.run(main, autostart: false, scene) }

// Runs the game to its end, and types these lines.
pub fn run_game(options: Str, lines: [Text] = []) -> CommandResult {
  run_command(options, input: lines.map(line => "{line}\n").join(""))
}

// All that's printed by a run that has to succeed.
pub fn printed(options: Str, lines: [Text] = []) -> Text {
  run = run_game(options, lines)
  expect run.exit_code == 0 and run.stderr == ""
  run.stdout
}

pub fn with_diary(options: Str = "", lines: [Text] = []) -> Text {
  printed("--diary dam.diary {options}", lines)
}

// A line for each word.
pub fn word_by_word(text: Str) -> List<Text> { text.words().map(word => copy word) }

// A line for each move.
pub fn lines_for(seed: Int, moves: [Move]) -> List<Text> {
  keeper = life.generate(seed)
  moves.map(move => line_for(move, keeper))
}

// A phrase may be wrapped anywhere, so it's looked for in this.
pub fn on_one_line(text: Str) -> Text { text.words().list().join(" ") }

// What's printed for each of these lines, from its echo on, with each turn on one line.
pub fn answers(seed: Int, lines: [Text]) -> List<Text> {
  on_one_line(printed("--seed={seed}", lines)).split_text(" > ").list()[1..].map(turn => copy turn)
}

// The keeper's number, from the title.
pub fn seed_shown(text: Str) -> Text {
  text.lines()[0].trim_prefix("THE DAM KEEPER TALKS (keeper ").trim_suffix(")")
}

test "a seed repeats a visit, and one that wasn't chosen is shown" {
  with_game(() => {
    first = run_game("", ["mm", "wait"])
    seed = seed_shown(first.stdout)
    expect first.exit_code == 0 and first.stderr == ""
    expect run_game("--seed {seed}", ["mm", "wait"]) == first
  })
}

test "he answers each line as it comes, and quit ends the visit" {
  with_game(() => {
    game = start_command("--seed 1", has_terminal: true)
    expect becomes_true(1s, () => game.terminal_output().count("| Words") == 1)
    game.type_text("mm\n")
    expect becomes_true(1s, () => game.terminal_output().count("| Words") == 2)
    expect not game.terminal_output().contains("> mm")
    game.type_text("quit\n")
    expect game.wait_for_exit(1s) == 0
  })
}

test "any bytes at all get whole lines that are safe to print" (typed: List<u8>) {
  with_game(() => {
    run = run_command("--seed 1", input: typed)
    expect run.exit_code == 0 and run.stdout.ends_with("\n")
    expect run.stdout.bytes.all(byte => byte >= ' ' or byte == '\n')
  })
}

test "the last line counts even if no newline ends it" {
  with_game(() => {
    expect run_command("--seed 1", input: "mm\nwait") == run_game("--seed 1", ["mm", "wait"])
  })
}

test "a seed has to be a number" {
  with_game(() => {
    run = run_game("--seed goose")
    expect run.exit_code == 2 and run.stdout == ""
  })
}

test "--help tells of each option" {
  with_game(() => {
    expect printed("--help") == """
      usage: dam-keeper [options]
      Steer a lonely dam keeper's monologue with an occasional word.
        --seed N      visit keeper N, who always has the same life
        --minutes N   the first bus leaves N minutes after you arrive, if that's time to win (1 to 999)
        --diary FILE  keep the visit in FILE, or take up the one that's there
        -h, --help

      """
  })
}
