// These tests run the real main on a simulated machine.
import server/scenarios { becomes_true, run_command, start_command }

fn with_game(scene: fn()) { scenarios.run(main, autostart: false, scene) }

test "a seed repeats a visit, and one that wasn't chosen is shown" with scenarios {
  with_game(() => {
    first = run_command("", input: "mm\nwait\n")
    seed = first.stdout.lines()[0].trim_prefix("THE DAM KEEPER TALKS (keeper ").trim_suffix(")")
    expect first.exit_code == 0 and first.stderr == ""
    expect run_command("--seed {seed}", input: "mm\nwait\n") == first
  })
}

test "he answers each line as it comes, and quit ends the visit" with scenarios {
  with_game(() => {
    game = start_command("--seed 1", has_terminal: true)
    expect becomes_true(1s, () => game.terminal_output().count("| Words") == 1)
    game.type_text("mm\n")
    expect becomes_true(1s, () => game.terminal_output().count("| Words") == 2)
    expect not game.terminal_output().contains("> mm")
    game.type_text("quit\n")
    expect game.wait_for_exit(1s) == 0
  })
}

test "any bytes at all get whole lines that are safe to print" (input: List<u8>) with scenarios {
  with_game(() => {
    run = run_command("--seed 1", input: input)
    expect run.exit_code == 0 and run.stdout.ends_with("\n")
    expect run.stdout.bytes.all(byte => byte >= ' ' or byte == '\n')
  })
}

test "a seed has to be a number" with scenarios {
  with_game(() => {
    run = run_command("--seed goose")
    expect run.exit_code == 2 and run.stdout == ""
  })
}
