// Saving a diary, through kills, failing disks and other runs.
import tasks
import server/scenarios { becomes_true, main_host, read_file, set_disk_fault, start_command }
import /src/diary
import /src/life
import /src/main { on_one_line, printed, run_game, two_facts, with_diary, with_game }

with scenarios

// How many turns and winters the diary has.
fn steps_kept() -> Int {
  kept = diary.decode(read_file("dam.diary") else return 0) catch _ {
    panic("the diary is damaged")
  }

  kept.visit.talk.turns + kept.visit.winters
}

test "a diary doesn't keep a word that the player guessed" {
  with_game(() => {
    _ = printed("--seed 68 --diary guess.diary", ["7314"])
    _ = with_diary("--seed 68", ["banana"])
    expect steps_kept() == 2 and read_file("guess.diary") == read_file("dam.diary")
  })
}

test "a kill, a power cut or a failing disk loses nothing that was printed" {
  is_spring = each(false, true)
  with_game(() => {
    if is_spring { _ = with_diary("--seed 68", two_facts) }
    before = steps_kept()
    run = simulate(() => run_game("--seed 68 --diary dam.diary", ["mm", "wait"]))
    unprinted = steps_kept() - before - run.stdout.count("| Bus in")

    // A step may be saved and not printed only if the run is killed, its output is lost, or the
    // disk also fails to undo a failed write, which the player is told.
    may_be_ahead = run.exit_code > 1
      or run.stderr.contains("standard output")
      or run.stderr.contains("may hold a turn that wasn't printed")
    expect unprinted == 0 or (unprinted == 1 and may_be_ahead)
    if run.exit_code == 1 {
      expect ["dam.diary", "standard input", "standard output"].any(at => run.stderr.contains(at))
    }
  })
}

test "whatever stops a run, the next shows each passage that was saved and not printed" {
  opening = life.generate(7).tales[0].passages
  with_game(() => {
    first = simulate(() => run_game("--seed 7 --diary dam.diary", ["mm", "mm", "mm"]))
    saved = steps_kept()
    heard = on_one_line(first.stdout + with_diary("--seed 7"))

    // If nothing was saved, the second run begins the visit.
    for at, passage in opening { expect heard.contains(passage.text) == (at < max(saved, 1)) }
  })
}

test "a write that fails stops the game at the last printed turn" {
  with_game(() => {
    game = start_command("--seed 7 --diary dam.diary")
    game.type_text("mm\n")
    expect becomes_true(1s, () => game.stdout().contains("Bus in 60 min"))
    before = game.stdout()
    set_disk_fault(:full)
    game.type_text("mm\n")
    expect game.wait_for_exit(1s) == 1 and game.stdout() == before
    expect game.stderr().contains("dam.diary")
    set_disk_fault(:ok)
    expect with_diary().contains("Bus in 60 min")
  })
}

test "a write that fails at any step is undone, whether or not the diary is new" {
  is_new = each(false, true)
  step = each(0..12)
  with_game(() => {
    if not is_new { _ = with_diary("--seed 68", two_facts) }
    before = read_file("dam.diary")
    steps_before = steps_kept()
    main_host().edit_disk(disk => disk.failing_changes = [step])
    run = run_game("--seed 68 --diary dam.diary")

    // A save can do without some steps, such as copying the file's attributes.
    if step > 0 and run.exit_code == 0 {
      expect steps_kept() == steps_before + 1
    } else {
      expect run.exit_code == 1 and run.stdout == "" and run.stderr.contains("dam.diary")
      expect read_file("dam.diary") == before
    }
  })
}

test "a run that was left open doesn't overwrite the turns of a later one" {
  with_game(() => {
    forgotten = start_command("--seed 7 --diary dam.diary")
    expect becomes_true(1s, () => forgotten.stdout().contains("Bus in 61 min"))
    _ = with_diary("", ["pruitt", "mm"])
    forgotten.type_text("mm\n")
    expect forgotten.wait_for_exit(1s) == 1 and not forgotten.stdout().contains("> mm")
    expect forgotten.stderr().contains(`"dam.diary": has been changed by another run`)
    expect with_diary().contains("Bus in 59 min. He's on: PRUITT")
  })
}

test "runs at the same time keep every turn that they print, and share one winter" {
  is_spring = each(false, true)
  with_game(() => {
    if is_spring { _ = with_diary("--seed 68", two_facts) }
    before = steps_kept()
    runs = simulate(only: [], () => {
      tasks.map_index(3, _ => run_game("--seed 68 --diary dam.diary", ["mm", "mm"]))
    })

    text = runs.map(run => run.stdout).join("")
    expect text.count("You hide in") + text.count("The Water Board has sent") == 1
    expect steps_kept() == before + 1 + text.count("> mm")
    expect runs.all(run => run.exit_code == 0 or run.stderr.contains("changed by another run"))
  })
}

test "of two runs that begin a diary at once with different buses, one is refused" {
  with_game(() => {
    runs = simulate(only: [], () => {
      tasks.map_index(2, at => run_game("--seed 7 --diary dam.diary --minutes {100 + at}"))
    })

    kept = runs.find_where(run => run.exit_code == 0) else panic("one of them gets the diary")
    expect runs[1 - kept].exit_code == 1 and runs[1 - kept].stdout == ""
    expect with_diary().contains("Bus in {99 + kept} min.")
  })
}
