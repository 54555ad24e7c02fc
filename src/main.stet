// dam-keeper [--seed N] [--minutes N] [--diary FILE]
//
// Reads the player's lines and prints the keeper's. The only other modules that use ports are
// diary_file, and seeds for its random numbers.
import cli
import io
import unix { Terminal }
import ./diary { Diary }
import ./diary_file { DiaryFile }
import ./input
import ./screen
import ./seeds
import ./visit { Minutes, TooSoon }

// Steer a lonely dam keeper's monologue with an occasional word.
data Options {
  seed: Int?,           // visit keeper N, who always has the same life
  first_bus: Minutes?,  // the first bus leaves N minutes after you arrive, if that's time to win
  diary: cli.File?,     // keep the visit in FILE, or take up the one that's there
}

Options is cli.Cli {
  seed as "--seed N", first_bus as "--minutes N", diary as "--diary FILE"
}

fn play(options: Options) {
  // Without --diary, no file is touched.
  claim if options.diary is none { DiaryFile.open never called and DiaryFile.save never called }
  claim never uses files except [DiaryFile.open, DiaryFile.save, io.stdin, io.Reader.read_line]

  var file: DiaryFile? = none
  if options.diary is some(named) { file = DiaryFile.open(named.path()) }
  var diary = if file?.diary(options.seed, options.first_bus) is some(kept) {
    come_back(edit file, kept)
  } else {
    arrive(edit file, options.seed else seeds.fresh(options.first_bus), options.first_bus)
  }

  // A diary that was already won has had its last screen, and no moves are read.
  if diary.visit.is_over() { return }

  var reader = io.stdin()
  while reader.read_line() is some(line) {
    invariant diary.visit.talk.turns > 0

    match input.understand(line.utf8_lossy(), diary.visit.talk.life) {
      :quit => break
      :notes => io.write_stdout("\n{screen.notes(diary.visit)}")
      :help => io.write_stdout("\n{screen.help}")
      :say(move, word) => {
        echo = if Terminal.is_terminal(:input) { "" } else { screen.echo(word) }
        said = diary.play(move)
        turn = screen.exchange(diary.visit, said, word)
        save_and_print(edit file, diary, "{echo}\n{turn}")
        if diary.visit.is_over() { break }
      }
    }
  }

  io.write_stdout(screen.ending(diary.visit, has_diary: file is not none))
}

fn arrive(edit file: DiaryFile?, seed: Int, first_bus: Minutes?) -> Diary {
  claim if succeeds { result.visit.talk.turns > 0 }

  // The bus is the one that was asked for, and his opening takes the first minute.
  claim if succeeds and first_bus is some(asked) {
    result.first_bus == asked and result.visit.next_bus - result.visit.talk.turns == asked - 1
  }

  var diary = Diary.new(seed, first_bus)
  greeting = screen.arrival(diary.visit, seed)
  opening = diary.play(:murmur)
  save_and_print(edit file, diary, greeting + screen.turn(diary.visit, opening))
  diary
}

fn come_back(edit file: DiaryFile?, take kept: Diary) -> Diary {
  claim if succeeds { result.visit.talk.turns == kept.visit.talk.turns }

  // A winter passes just when the bus was missed.
  claim if succeeds {
    result.visit.winters == kept.visit.winters + if kept.visit.has_missed_bus() { 1 } else { 0 }
  }

  // Short of that, coming back doesn't move the bus.
  claim if succeeds and not kept.visit.has_missed_bus() {
    result.visit.next_bus == kept.visit.next_bus
  }

  // Nothing else changes the file, so a diary that's won stays as it is.
  claim if not kept.visit.has_missed_bus() { save_and_print never called }
  claim never uses files except [save_and_print]

  var diary = kept
  if diary.visit.is_won() {
    io.write_stdout(screen.already_won(diary.visit, diary.seed))
  } else if diary.visit.has_missed_bus() {
    diary.pass_winter()
    save_and_print(edit file, diary, screen.spring(diary.visit, diary.seed))
  } else {
    io.write_stdout(screen.coming_back(diary.visit, diary.seed))
  }

  diary
}

// Prints the latest turn or winter, once it's in the diary's file, if there is one.
fn save_and_print(edit file: DiaryFile?, diary: Diary, text: Str) {
  claim before io.write_stdout(_) { old file is none or DiaryFile.save returned _ }

  if edit file is some(kept) { kept.save(diary) }
  io.write_stdout(text)
}

fn main() -> u8 {
  options = cli.read<Options>("dam-keeper") catch e { return cli.report(e) }
  play(options) catch e {
    TooSoon(bus) = e else return io.report(1, "dam-keeper: {e}")
    return cli.report(
      cli.invalid(
        "dam-keeper",
        "--minutes: no way was found to win in {bus.asked}, but {bus.least} will do",
      )
    )
  }

  0
}
