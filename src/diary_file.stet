// The file that a diary is kept in.
import io
import system { FsError }
import ./diary { Diary, Flaw }
import ./visit { Minutes }

pub type DiaryFile {
  path: Path,
  contents: List<u8>?,  // as this run last read or wrote it, or none if there's no file yet
}

pub type Trouble =
  | flawed(Flaw)
  | other_keeper(kept: Int, asked: Int)
  | other_bus(kept: Minutes?, asked: Minutes)
  | overwritten
  | not_undone(FsError)

pub data Refusal { file: Text, trouble: Trouble }

pub Refusal is Shown {
  fn text(self) -> LogLine {
    match @trouble {
      :flawed(:unreadable) => "{@file}: can't be read as a whole diary"
      :flawed(:tales_changed) => "{@file}: the tales have changed since it was saved"
      :other_keeper(kept, asked) => "{@file}: is a diary of keeper {kept}, not of keeper {asked}"
      :other_bus(none, asked) => "{@file}: was begun without --minutes, not with {asked}"
      :other_bus(some(kept), asked) => "{@file}: was begun with --minutes {kept}, not with {asked}"
      :overwritten => "{@file}: has been changed by another run or program"
      :not_undone(reason) => "{@file}: {reason}, and it may hold a turn that wasn't printed"
    }
  }
}

pub fn DiaryFile.open(path: Path) -> DiaryFile {
  found = io.stat(path) else return DiaryFile { path, contents: none }
  if found.kind is :folder { fail io.error(path, :is_folder) }

  // Reading a pipe or a device might never end.
  if found.kind is not :file { fail io.error(path, :not_file) }
  DiaryFile { path, contents: io.read(path) }
}

// Returns none if there's no file yet. `seed` and `first_bus` are what the player asked for, if
// anything.
pub fn DiaryFile.diary(self, seed: Int?, first_bus: Minutes?) -> Diary? {
  claim if succeeds and result is some(kept) {
    kept.visit.talk.turns > 0
      and (seed is none or seed == kept.seed)
      and (first_bus is none or first_bus == kept.first_bus)
  }

  kept = diary.decode(try @contents) catch flaw { fail @refusal(:flawed(flaw)) }
  if seed is some(asked) and asked != kept.seed { fail @refusal(:other_keeper(kept.seed, asked)) }
  if first_bus is some(asked) and first_bus != kept.first_bus {
    fail @refusal(:other_bus(kept.first_bus, asked))
  }

  kept
}

// Never overwrites what another run has saved meanwhile, which would lose the turns that it
// printed.
pub fn DiaryFile.save(edit self, latest: Diary) {
  contents = latest.encode().into_bytes()
  @swap(@contents, contents) catch io.Error(e) {
    @undo(contents) catch _ { fail @refusal(:not_undone(e.reason)) }
    fail e
  }

  @contents = contents
}

fn DiaryFile.swap(self, expected: [u8]?, contents: [u8]) {
  io.update(@path, found => {
    if found is not none and found != expected { fail @refusal(:overwritten) }
    copy contents
  })
}

// A disk can fail after it has replaced the file. That turn won't be printed, so it mustn't stay.
fn DiaryFile.undo(self, unprinted: [u8]) {
  if DiaryFile.open(@path).contents != unprinted { return }
  if @contents is some(printed) { @swap(unprinted, printed) } else { io.remove(@path) }
}

fn DiaryFile.refusal(self, trouble: Trouble) -> Refusal {
  Refusal { file: @path.display(), trouble }
}
