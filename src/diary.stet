// A visit, with a record of how it got there. Only the keeper's number and the record are saved,
// and reading them plays the visit again. So a diary holds none of his words, and no edit can make
// it into a visit that couldn't be played.
import json { Json }
import ./life
import ./talk { Move }
import ./visit { Exchange, Visit }

// A stray word isn't kept, since it makes no difference to any later turn.
type Entry = murmur | interruption | subject(Int) | stray | winter

// Nothing follows the closing brace, not even a newline, so a diary that's cut short is never
// valid.
data SavedDiary { keeper: Int, entries: List<Entry> }

SavedDiary is Json { is_saved = true }

pub type Diary {
  pub readonly seed: Int,
  pub readonly visit: Visit,
  entries: List<Entry> = [],  // The first is the murmur that stands for his opening.
}

pub fn Diary.new(seed: Int) -> Diary { Diary { seed, visit: Visit.new(life.generate(seed)) } }

pub fn Diary.play(edit self, move: Move) -> Exchange {
  @entries.push(entry_for(move))
  @visit.play(move)
}

pub fn Diary.pass_winter(edit self) {
  @entries.push(:winter)
  @visit.pass_winter()
}

fn entry_for(move: Move) -> Entry {
  match move {
    :murmur => :murmur
    :interruption => :interruption
    :subject(tale) => :subject(tale)
    :stray(_) => :stray
  }
}

pub fn Diary.encode(self) -> Text { json.encode(SavedDiary { keeper: @seed, entries: @entries }) }

// Returns none unless this is a whole diary, of a visit that could have been played.
pub fn decode(contents: [u8]) -> Diary? {
  saved = json.decode_saved<SavedDiary>(contents) catch _ { return none }
  if saved.entries.first() is not some(:murmur) { return none }

  var diary = Diary.new(saved.keeper)
  for entry in saved.entries {
    if not can_happen(diary.visit, entry) { return none }
    match entry {
      :murmur => _ = diary.play(:murmur)
      :interruption => _ = diary.play(:interruption)
      :subject(tale) => _ = diary.play(:subject(tale))
      :stray => _ = diary.play(:stray(""))
      :winter => diary.pass_winter()
    }
  }

  diary
}

fn can_happen(visit: Visit, entry: Entry) -> Bool {
  match entry {
    :murmur | :interruption | :stray => not visit.is_over()
    :subject(tale) => not visit.is_over() and 0 <= tale < visit.talk.life.tales.size
    :winter => visit.has_missed_bus()
  }
}
