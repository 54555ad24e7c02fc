// A visit, with a record of how it got there. Only the keeper's number, his life's fingerprint, any
// chosen bus and the record are saved, and reading them plays the visit again. So a diary holds
// none of his words, and no edit can make it into a visit that couldn't be played.
part proofs/diary

import json { Json }
import ./life
import ./talk { Move, after_hearing, has_told_every_fact, turn_for }
import ./visit { Exchange, Minutes, Visit }

// A move or a winter. A move doesn't say what a stray word was, so no guess at an answer is kept.
type Entry = murmur | interruption | subject(Int) | stray | winter

// Nothing follows the closing brace, not even a newline, so a diary that's cut short is never
// valid.
data SavedDiary {
  keeper: Int,
  fingerprint: Text? = none,  // Older diaries have none, and can't be checked.
  first_bus: Minutes? = none,
  entries: List<Entry>,
}

SavedDiary is Json { is_saved = true }

// Why some text can't be taken up as a diary.
pub type Flaw =
  | unreadable     // It isn't a whole diary, of a visit that could have been played.
  | tales_changed  // The keeper's life isn't the one that it was saved with.

pub type Diary {
  pub readonly seed: Int,
  pub readonly first_bus: Minutes?,  // none if it was the keeper's usual one
  pub readonly visit: Visit,
  entries: List<Entry> = [],  // The first is the murmur that stands for his opening.
}
  // The visit is just what comes of playing the entries by the rules.
  claim replayed(@seed, @first_bus, @entries) is some(again) and identical(again, @visit)
  claim life_of(@seed) == @visit.talk.life

  // Until a winter has passed, the bus is the one that the player chose.
  claim if @first_bus is some(chosen) and @visit.winters == 0 { @visit.next_bus == chosen }

pub fn Diary.new(seed: Int, first_bus: Minutes? = none) -> Diary {
  claim if first_bus is none { succeeds }
  claim if succeeds {
    result.seed == seed
      and result.first_bus == first_bus
      and result.entries.size == 0
      and result.visit.talk.turns == 0
  }

  Diary { seed, first_bus, visit: begin_visit(seed, first_bus) }
}

fn begin_visit(seed: Int, first_bus: Minutes?) -> Visit {
  keeper = life.generate(seed)
  if first_bus is some(chosen) { Visit.with_bus(keeper, chosen) } else { Visit.new(keeper) }
}

pub fn Diary.play(edit self, move: Move) -> Exchange {
  proved require is_allowed(@visit, entry_for(move))
  claim @seed == old @seed and @entries == old @entries + [entry_for(move)]
  claim @first_bus == old @first_bus

  // The turn that goes to the screen is the one that he decided, and that the diary will replay.
  claim after_hearing((old @visit).talk, move) == @visit.talk
  claim turn_for((old @visit).talk, move) == result.turn and result.move == move

  // His reply isn't lost on the way.
  claim move is :murmur or result.turn.tale != result.turn.from or result.reply is not none
  claim (result.reply is some(:pressing_on))
    == (move is :interruption and result.turn.tale == result.turn.from)

  @entries.push(entry_for(move))
  @visit.play(move)
}

pub fn Diary.pass_winter(edit self) {
  proved require is_allowed(@visit, :winter)
  claim @seed == old @seed and @entries == old @entries + [Entry.winter]
  claim @first_bus == old @first_bus

  @entries.push(:winter)
  @visit.pass_winter()
}

fn entry_for(move: Move) -> Entry {
  match move {
    :murmur => :murmur
    :interruption => :interruption
    :subject(tale) => :subject(tale)
    :stray => :stray
  }
}

pub fn Diary.encode(self) -> Text {
  // Every save says which life it's of.
  claim any saved: SavedDiary {
    json.spells(result, saved) and saved.fingerprint == @visit.talk.life.fingerprint()
  }

  fingerprint = @visit.talk.life.fingerprint()
  json.encode(SavedDiary { keeper: @seed, fingerprint, first_bus: @first_bus, entries: @entries })
}

pub fn decode(contents: [u8]) -> Diary {
  claim if succeeds { result.visit.talk.turns > 0 }

  // A visit that could have been played is read as it was saved, unless the tales have changed.
  claim every saved: SavedDiary {
    if json.spells(contents, saved) and is_playable(saved) {
      if succeeds { is_read_from(result, saved) } else { fails Flaw.tales_changed }
    }
  }

  // It never opens on another life than the one that it names.
  claim every saved: SavedDiary {
    if json.spells(contents, saved) and succeeds {
      saved.fingerprint is none or saved.fingerprint == result.visit.talk.life.fingerprint()
    }
  }

  // The tales are blamed only if the keeper's life is another.
  claim every saved: SavedDiary {
    if json.spells(contents, saved) and fails Flaw.tales_changed {
      saved.fingerprint is some(kept) and kept != life.generate(saved.keeper).fingerprint()
    }
  }

  saved = parse(contents)

  // This comes before the replay, since the bus and the moves may not fit another life at all.
  if saved.is_of_another_life() { fail Flaw.tales_changed }
  replay(saved)
}

fn parse(contents: [u8]) -> SavedDiary {
  saved = json.decode_saved<SavedDiary>(contents) catch _ { fail Flaw.unreadable }

  // Even a new diary has his opening.
  if saved.entries.is_empty() { fail Flaw.unreadable }
  saved
}

fn SavedDiary.is_of_another_life(self) -> Bool {
  @fingerprint is some(kept) and kept != life.generate(@keeper).fingerprint()
}

// Plays the visit again, and fails at the first thing that the rules wouldn't have allowed.
fn replay(saved: SavedDiary) -> Diary {
  claim if succeeds { is_read_from(result, saved) } else { fails Flaw.unreadable }
  claim if is_playable(saved) { succeeds }

  proof if is_playable(saved) {
    start_replays(saved.keeper, saved.first_bus, saved.entries, 0)
  }

  var diary = Diary.new(saved.keeper, saved.first_bus) catch _ { fail Flaw.unreadable }
  for at, entry in saved.entries {
    invariant diary.seed == saved.keeper and diary.entries == saved.entries[..at]

    proof if is_playable(saved) {
      start_replays(saved.keeper, saved.first_bus, saved.entries, at + 1)
    }

    if not can_happen(diary.visit, entry) { fail Flaw.unreadable }
    match entry {
      :murmur => _ = diary.play(:murmur)
      :interruption => _ = diary.play(:interruption)
      :subject(tale) => _ = diary.play(:subject(tale))
      :stray => _ = diary.play(:stray)
      :winter => diary.pass_winter()
    }
  }

  diary
}

// Stepping out and coming back changes nothing, so the bus stays put, and every later move gets the
// same turn.
pub proof fn comes_back_unchanged(diary: Diary) {
  require diary.visit.talk.turns > 0

  claim if diary.encode() returns contents {
    if decode(contents) returns back {
      back.seed == diary.seed
        and back.first_bus == diary.first_bus
        and back.entries == diary.entries
        and identical(back.visit, diary.visit)
    }
  }

  // Nor is it refused, while the tales are the same.
  claim if diary.encode() returns contents and decode(contents) fails _ { false }
}

fn can_happen(visit: Visit, entry: Entry) -> Bool {
  claim result == is_allowed(visit, entry)

  if visit.talk.turns == 0 { return entry is :murmur }
  match entry {
    :murmur | :interruption | :stray => not visit.is_over()
    :subject(tale) => not visit.is_over() and 0 <= tale < visit.talk.life.tales.size
    :winter => visit.has_missed_bus()
  }
}
