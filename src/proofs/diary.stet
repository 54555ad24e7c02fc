// What it means for a diary's visit to have really been played.
part of diary

// His opening comes first, and nothing follows a win. Before the bus goes there are only moves, and
// after it only a winter.
spec fn is_allowed(visit: Visit, entry: Entry) -> Bool {
  if visit.talk.turns == 0 { return entry is :murmur }
  not has_told_every_fact(visit.talk)
    and (entry is :winter) == (visit.talk.turns >= visit.next_bus)
    and if entry is :subject(tale) { 0 <= tale < visit.talk.life.tales.size } else { true }
}

// The visit that these entries make, or none if any of them isn't allowed.
spec fn replayed(seed: Int, first_bus: Minutes?, entries: [Entry]) -> Visit? {
  last = entries.last() else return on_arrival(seed, first_bus)
  before = try replayed(seed, first_bus, entries[..entries.size - 1])
  if not is_allowed(before, last) { return none }
  match last {
    :murmur => after_move(before, :murmur)
    :interruption => after_move(before, :interruption)
    :subject(tale) => after_move(before, :subject(tale))
    :stray => after_move(before, :stray)
    :winter => after_winter(before)
  }
}

spec fn is_playable(saved: SavedDiary) -> Bool {
  saved.entries.size > 0 and replayed(saved.keeper, saved.first_bus, saved.entries) is not none
}

spec fn is_read_from(diary: Diary, saved: SavedDiary) -> Bool {
  diary.seed == saved.keeper
    and diary.first_bus == saved.first_bus
    and diary.entries == saved.entries
}

// If some entries can be played, then so can the first few.
proof fn start_replays(seed: Int, first_bus: Minutes?, entries: [Entry], count: Int) {
  require 0 <= count <= entries.size, replayed(seed, first_bus, entries) is not none
  claim replayed(seed, first_bus, entries[..count]) is not none

  if count < entries.size {
    start_replays(seed, first_bus, entries[..entries.size - 1], count)
  }
}

// These four are only for claims, to which a call that doesn't return gives none.
fn life_of(seed: Int) -> life.Life? { life.generate(seed) }

fn on_arrival(seed: Int, first_bus: Minutes?) -> Visit? {
  chosen = first_bus else return Visit.new(life.generate(seed))
  Visit.with_bus(life.generate(seed), chosen) catch _ { return none }
}

fn after_move(visit: Visit, move: Move) -> Visit? {
  proved require visit.talk.turns < visit.next_bus

  var next = copy visit
  _ = next.play(move)
  next
}

fn after_winter(visit: Visit) -> Visit? {
  proved require is_allowed(visit, :winter)

  var next = copy visit
  next.pass_winter()
  next
}
