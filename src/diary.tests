import ./guide
import ./helpers { Play, drawn_move }

// His opening, and then these moves.
fn after(seed: Int, moves: [Move], first_bus: Minutes? = none) -> Diary {
  var diary = Diary.new(seed, first_bus)
  for move in [Move.murmur] + moves { _ = diary.play(move) }
  diary
}

fn reread(seed: Int, entries: [Entry]) -> Diary {
  decode(json.encode(SavedDiary { keeper: seed, entries }))
}

// A Talk can't be compared whole, since it has a field that's only for proofs.
fn is_same(diary: Diary, written: Diary) -> Bool {
  (a, b) = (diary.visit, written.visit)
  (diary.seed, diary.first_bus, diary.entries) == (written.seed, written.first_bus, written.entries)
    and (a.next_bus, a.winters, a.obstacles, a.leads)
      == (b.next_bus, b.winters, b.obstacles, b.leads)
    and (a.talk.life, a.talk.channels) == (b.talk.life, b.talk.channels)
    and (a.talk.current, a.talk.turns) == (b.talk.current, b.talk.turns)
    and a.talk.is_flooding == b.talk.is_flooding
}

// The same diary of keeper 7, as it's saved now.
fn with_fingerprint(older: Str) -> Text {
  older.replace(`"keeper":7,`, `"keeper":7,"fingerprint":"` + life.generate(7).fingerprint() + `",`)
}

test "a diary of this version can always be read, and so can one without a fingerprint" {
  older = `{"keeper":7,"entries":["murmur",{"subject":2},"stray","interruption"]}`
  written = with_fingerprint(older)
  diary = after(7, [:subject(2), :stray, :interruption])
  expect diary.encode() == written and is_same(decode(written), diary)
  expect is_same(decode(older), diary)
}

test "a diary with a chosen bus can always be read, with or without a fingerprint" {
  older = `{"keeper":7,"first_bus":120,"entries":["murmur",{"subject":2}]}`
  written = with_fingerprint(older)
  diary = after(7, [:subject(2)], first_bus: 120)
  expect diary.encode() == written and is_same(decode(written), diary)
  expect is_same(decode(older), diary) and diary.visit.minutes_left() == 118
}

test "a diary can't have a bus that couldn't have been chosen" {
  set_time_limit(120s)

  (minutes, is_read) =
    each(("30", true), ("999", true), ("29", false), ("0", false), ("1000", false), ("40.5", false))
  written = "\{\"keeper\":22717,\"first_bus\":{minutes},\"entries\":[\"murmur\"]}"
  if is_read { expect decode(written) succeeds } else { expect decode(written) fails :unreadable }
}

test "a diary reads back as the visit that wrote it" (
  seed: Int,
  plays: List<Play>,
  turns: u8,
  spare: u8?,
) {
  guided = Diary.new(seed).visit.next_bus - 15
  var diary = after(seed, [], spare.map(more => Minutes.of(guided + more) else panic("too late")))
  for _ in 0..Int(turns) {
    if diary.visit.is_won() { break }
    if diary.visit.is_over() {
      diary.pass_winter()
    } else {
      _ = diary.play(drawn_move(plays, diary.visit.talk))
    }
  }

  expect is_same(decode(diary.encode()), diary)
}

test "a diary that's cut short anywhere is refused" {
  whole = after(7, [:subject(12), :stray, :murmur]).encode()
  for size in 0..whole.size { expect decode(whole[..size]) fails :unreadable }
}

test "a file that isn't a diary is refused" {
  other = each("eggs\n", `{}`, `{"keeper":7}`, `{"keeper":7,"entries":["murmur"],"minutes":999}`)
  expect decode(other) fails :unreadable
}

test "a diary has to begin with his opening" {
  expect reread(7, []) fails :unreadable
  expect reread(7, [each(Entry.interruption, :stray, :subject(0), :winter)]) fails :unreadable
}

test "a diary can't name a subject that isn't in his life" {
  expect reread(7, [:murmur, :subject(each(0, 20))]) succeeds
  expect reread(7, [:murmur, :subject(each(-1, 21))]) fails :unreadable
}

test "a winter comes once, just after a missed bus, and no move comes before it" {
  missed = List.filled(Diary.new(7).visit.next_bus, Entry.murmur)
  expect reread(7, missed) succeeds
  expect reread(7, missed + [Entry.winter, :murmur]) succeeds
  expect reread(
    7,
    missed + [each(Entry.murmur, :interruption, :stray, :subject(0))],
  ) fails :unreadable
  expect reread(7, missed + [Entry.winter, :winter]) fails :unreadable
  expect reread(7, missed[1..] + [Entry.winter]) fails :unreadable
}

test "a diary can't have anything after a win" {
  won = after(7, guide.winning_moves(after(7, []).visit.talk))
  expect won.visit.is_won() and is_same(reread(7, won.entries), won)
  expect reread(7, won.entries + [each(Entry.murmur, :subject(0), :winter)]) fails :unreadable
}
