// Where the monologue stands, and where each of the player's moves sends it. This decides what he
// says next, but not how he words it.
import ./life { Life }

// A tale that was cut off bursts out once its pressure reaches this.
pub const bursting_point = 12

pub type Move =
  | murmur
  | interruption
  | subject(Int)  // a word that names one of the life's subjects
  | stray         // any other word. Which one it was changes nothing but how he words his reply.

// How he gets from the tale that he was on to the one that he speaks of in this turn.
pub type Bridge =
  | carry_on  // It's the same tale.
  | slide     // He starts a new tale, about something that he has just named.
  | go_back   // He announces a return to a tale that was cut off.
  | burst     // The same, but the tale forces its way out.
  | recap     // He says that he has told this one already, and sums it up.

pub data Turn {
  from: Int,
  tale: Int,
  bridge: Bridge,
  passage: Int?,  // the passage that he tells, which is none in a recap
}

pub data Channel {
  told: Size = 0,  // how many of the tale's passages he has told
  cuts: Size = 0,  // how often it has been cut off
  pressure: Size = 0,
  last_turn: Size = 0,  // when he last spoke of it
}

pub type Talk {
  pub readonly life: Life,
  pub readonly channels: List<Channel>,  // one for each tale
  pub readonly current: Int = 0,
  pub readonly turns: Size = 0,
  pub readonly is_flooding: Bool = false,  // The current tale burst out, and words won't stop it.
  heard: ProofOnly<List<(Int, Int)>> = proof_only([]),  // each tale and passage told so far
}
  claim @channels.size == @life.tales.size and 0 <= @current < @channels.size
  claim every tale in 0..@channels.size { @channels[tale].told <= @life.tales[tale].passages.size }
  claim every tale in 0..@channels.size {
    if is_backed_up(self, tale) { @channels[tale].cuts > 0 }
  }

  // Only what's cut off has pressure, and it has at least one for each turn that it has been left.
  // So it's full within twelve turns, whatever the player does.
  claim every tale in 0..@channels.size {
    if is_backed_up(self, tale) {
      @channels[tale].pressure >= @turns - @channels[tale].last_turn
    } else {
      @channels[tale].pressure == 0
    }
  }

  // He hasn't said a word of any tale that's still waiting for another.
  claim every tale in 0..@channels.size {
    if tale == @current or @channels[tale].told > 0 { is_clear(self, tale) }
  }

  // The tale that he's on is the one that he spoke of last.
  claim @channels[@current].last_turn == @turns
  claim if @turns > 0 { @channels[@current].told > 0 or is_drained(self, @current) }
  claim every tale in 0..@channels.size {
    if tale != @current and @channels[tale].told > 0 { @channels[tale].last_turn < @turns }
  }

  // Only a tale that has been cut off and taken up again can flood, and only until it ends.
  claim if @is_flooding {
    @channels[@current].cuts > 0 and @channels[@current].told > 1 and not is_drained(self, @current)
  }

  claim every said in @heard {
    0 <= said.0 < @channels.size and said.1 < @channels[said.0].told
  }

// The rules are stated in these terms, which share nothing with the code that they judge.
pub spec fn is_drained(talk: Talk, tale: Int) -> Bool {
  0 <= tale < talk.channels.size and talk.channels[tale].told == talk.life.tales[tale].passages.size
}

pub spec fn is_backed_up(talk: Talk, tale: Int) -> Bool {
  0 <= tale < talk.channels.size
    and tale != talk.current
    and 0 < talk.channels[tale].told < talk.life.tales[tale].passages.size
}

spec fn is_full(talk: Talk, tale: Int) -> Bool {
  is_backed_up(talk, tale) and talk.channels[tale].pressure >= 12
}

pub spec fn is_clear(talk: Talk, tale: Int) -> Bool {
  0 <= tale < talk.life.tales.size
    and every other in talk.life.tales[tale].waits_for { is_drained(talk, other) }
}

pub spec fn was_named(talk: Talk, subject: Int) -> Bool {
  any at in 0..talk.channels[talk.current].told {
    talk.life.tales[talk.current].passages[at].names.has(subject)
  }
}

pub spec fn can_turn_to(talk: Talk, tale: Int) -> Bool {
  is_backed_up(talk, tale)
    or (tale != talk.current and was_named(talk, tale) and is_clear(talk, tale))
}

// Whether the move gives him somewhere to go, if nothing bursts.
spec fn steers(talk: Talk, move: Move) -> Bool {
  match move {
    :subject(asked) => can_turn_to(talk, asked) and not talk.is_flooding
    :interruption => any tale in 0..talk.channels.size { is_backed_up(talk, tale) }
    :murmur | :stray => false
  }
}

// He prefers a new story, then one that was cut off, then a fact, and then a recap.
spec fn appeal(talk: Talk, tale: Int) -> Int {
  if is_backed_up(talk, tale) { return 2 }
  if not 0 <= tale < talk.channels.size or is_drained(talk, tale) { return 0 }
  if talk.life.tales[tale].fact is none { 3 } else { 1 }
}

pub spec fn has_told_every_fact(talk: Talk) -> Bool {
  every at, tale in talk.life.tales {
    if tale.fact is not none { is_drained(talk, at) }
  }
}

// He has forgotten nothing and skipped nothing, and any flood is as it was.
pub spec fn differs_only_in_pressure(before: Talk, after: Talk) -> Bool {
  after.life == before.life
    and after.current == before.current
    and after.turns == before.turns
    and after.is_flooding == before.is_flooding
    and after.heard == before.heard
    and every tale, channel in after.channels {
      channel.told == before.channels[tale].told
        and channel.cuts == before.channels[tale].cuts
        and channel.last_turn == before.channels[tale].last_turn
    }
}

// Where the monologue stands after these moves.
pub spec fn played(start: Talk, moves: [Move]) -> Talk? {
  last = moves.last() else return start
  after_hearing(try played(start, moves[..moves.size - 1]), last)
}

// These three are only for claims, to which a call that doesn't return gives none.
pub fn at_start(life: Life) -> Talk? { Talk.new(life) }

pub fn after_hearing(talk: Talk, move: Move) -> Talk? {
  var next = copy talk
  _ = next.hear(move)
  next
}

pub fn turn_for(talk: Talk, move: Move) -> Turn? {
  var next = copy talk
  next.hear(move)
}

pub fn Talk.new(take life: Life) -> Talk {
  require life.tales.size > 0 and life.tales[0].waits_for.is_empty()
  claim every channel in result.channels { channel.told == 0 and channel.cuts == 0 }
  claim result.life == life and result.current == 0 and result.turns == 0 and not result.is_flooding

  channels = List.filled(life.tales.size, Channel {})
  Talk { life, channels }
}

pub fn Talk.is_finished(self, tale: Int) -> Bool {
  @channels[tale].told >= @life.tales[tale].passages.size
}

pub fn Talk.is_cut_off(self, tale: Int) -> Bool {
  tale != @current and @channels[tale].told > 0 and not @is_finished(tale)
}

// Whether he has named this subject so far in the tale that he's on.
pub fn Talk.has_named(self, subject: Int) -> Bool {
  told = @life.tales[@current].passages.first_items(@channels[@current].told)
  told.any(passage => passage.names.has(subject))
}

// The first of the tales that he has to finish before he'll start this one.
pub fn Talk.in_the_way(self, tale: Int) -> Int? {
  claim (result is none) == is_clear(self, tale)

  for other in @life.tales[tale].waits_for {
    if not @is_finished(other) { return other }
  }

  none
}

// Whether he could change to this tale now.
pub fn Talk.is_open(self, tale: Int) -> Bool {
  claim result == can_turn_to(self, tale)

  if not 0 <= tale < @channels.size or tale == @current { return false }
  @is_cut_off(tale) or (@has_named(tale) and @in_the_way(tale) is none)
}

pub fn Talk.tales_where(self, test: fn(Int) -> Bool) -> List<Int> {
  List.filled_by(@channels.size, tale => tale).filter(tale => test(tale))
}

// The tale that will burst out in the next turn, whatever the player says.
pub fn Talk.bursting(self) -> Int? {
  claim (result is not none) == any tale in 0..@channels.size { is_full(self, tale) }

  full = @tales_where(tale => @is_cut_off(tale) and @channels[tale].pressure >= bursting_point)
  full.max_by(tale => @channels[tale].pressure)
}

// Takes the player's move, and has him speak for one turn. The claims are in four groups: the turn,
// which tale he speaks of, which passage he tells, and the pressure that's left.
pub fn Talk.hear(edit self, move: Move) -> Turn {
  // The turn: it goes from the tale that he was on to the one that he's now on, and is counted.
  claim result.from == old @current and result.tale == @current and @life == old @life
  claim @turns == old @turns + 1
  claim every each in 0..@channels.size {
    @channels[each].last_turn
      == if each == result.tale { @turns } else { (old @channels)[each].last_turn }
  }

  // Which tale: a tale bursts out just when one is full, and it's the fullest.
  claim if result.bridge is :burst { is_full(old self, result.tale) }
  claim every each in 0..@channels.size {
    if is_full(old self, each) {
      result.bridge is :burst
        and (old @channels)[result.tale].pressure >= (old @channels)[each].pressure
    }
  }

  // Short of a burst, a word that steers him is obeyed.
  claim if move is :subject(asked) and result.bridge is not :burst and steers(old self, move) {
    result.tale == asked
  }

  // An interruption sends him back to the tale that was cut off last.
  claim if move is :interruption and result.bridge is not :burst {
    every each in 0..@channels.size {
      if is_backed_up(old self, each) {
        result.bridge is :go_back
          and (old @channels)[result.tale].last_turn >= (old @channels)[each].last_turn
      }
    }
  }

  // After a murmur or a word that doesn't work, he carries on until the tale ends. Then, or if he's
  // interrupted with nothing cut off, he takes the tale that he likes best, if any is open.
  claim if result.bridge is not :burst and not steers(old self, move) {
    if move is not :interruption and not is_drained(old self, result.from) {
      result.bridge is :carry_on
    } else {
      every each in 0..@channels.size {
        if can_turn_to(old self, each) {
          result.tale != result.from and appeal(old self, result.tale) >= appeal(old self, each)
        }
      }
    }
  }

  // Only a burst, an interruption or a word for another tale ever leaves one half told.
  claim if is_backed_up(self, result.from) {
    result.bridge is :burst
      or move is :interruption
      or (move is :subject(asked) and asked == result.tale and not old @is_flooding)
  }

  // He changes the subject only to one that he has named, or by an announced return.
  claim match result.bridge {
    :carry_on => result.tale == result.from
    :slide => was_named(old self, result.tale) and (old @channels)[result.tale].told == 0
    :go_back | :burst => is_backed_up(old self, result.tale)
    :recap => result.tale == result.from or was_named(old self, result.tale)
  }

  // Which passage: a finished tale gets a recap, and any other gets the very next passage.
  claim (result.bridge is :recap) == is_drained(old self, result.tale)
  claim if result.bridge is :recap {
    result.passage is none
  } else {
    result.passage == (old @channels)[result.tale].told
  }

  // No tale loses its place, or moves on without being told.
  claim every each in 0..@channels.size {
    @channels[each].told
      == (old @channels)[each].told
        + if each == result.tale and result.passage is not none { 1 } else { 0 }
  }

  // Nobody hears the same passage twice.
  claim if result.passage is some(at) {
    not (old @heard).has((result.tale, at)) and @heard == old @heard + [(result.tale, at)]
  } else {
    @heard == old @heard
  }

  // The pressure: a gauge rises by the number of times that its tale has been cut off, which is at
  // least one, and by one more unless the player murmurs. It empties when he goes back to the tale.
  claim every each in 0..@channels.size {
    @channels[each].cuts
      == (old @channels)[each].cuts
        + if each == result.from and is_backed_up(self, each) { 1 } else { 0 }
  }

  claim every each in 0..@channels.size {
    if is_backed_up(self, each) {
      @channels[each].pressure
        == (old @channels)[each].pressure
          + @channels[each].cuts
          + if move is :murmur { 0 } else { 1 }
    }
  }

  claim @channels[result.tale].pressure == 0

  // A flood begins with a burst, and lasts until its tale ends or is cut off.
  claim @is_flooding
    == (not is_drained(self, result.tale)
      and (result.bridge is :burst or (old @is_flooding and result.tale == result.from)))

  tale = @choose(move)
  bridge = @bridge_to(tale)
  passage = if bridge is :recap { none } else { some(@channels[tale].told) }
  turn = Turn { from: @current, tale, bridge, passage }

  if tale != @current and not @is_finished(@current) { @channels[@current].cuts += 1 }
  @turns += 1
  @current = tale
  if passage is some(at) {
    @channels[tale].told += 1
    @heard = proof_only(@heard + [(tale, at)])
  }

  @channels[tale].pressure = 0
  @channels[tale].last_turn = @turns
  has_more = @channels[tale].told < @life.tales[tale].passages.size
  @is_flooding = has_more and (bridge is :burst or (bridge is :carry_on and @is_flooding))

  // This can't ask `is_cut_off`, since the type's claims don't hold until every gauge has risen.
  for other in 0..@channels.size {
    if other != tale and 0 < @channels[other].told < @life.tales[other].passages.size {
      @channels[other].pressure += rise(@channels[other].cuts, move)
    }
  }

  turn
}

// A gauge isn't capped here, so that the tale that was fullest still bursts first.
pub fn Talk.pass_winter(edit self) {
  // Whatever is cut off gains 12, which leaves it full.
  claim every each in 0..@channels.size {
    @channels[each].pressure
      == (old @channels)[each].pressure + if is_backed_up(old self, each) { 12 } else { 0 }
  }

  claim every each in 0..@channels.size { is_full(self, each) == is_backed_up(old self, each) }
  claim differs_only_in_pressure(old self, self)

  for tale in 0..@channels.size {
    if tale != @current and 0 < @channels[tale].told < @life.tales[tale].passages.size {
      @channels[tale].pressure += bursting_point
    }
  }
}

// A tale fills faster each time that it's cut off, and whenever the player does more than murmur.
fn rise(cuts: Size, move: Move) -> Int {
  if move is :murmur { cuts } else { cuts + 1 }
}

// Returns the tale that he'll speak of next.
fn Talk.choose(self, move: Move) -> Int {
  if @bursting() is some(tale) { return tale }
  match move {
    :subject(tale) if @is_open(tale) and not @is_flooding => tale
    :interruption => @last_cut_off() else @drift()
    else => if @is_finished(@current) { @drift() } else { @current }
  }
}

fn Talk.bridge_to(self, tale: Int) -> Bridge {
  if @is_finished(tale) { return :recap }
  if tale == @current { return :carry_on }
  if @channels[tale].told == 0 { return :slide }
  if @channels[tale].pressure >= bursting_point { :burst } else { :go_back }
}

fn Talk.last_cut_off(self) -> Int? {
  @tales_where(tale => @is_cut_off(tale)).max_by(tale => @channels[tale].last_turn)
}

// Where he goes when it's left to him. Among equals he takes the one that he left longest ago, so
// he can't go round and round the same few recaps.
fn Talk.drift(self) -> Int {
  open = @tales_where(tale => @is_open(tale))
  open.min_by(tale => (@reluctance(tale), @channels[tale].last_turn)) else @current
}

// He likes a new tale best, and then one that was cut off. He only comes to the point when the
// alternative is to repeat himself.
fn Talk.reluctance(self, tale: Int) -> Int {
  if @is_finished(tale) { return 3 }
  if @is_cut_off(tale) { return 1 }
  if @life.tales[tale].fact is none { 0 } else { 2 }
}
