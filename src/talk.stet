// Where the monologue stands, and where each of the player's moves sends it. This decides what he
// says next, but not how he words it.
import ./life { Life }

pub type Move =
  | murmur
  | interruption
  | subject(Int)  // a word that names one of the life's subjects
  | stray(Text)   // any other word

// How he gets from the tale that he was on to the one that he speaks of in this turn.
pub type Bridge =
  | carry_on  // It's the same tale.
  | slide     // He starts a new tale, about something that he has just named.
  | go_back   // He announces a return to a tale that was cut off.
  | recap     // He says that he has told this one already, and sums it up.

pub data Turn {
  from: Int,
  tale: Int,
  bridge: Bridge,
  passage: Int?,  // the passage that he tells, which is none in a recap
}

pub data Channel {
  told: Size = 0,       // how many of the tale's passages he has told
  last_turn: Size = 0,  // when he last spoke of it
}

pub type Talk {
  pub readonly life: Life,
  pub readonly channels: List<Channel>,  // one for each tale
  pub readonly current: Int = 0,
  pub readonly turns: Size = 0,
}
  claim @channels.size == @life.tales.size and 0 <= @current < @channels.size

pub fn Talk.new(take life: Life) -> Talk {
  require life.tales.size > 0
  claim every channel in result.channels { channel.told == 0 }

  channels = List.filled(life.tales.size, Channel {})
  Talk { life, channels }
}

pub fn Talk.is_finished(self, tale: Int) -> Bool {
  @channels[tale].told >= @life.tales[tale].passages.size
}

pub fn Talk.is_cut_off(self, tale: Int) -> Bool {
  tale != @current and @channels[tale].told > 0 and not @is_finished(tale)
}

// Whether he has named this subject so far in the tale that he's on.
pub fn Talk.has_named(self, subject: Int) -> Bool {
  told = @life.tales[@current].passages.first_items(@channels[@current].told)
  told.any(passage => passage.names.has(subject))
}

// Whether he could change to this tale now.
pub fn Talk.is_open(self, tale: Int) -> Bool {
  0 <= tale < @channels.size and tale != @current and (@has_named(tale) or @is_cut_off(tale))
}

pub fn Talk.tales_where(self, test: fn(Int) -> Bool) -> List<Int> {
  List.filled_by(@channels.size, tale => tale).filter(tale => test(tale))
}

// Takes the player's move, and has him speak for one turn.
pub fn Talk.hear(edit self, move: Move) -> Turn {
  tale = @choose(move)
  told = @channels[tale].told
  bridge: Bridge = if @is_finished(tale) {
    :recap
  } else if tale == @current {
    :carry_on
  } else if told == 0 {
    :slide
  } else {
    :go_back
  }

  turn = Turn { from: @current, tale, bridge, passage: if bridge is :recap { none } else { told } }
  @turns += 1
  @current = tale
  @channels[tale].last_turn = @turns
  if bridge is not :recap { @channels[tale].told += 1 }
  turn
}

// Returns the tale that he'll speak of next.
fn Talk.choose(self, move: Move) -> Int {
  match move {
    :subject(tale) if @is_open(tale) => tale
    :interruption => @last_cut_off() else @drift()
    else => if @is_finished(@current) { @drift() } else { @current }
  }
}

fn Talk.last_cut_off(self) -> Int? {
  @tales_where(tale => @is_cut_off(tale)).max_by(tale => @channels[tale].last_turn)
}

// Where he goes when it's left to him. Among equals he takes the one that he left longest ago, so
// he can't go round and round the same few recaps.
fn Talk.drift(self) -> Int {
  open = @tales_where(tale => @is_open(tale))
  open.min_by(tale => (@reluctance(tale), @channels[tale].last_turn)) else @current
}

// He likes a new tale best, and then one that was cut off.
fn Talk.reluctance(self, tale: Int) -> Int {
  if @is_finished(tale) { 2 } else if @is_cut_off(tale) { 1 } else { 0 }
}
