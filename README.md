# The Dam Keeper Talks

A lonely dam keeper has had no visitor for months, and you need three facts from him before the
last bus goes. He pours out anecdotes from a generated life, and all you can do is slip in a word.
Every story that you cut off builds up pressure, and bursts out later.

    stet build                  # writes tmp/main
    tmp/main                    # a new keeper
    tmp/main --seed 7           # the same keeper each time
    tmp/main --minutes 120      # say when the bus goes
    tmp/main --diary dam.diary  # a visit that you can put down

## How to play
He draws breath in the middle of a sentence, and you type a line. Each turn takes a minute.

| Type | And he |
|-|-|
| a word listed under `Words` | drops his story and turns to that one |
| any other subject that's in CAPITALS | carries on, but lets slip which story leads there, or which has to be drained first |
| `mm`, or just Enter | carries on |
| `wait`, or `!` | goes back to the last story that was cut off, or if there's none, turns to a listed word. With neither, he says that he'll press on |
| `notes`, `help` or `quit` | doesn't notice, and no time passes |

You can type a whole sentence. It's an interruption if `wait` or `stop` is any whole word of it, in
capitals or not, so `Oh, wait!` counts and `still waiting` doesn't. He can't know what a sentence
means, so `don't stop` interrupts him too. Other protests, such as `no` and `sorry`, count only as
the first word. A subject anywhere in the line comes before all of these, and `notes`, `form` or
`help` as the first word comes next.

Start by asking for one of the things under `Need`. Hear out the stories that stand in its way, cut
through the others, and watch the gauges. When one is full, that story bursts out whatever you say,
and then only `wait` will stop it.

## Choosing the bus
With `--minutes N`, the first bus leaves N minutes after you arrive, and his opening takes the first
of them. N is a whole number from 1 to 999. It doesn't change what he says, or a spring's bus.

Every visit can be won, so the game takes a second or two to look for a way to catch an early bus.
If it finds none, it exits with 2 and tells you the least N that it will accept. That's typically
about 45, and it's 44 for keeper 7. The search often misses the quickest way by a minute or two, and
sometimes by more. Without `--seed`, the game picks a keeper who can be won in the time, so any N
from 30 will do, though the tightest races are nearly always with the same keeper.

## Keeping a diary
With `--diary FILE`, each turn is saved before it's printed. Quit when you like, and run the same
command to go on from the same word. If you miss the bus, the next run begins the spring. Every
story that's cut off has filled up over the winter, there's a new bus, and all else is as you left
it. Once you've won, a run just shows the form. The diary keeps the bus, so you needn't give
`--minutes` again.

Coming back shows the whole of the latest passage of the story that he's on, in case a kill or a
full disk kept it from you. His reply or recap in such a turn isn't shown again, and nor is a
winning turn that went unprinted, though its answer is on the form.

FILE holds the keeper's number, a fingerprint of his life, any `--minutes` and your moves, and none
of his words. Each run checks that bus and plays those moves again, which takes about a second for
10,000 winters.

If the tales now give that keeper a different life, even by one word, the diary is refused, won or
not. Put the tales back and it opens again. There are two limits:
- A diary from before there were fingerprints opens unchecked. It's covered from its next save,
  which is its next move or winter, so one that's already won never is.
- A change to the rules goes unnoticed. That, or a change to the search for a quick win, can alter
  the visit in a diary, or get it refused as one that can't be read.

The game exits with 1 and leaves FILE alone if it isn't a whole diary, was saved with a different
life, is another keeper's than `--seed` names, wasn't begun with the `--minutes` that you give,
can't be written, or has been changed by another run in the meantime.

## What's proved
These hold for every life and every move. They're about what he decides, and stop short of the words
that are printed. None of them rules out a panic. It's only tested that your options and moves reach
the proved code as you typed them, and that a diary's text gets into FILE and back out.

**Which passage he tells next** (src/talk.stet)
- He changes the subject only to something that he has named in the story he's leaving, or as a
  return to a story that was cut off.
- A story always goes on with its very next passage, however long it was left. No passage is told
  twice, and a finished story only ever gets a recap.
- He doesn't start a story until those that it waits for are finished.

**Pressure and floods** (src/talk.stet)
- In each turn, a story that's cut off gains as much pressure as the number of times that it has
  been cut off, and one more unless you murmur. So it's full within twelve turns. Its gauge empties
  when he goes back to it.
- If any are full, the fullest bursts out, and nothing bursts before it's full.
- A flood begins only with a burst, and lasts just until its story ends or is cut off.

**What your move does, unless something bursts** (src/talk.stet)
- Outside a flood, he obeys a word for a story that was cut off. He also obeys one for a subject
  that he has named in this story, once the stories in its way are finished.
- After a murmur or any other word, he carries on with his story, unless it has ended.
- `wait` sends him back to the story that was cut off last, even in a flood.
- When his story has ended and you don't steer, or you say `wait` with nothing cut off, he takes
  another if any is open. He prefers a new story, then one that was cut off, then a fact, and then a
  recap.

**When he replies** (src/visit.stet)
- Every move but a murmur either changes his story or gets a reply.
- When you interrupt him, he either changes story or replies that he's pressing on, and never both.
  He gives that reply to no other move, and never while a story is cut off.
- When he replies that he's just coming to a subject, it's in that turn's passage, or later in that
  story, or in the story that he's summing up. When he replies that he has gone past one, it's in an
  earlier passage of that story, and in none from this turn on. That he gives these replies when he
  should, and not another hint, is only tested.

**The form and the bus** (src/visit.stet and src/guide.stet)
- The form has an answer just when its story has been told to the end, and it's that story's answer.
- A visit is won just when every fact's story has been told, and over just when it's won or the bus
  has gone. A turn takes one minute, and none is taken after the bus.
- Making a life, timing the bus and deciding a turn never loop forever.
- With the usual bus, a player who knows the whole life can win with 15 minutes to spare. There may
  be quicker ways, so this doesn't say that the bus is ever hard to catch.

**A bus that you choose** (src/visit.stet, src/race.stet, src/diary.stet and src/main.stet)
- Until a winter passes, the bus is N minutes after your arrival. His opening takes the first.
- If the game accepts N, a player who knows the whole life can win in that time. That's because it
  checks at every start, and refuses N unless it finds such a win.
- A bus isn't refused as too soon unless it's more than 15 minutes before the keeper's usual one. An
  earlier one may be refused even though it could be caught.
- Whatever N is, a keeper starts in the same way, and gives each move the same turn and reply.

**The winter** (src/talk.stet, src/visit.stet and src/main.stet)
- Coming back passes one winter if the bus was missed. Otherwise it passes none, and doesn't move
  the bus.
- A winter adds 12 to the gauge of each story that's cut off, which fills it, and nothing to any
  other. It takes no turn. His place in each story, how often it was cut off, any flood and his
  hints all stay as they were.
- In every spring, a player who knows the whole life can win with 15 minutes to spare.

**The diary** (src/diary.stet, src/diary_file.stet and src/main.stet)
- In the same version of the game, a diary's text reads back as the very visit that it was made
  from. So the bus is the same, and later moves get the same turns.
- Every save has the fingerprint of the life that was played, and such a diary only opens on a life
  with the same fingerprint. It's refused for its tales only if the fingerprints differ. That
  different lives have different fingerprints, which are SHA-256 hashes, is only tested.
- A diary is only taken up with `--minutes` if it was begun with the same N.
- However FILE has been edited, a visit that's taken up from it was played by the rules: his opening
  first, no move after the bus or a win, and a winter only after a missed bus. That any other file
  is refused and left alone is only tested.
- Coming back writes nothing unless a winter passes. Without `--diary`, no file is opened or
  written.

## What's checked at run time
The bus is timed at each start, and after each winter, by playing that life through. If a fact
couldn't be reached, the game would stop with a panic before its first line. It would do the same if
you asked for a subject that had no way to it. That neither happens is only tested.

A bus that you chose is checked again each time that its diary is read. If no win is found in that
time, the diary is refused.

## What's only tested
- That a life has three facts, each with stories in its way, and that every subject can be reached.
  `slow/every_keeper.sh`, which the gate doesn't run, also starts all 100,000 keepers that the game
  can pick for itself.
- That the printed words match his decisions: a passage really names its subjects, a return is
  announced with the words where he stopped, a recap says that it's one, and "I'll press on" comes
  first in its turn. Whole printed visits are checked, both won and lost, with their endings.
- That the letter after a win has the rest of each half-told story, from the very word, and nothing
  else.
- That nothing printed gives an answer away early, and the gauges and listed words are true.
- That his hints are true as he words them, `wait` always has somewhere to send him in a flood,
  murmuring gets every story told in the end, and a full story soon gets its turn among other full
  ones.
- That the search finds quicker wins than the usual bus is timed by, that its refusal offers the
  least N that's accepted, and that a keeper is picked to suit N.
- That a bad `--minutes` is refused before any diary is made or changed, and that N changes no
  printed word but the times.
- That a newcomer who follows his hints usually wins, and a player who never steers seldom does.
- That every turn and winter is in FILE before it's printed, and that a kill, a power cut, a failing
  disk or a second run loses no printed turn and never damages FILE.
- That a file that's cut short, or isn't a diary, is refused and left alone, and that FILE holds
  none of his words.
- That a diary is refused and left alone once the tales change its keeper's life, and still opens if
  they change only other keepers'. test/changed_tales.sh builds the game with other tales to try it.
- What's printed when you step out, come back, begin a spring or have already won. That includes
  that coming back shows his latest passage, and none that he hasn't reached.
- Reading what you type, which includes that a sentence that interrupts does just what `wait` does.
- That the help warns of every way that a story gets cut off, and the layout.

The anecdotes are plain text in src/tales/, and src/stock.stet says how to write one.
