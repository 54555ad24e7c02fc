# The Dam Keeper Talks

This is a game for the terminal, for people who enjoy a comic monologue. A lonely dam keeper has had
no visitor for months, and you need three facts from him before the last bus goes. He pours out
anecdotes from a generated life, and all you can do is slip in a word. Every story that you cut off
builds up pressure, and bursts out later.

To play, build the game and run it:

    stet build
    tmp/main

Each run picks a keeper, and shows his number. With `--seed 7` you visit keeper 7, who always has
the same life.

## An example
Keeper 7 has to be asked about the DIPSTICK, the CRANK and the PADLOCK. This command types three
moves for you, and `tail` leaves out the greeting and the help. When the input isn't a terminal,
each move is printed after a `>`, as he understood it.

```console
$ printf '%s\n' padlock pruitt wait | tmp/main --seed 7 | tail -n +24
My grandfather was foreman at the CREAMERY when they made the Great Cheese,
for the Coronation. Four hundred tons. PRUITT still has the drawings. It was
worked out to the ounce, and the one thing they hadn't allowed for was—

  | Bus in 61 min. He's on: CREAMERY, 1 of 4 told
  | Need: DIPSTICK, CRANK, PADLOCK
  | Words: PRUITT
> padlock

The PADLOCK? All in good time. It means nothing without the whole story of
CUTHBERT.

—the hill. It went at ten past six in the morning. It didn't go fast, that
was the horror of it. You could walk alongside. It went through the STATION
at about the pace of a hearse, and he ran on ahead and tried to chock it
with—

  | Bus in 60 min. He's on: CREAMERY, 2 of 4 told
  | Need: DIPSTICK, CRANK, PADLOCK (after CUTHBERT)
  | Words: STATION, PRUITT
> pruitt

PRUITT? Well, I wasn't going to, but since you press me.

PRUITT was the last inspector the Board sent before you. Lovely man. Came
for ten minutes, with a form very like that one, and I was just walking him
back as far as the CHAPEL when he happened to ask—

  | Bus in 59 min. He's on: PRUITT, 1 of 4 told
  | Need: DIPSTICK, CRANK, PADLOCK (after CUTHBERT)
  | Cut off: [##..........] CREAMERY
  | Words: CREAMERY, CHAPEL
> wait

All right, all right, there's no need to shout. Back to the CREAMERY. I'd
got as far as "...ahead and tried to chock it with"

—the PADLOCK, which has never been the same shape. And on it went, men
taking their caps off, and into the river, and it lodged at the narrows. And
the water began backing up behind it. And a passing engineer said—

  | Bus in 58 min. He's on: CREAMERY, 3 of 4 told
  | Need: DIPSTICK, CRANK, PADLOCK (after CUTHBERT)
  | Cut off: [##..........] PRUITT
  | Words: STATION, PRUITT

You back away down the path. At the second bend you can still hear him.
```

Asking for the padlock doesn't get you its story, but you learn that Cuthbert's has to be heard
first. `pruitt` works, because it's listed under `Words`, and it cuts off the creamery. `wait` then
sends him back to the very word where he stopped, and now it's Pruitt's gauge that's filling.

## How to play
He draws breath in the middle of a sentence, and you type a line. Each turn takes a minute.

- If you type a word that's listed under `Words`, he drops his story and turns to that one.
- If you type any other subject that's in CAPITALS, he carries on. But he lets slip which story
  leads there, or which one has to be drained first, by hearing it to the end.
- If you type `mm`, or just press Enter, he carries on.
- If you type `wait` or `!`, he goes back to the last story that was cut off. If there's none, he
  turns to a listed word, and with neither, he says that he'll press on.
- `notes` shows what you've learned, `help` shows the moves, and `quit` leaves. He doesn't notice
  these, and no time passes.

Start by asking for one of the things under `Need`. Hear out the stories that stand in its way, cut
through the others, and watch the gauges beside `Cut off`. When one is full, that story bursts out
whatever you say. He's then in flood, and only `wait` will stop him. Each fact comes at the end of
its own story, and goes on your form. You win if you have all three before the bus goes.

You can type a whole sentence. It's an interruption if `wait` or `stop` is any whole word of it, in
capitals or not, so `Oh, wait!` counts and `still waiting` doesn't. He can't know what a sentence
means, so `don't stop` interrupts him too. Other protests, such as `no` and `sorry`, count only as
the first word. A subject anywhere in the line comes before all of these, and `notes`, `form` or
`help` as the first word comes next.

## Keeping a diary
To be able to put a visit down, give it a diary:

    tmp/main --diary dam.diary

Each turn is then saved before it's printed. Quit when you like, and run the same command to go on
from the same word. If you miss the bus, the next run begins the spring. Every story that's cut off
has filled up over the winter, there's a new bus, and all else is as you left it. Once you've won, a
run just shows the form.

## Choosing the bus
With `--minutes N`, the first bus leaves N minutes after you arrive, and his opening takes the first
of them. N is a whole number from 1 to 999. It doesn't change what he says, or a spring's bus. A
diary keeps the bus, so you needn't give `--minutes` again.

Every visit can be won, so the game takes a second or two to look for a way to catch an early bus.
If it finds none, it exits with 2 and tells you the least N that it will accept. That's typically
about 45, and it's 44 for keeper 7. The search often misses the quickest way by a minute or two, and
sometimes by more. Without `--seed`, the game picks a keeper who can be won in the time, so any N
from 30 will do, though the tightest races are nearly always with the same keeper.

## The limits of a diary
A diary's file holds the keeper's number, a fingerprint of his life, any `--minutes` and your moves,
and none of his words. Each run checks that bus and plays those moves again, which takes about a
second for 10,000 winters.

Coming back shows the whole of the latest passage of the story that he's on, in case a kill or a
full disk kept it from you. His reply or recap in such a turn isn't shown again, and nor is a
winning turn that went unprinted, though its answer is on the form.

The game exits with 1 and leaves the file alone if it isn't a whole diary, was saved with a
different life, is another keeper's than `--seed` names, wasn't begun with the `--minutes` that you
give, can't be written, or has been changed by another run in the meantime.

A life is made from the game's stock of tales. If an edit to those gives the keeper a different
life, even by one word, his diary is refused, won or not. Put the tales back and it opens again.
That check has two limits:
- A diary from before there were fingerprints opens unchecked. It's covered from its next save,
  which is its next move or winter, so one that's already won never is.
- A change to the rules goes unnoticed. That, or a change to the search for a quick win, can alter
  the visit in a diary, or get it refused as one that can't be read.

## What's proved
`stet prove` shows that the rules below hold for every life and every move. They're about what he
decides, and stop short of the words that are printed. None of them rules out a panic, which is the
game stopping on a bug. It's only tested that your options and moves reach the proved code as you
typed them, and that a diary's text gets into its file and back out.

**Which passage he tells next** (src/talk.stet)
- He changes the subject only to something that he has named in the story he's leaving, or as a
  return to a story that was cut off.
- A story always goes on with its very next passage, however long it was left. No passage is told
  twice, and a finished story only ever gets a recap.
- He doesn't start a story until those that it waits for are finished.

**Pressure and floods** (src/talk.stet)
- In each turn, a story that's cut off gains as much pressure as the number of times that it has
  been cut off, and one more unless you murmur. So it's full within twelve turns. Its gauge empties
  when he goes back to it.
- If any are full, the fullest bursts out, and nothing bursts before it's full.
- A flood begins only with a burst, and lasts just until its story ends or is cut off.

**What your move does, unless something bursts** (src/talk.stet)
- Outside a flood, he obeys a word for a story that was cut off. He also obeys one for a subject
  that he has named in this story, once the stories in its way are finished.
- After a murmur or any other word, he carries on with his story, unless it has ended.
- `wait` sends him back to the story that was cut off last, even in a flood.
- When his story has ended and you don't steer, or you say `wait` with nothing cut off, he takes
  another if any is open. He prefers a new story, then one that was cut off, then a fact, and then a
  recap.

**When he replies** (src/visit.stet)
- Every move but a murmur either changes his story or gets a reply.
- When you interrupt him, he either changes story or replies that he's pressing on, and never both.
  He gives that reply to no other move, and never while a story is cut off.
- When he replies that he's just coming to a subject, it's in that turn's passage, or later in that
  story, or in the story that he's summing up. When he replies that he has gone past one, it's in an
  earlier passage of that story, and in none from this turn on. That he gives these replies when he
  should, and not another hint, is only tested.

**The form and the bus** (src/visit.stet and src/guide.stet)
- The form has an answer just when its story has been told to the end, and it's that story's answer.
- A visit is won just when every fact's story has been told, and over just when it's won or the bus
  has gone. A turn takes one minute, and none is taken after the bus.
- Making a life, timing the bus and deciding a turn never loop forever.
- With the usual bus, a player who knows the whole life can win with 15 minutes to spare. There may
  be quicker ways, so this doesn't say that the bus is ever hard to catch.

**A bus that you choose** (src/visit.stet, src/race.stet, src/diary.stet and src/main.stet)
- Until a winter passes, the bus is N minutes after your arrival. His opening takes the first.
- If the game accepts N, a player who knows the whole life can win in that time. That's because it
  checks at every start, and refuses N unless it finds such a win.
- A bus isn't refused as too soon unless it's more than 15 minutes before the keeper's usual one. An
  earlier one may be refused even though it could be caught.
- Whatever N is, a keeper starts in the same way, and gives each move the same turn and reply.

**The winter** (src/talk.stet, src/visit.stet and src/main.stet)
- Coming back passes one winter if the bus was missed. Otherwise it passes none, and doesn't move
  the bus.
- A winter adds 12 to the gauge of each story that's cut off, which fills it, and nothing to any
  other. It takes no turn. His place in each story, how often it was cut off, any flood and his
  hints all stay as they were.
- In every spring, a player who knows the whole life can win with 15 minutes to spare.

**The diary** (src/diary.stet, src/diary_file.stet and src/main.stet)
- In the same version of the game, a diary's text reads back as the very visit that it was made
  from. So the bus is the same, and later moves get the same turns.
- Every save has the fingerprint of the life that was played, and such a diary only opens on a life
  with the same fingerprint. It's refused for its tales only if the fingerprints differ. That
  different lives have different fingerprints, which are SHA-256 hashes, is only tested.
- A diary is only taken up with `--minutes` if it was begun with the same N.
- However a diary has been edited, a visit that's taken up from it was played by the rules. His
  opening comes first, no move comes after the bus or a win, and a winter comes only after a missed
  bus. That any other file is refused and left alone is only tested.
- Coming back writes nothing unless a winter passes. Without `--diary`, no file is opened or
  written.

## What's checked at run time
The bus is timed at each start, and after each winter, by playing that life through. If a fact
couldn't be reached, the game would stop with a panic before its first line. It would do the same if
you asked for a subject that had no way to it. That neither happens is only tested.

A bus that you chose is checked again each time that its diary is read. If no win is found in that
time, the diary is refused.

## What's only tested
`stet test --scripts` tries the rules below on chosen and generated visits, so they aren't known to
hold for every one.

**His life and his words**
- A life has three facts, each with stories in its way, and every subject can be reached.
  `slow/every_keeper.sh`, which is run by hand, also starts all 100,000 keepers that the game can
  pick for itself.
- The printed words match his decisions. A passage really names its subjects, a return is announced
  with the words where he stopped, a recap says that it's one, and "I'll press on" comes first in
  its turn. Whole printed visits are checked, both won and lost, with their endings.
- The letter that he sends after a win has the rest of each half-told story, from the very word, and
  nothing else.
- Nothing that's printed gives an answer away early, and the gauges and listed words are true.
- His hints are true as he words them.

**Playing**
- What you type is read as described above, and a sentence that interrupts does just what `wait`
  does.
- `wait` always has somewhere to send him in a flood, murmuring gets every story told in the end,
  and a full story soon gets its turn among other full ones.
- A newcomer who follows his hints usually wins, and a player who never steers seldom does.
- The help warns of every way that a story gets cut off, and the screen is laid out as in the
  example, which test/readme.sh runs.

**A bus that you choose**
- The search finds quicker wins than the usual bus is timed by, its refusal offers the least N
  that's accepted, and a keeper is picked to suit N.
- A bad `--minutes` is refused before any diary is made or changed, and N changes no printed word
  but the times.

**The diary**
- Every turn and winter is in the file before it's printed. A kill, a power cut, a failing disk or a
  second run loses no printed turn, and never damages the file.
- A file that's cut short, or isn't a diary, is refused and left alone, and a diary holds none of
  his words.
- A diary is refused and left alone once the tales change its keeper's life, and still opens if they
  change only other keepers'. test/changed_tales.sh builds the game with other tales to try it.
- The right words are printed when you step out, come back, begin a spring or have already won.
  Coming back shows his latest passage, and none that he hasn't reached.

## Changing the game
The anecdotes are plain text in src/tales/, and src/stock.stet says how to write one. Each module's
tests are beside it, and those that run the whole game are in src/main.tests and src/scenes/.
NOTES.md has the rules that must always hold, and the finer ones that aren't given here.
