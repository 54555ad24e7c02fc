# The Dam Keeper Talks

A lonely dam keeper has had no visitor for months, and you need three facts from him before the
last bus goes. He pours out anecdotes from a generated life, and all you can do is slip in a word.
Every story that you cut off builds up pressure, and bursts out later.

    stet build            # writes tmp/main
    tmp/main              # a new keeper
    tmp/main --seed 7     # the same keeper each time

## How to play
He draws breath in the middle of a sentence, and you type a line. Each turn takes a minute.

| Type | And he |
|-|-|
| a word listed under `Words` | drops his story and turns to that one |
| any other subject that's in CAPITALS | carries on, but lets slip which story leads there, or which has to be drained first |
| `mm`, or just Enter | carries on |
| `wait`, or `!` | goes back to the last story that was cut off |
| `notes`, `help` or `quit` | doesn't notice, and no time passes |

Start by asking for one of the things under `Need`. Hear out the stories that stand in its way, cut
through the others, and watch the gauges. When one is full, that story bursts out whatever you say,
and then only `wait` will stop it.

## What's proved
These hold for every life and every move. They're about which passage he tells next (src/talk.stet).
- He changes the subject only to something that he has named in the story he's leaving, or as a
  return to a story that was cut off.
- A story always goes on with its very next passage, however long it was left. No passage is told
  twice, and a finished story only ever gets a recap.
- A story that's cut off gains pressure in every turn. If any are full, the fullest bursts out, and
  nothing bursts before it's full.
- Short of a burst or a flood, he obeys a word for a story that was cut off, or for one that he has
  just named and that waits for no other.
- He doesn't start a story until those that it waits for are finished, and the form gets an answer
  only once its story has been told to the end.

## What's only tested
- That the printed words match those decisions: a passage really names its subjects, a return is
  announced with the words where he stopped, and a recap says that it's one.
- That every subject can be reached, his hints are true, and no story stays cut off for long.
- That every visit can be won. The bus is timed at each start by playing that life through.
- That a newcomer who follows his hints usually wins, and a player who never steers seldom does.
- Reading what you type, the layout, and the endings.

The anecdotes are plain text in src/tales/, and src/stock.stet says how to write one.
