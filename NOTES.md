# Notes

## Open questions
None.

## Rules that must always hold
1. He never changes the subject out of nowhere. Either he has named the new subject in the story
   he's leaving, or he says that he's going back to something that was cut off.
2. A story that was cut off picks up at the very word where it stopped.
3. He never tells a finished story as though it were new.
4. Whatever I cut off builds up pressure, and bursts out if I leave it long enough.
5. I get a fact only by hearing its story out, and he won't start that story until the ones in its
   way are drained.
6. Every visit, and every spring, can be won before its bus goes.
7. When I interrupt him, by `wait` or by a sentence that counts as it, the same thing happens: he
   either changes story or tells me that he's pressing on, and never both.
8. When he says that he's just coming to a subject, he names it in that turn or later in that story.
   When he says that he has gone past it, he has.
9. Until the first bus goes, the same keeper says the same things to the same moves, whatever
   `--minutes` is.
10. However often I step out and come back, the bus doesn't move, and each move gets just the turn
    that it would have got had I stayed.
11. Coming back always shows me his latest passage, unless I've won. Neither that nor the diary
    shows an answer or a passage that he hasn't reached.
12. A winter makes him forget nothing, and skip nothing.
13. Every turn and every winter is in the diary before it's printed. A kill loses no printed turn,
    and never leaves the diary damaged.
14. However a diary has been edited, it's either refused or is a visit that could really have been
    played. Every save holds a fingerprint of the keeper's life, and a diary that has one never
    opens on a different life.
15. A diary that's refused or won is left untouched. Without `--diary`, no file is touched.

## Other rules
**His stories**
- A life has 21 stories of four passages each. Three hold the facts, and they wait for one, two and
  two others. He names only one such obstacle at a time.
- A gauge is full at 12. A winter adds its 12 even to a full one, so the fullest still bursts first.
- A burst cuts off the story that he was on, even another flood.
- A finished story's word, when it's listed, gets a recap, which takes a turn and makes the words in
  that story work again.

**His replies**
- A hint gives the last story on a quickest way to a subject, and goes into the notes. There may be
  other ways. If he sends the player back to a finished story for a new subject, he says that he has
  told it.
- If that way is the story that the turn leaves him on, he's "just coming to" a new subject that's
  in the turn's passage or recap, or later in the story. Otherwise he says "I've gone past that. Ask
  me again.", even if the words that he quotes on a return name it.
- An interruption can leave him on the same story, as when he has named only a fact that waits. It
  still takes a minute, and he first says "Wait? There's nothing to go back to, so I'll press on.",
  always in those words, as its own paragraph.

**Typing**
- Of several subjects in a sentence, he catches the first. If it has no subject, `wait` or `stop`,
  he catches its first word. A word that means nothing to him still takes a turn.
- A word ends at anything but a letter or a digit. So "Mabel's" names Mabel, and "non-stop"
  interrupts him.
- `quit` ends the visit only if it's the one word on its line. "Quit rambling!" is an interruption.
  The end of the input is the same as `quit`.

**The bus and the endings**
- The usual bus leaves 15 minutes after a player who knew the whole life would finish, going to the
  nearest needed story each time. A spring's bus is timed in the same way, from where he stands once
  the winter has filled the gauges. A fact that comes in the last minute counts.
- An N for `--minutes` that's out of range or too soon prints nothing on standard output, names
  `--minutes` on standard error, touches no diary, and exits with 2. If it's too soon, the error
  says only `--minutes: no way was found to win in 45, but 50 will do`.
- After a win, he finishes by letter whatever is still cut off. After a missed bus or `quit`, it
  stays untold, unless a diary keeps it for the next run.
- With a diary, a missed bus ends with `TO BE CONTINUED`. Any number of buses may be missed, and a
  win after one or more winters says how many it took.
- Winning, losing and quitting all exit with 0.

**The diary**
- Coming back, in spring too, shows the latest passage even if its story is finished or the last
  turn was a recap. It follows `He'd got as far as this:`, with its dashes, and is indented as the
  letter is. It takes no time, and changes nothing in the visit.
- A run on a diary that's won prints only the title, the form and `THE END`, and reads no moves.
- A refusal of a diary prints nothing on standard output, and names the file on standard error.
  Another life is refused with "the tales have changed since it was saved", before the diary's bus,
  its moves, `--seed` or `--minutes` are looked at, and so is an edit to its keeper's number or its
  fingerprint. An N that the visit wasn't begun with is refused in any season and after a win, even
  if N is the keeper's usual time.
- A write that fails during a run stops the game as a refusal does, and so does the next move after
  anything else has changed the diary. If the disk also fails to undo a write, the error says that
  the diary may hold a turn that wasn't printed. If the diary is deleted, the next move writes it
  again.
