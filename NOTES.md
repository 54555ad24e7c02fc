# Notes

## Open questions
None.

## Rules that must always hold
1. He never changes the subject out of nowhere. Either he has named the new subject in the story
   he's leaving, or he says that he's going back to something that was cut off.
2. A story that was cut off picks up at the very word where it stopped.
3. He never tells a finished story as though it were new.
4. Whatever I cut off builds up pressure, and bursts out if I leave it long enough.
5. I get a fact only by hearing its story out, and he won't start that story until the ones in its
   way are drained.
6. Every visit can be won before the bus goes.
7. A sentence that counts as an interruption does just what `wait` alone would do.
8. When I interrupt him, he either changes story or tells me that he's pressing on, and never both.
9. However often I step out and come back, each move gets just the turn that it would have got had I
   stayed.
10. A winter makes him forget nothing, and skip nothing.
11. Every spring can be won before its bus goes.
12. Every turn and every winter is in the diary before it's printed. A kill loses no printed turn,
    and never leaves the diary damaged.
13. A diary shows no answer or passage that he hasn't told. An edited one is either refused or is a
    visit that could really have been played.
14. A diary that's refused or won is left untouched. Without `--diary`, no file is touched.
15. Until the first bus goes, the same keeper says the same things to the same moves, whatever
    `--minutes` is.
16. Stepping out and coming back never moves the bus.
17. When he says that he's just coming to a subject, he names it in that turn or later in that
    story. When he says that he has gone past it, he has.
18. A diary that was saved with a fingerprint of its keeper's life never opens on a different life.
    Every save writes one.
19. Coming back always shows me his latest passage, unless I've won, and never one that he hasn't
    reached.

## Other rules
- A life has 21 stories of four passages each. Three hold the facts, and they wait for one, two and
  two others. He names only one such obstacle at a time.
- A gauge is full at 12. In each turn it rises by the number of times that its story has been cut
  off, and by one more unless the player murmurs. It empties when he goes back to the story.
- A burst cuts off the story that he was on, even another flood. A flood lasts until its story ends
  or is cut off.
- He may sum up a finished story, as long as he says that he has told it.
- A finished story's word, when it's listed, gets a recap, which takes a turn and makes the words in
  that story work again.
- A hint gives the last story on a quickest way to a subject, and there may be other ways. If he
  sends the player back to a finished story for a new subject, he says that he has told it.
- If that way is the story that the turn leaves him on, he's "just coming to" a new subject that's
  in the turn's passage or recap, or later in the story. Otherwise he says "I've gone past that. Ask
  me again.", even if the words that he quotes on a return name it. Both go into the notes.
- When a story ends and the player doesn't steer, he prefers a new story, then one that was cut off,
  then a fact, and then a recap. An interruption with nothing cut off sends him the same way. If
  no story is open either, which can happen when he has named only a fact that waits, he carries on.
- An interruption that leaves him on the same story still takes a minute. He first says "Wait?
  There's nothing to go back to, so I'll press on.", always in those words, as its own paragraph.
- Of a whole sentence he catches the first subject, or else a `wait` or a `stop`, or else the first
  word. A word that means nothing to him still takes a turn.
- A word ends at anything but a letter or a digit. So "Mabel's" names Mabel, and "non-stop"
  interrupts him.
- `quit` ends the visit only if it's the one word on its line. "Quit rambling!" is an interruption.
- The player can lose, by missing the last bus. With a diary, that ends with `TO BE CONTINUED`, and
  the next run begins the spring. Any number of buses may be missed.
- A winter adds 12 to each story that's cut off, even past a full gauge, so the fullest still bursts
  first. It isn't a turn, and changes nothing else but the bus.
- The usual bus leaves 15 minutes after a player who knew the whole life would finish, going to the
  nearest needed story each time. A fact that comes in the last minute counts. A spring's bus is
  always timed in the same way, from where he stands once the winter has filled the gauges.
- Each keeper's usual first bus, from 46 to 128 minutes after his opening, is to stay as it is,
  though murmuring alone wins for 855 of the 100,000 keepers, such as 315.
- With `--minutes N`, the first bus leaves N minutes after the player arrives, and the opening takes
  the first. An N that isn't a whole number from 1 to 999, or in which the game finds no way to win
  a new visit, prints nothing on standard output, names `--minutes` on standard error, touches no
  diary, and exits with 2. The search needn't find the very quickest way, so its error says only
  `--minutes: no way was found to win in 45, but 50 will do`, with the least N that's accepted.
- With `--minutes` and no `--seed`, the game picks a keeper who can be won in that time. The tighter
  the race, the fewer there are to pick from.
- After a win, he finishes by letter whatever is still cut off. After a missed bus or `quit`, it
  stays untold, unless a diary keeps it for the next run.
- A win after one or more winters says how many it took.
- A run on a diary that's won prints only the title, the form and `THE END`, and reads no moves.
- The end of the input is the same as `quit`. Winning, losing and quitting all exit with 0.
- A diary is refused if it can't be read whole, if `--seed` names another keeper, or if it can't be
  made. So it is, in any season and after a win, if `--minutes` is given and the visit wasn't begun
  with that very N, even if N is the keeper's usual time. That prints nothing on standard output,
  names the file on standard error, and exits with 1. A later write that fails stops the game in the
  same way. If the disk also fails to undo that write, the error says that the diary may hold a turn
  that wasn't printed.
- A diary whose keeper now has a different life is refused in that way too, with "the tales have
  changed since it was saved", before its bus, its moves, `--seed` or `--minutes` are looked at.
  Editing its keeper's number or its fingerprint gets the same refusal.
- If something else changes the diary during a run, such as a second run, the next move is refused
  as a failed write is. If the diary is deleted, the next move writes it again.
- Coming back, in spring too, shows the latest passage told of the story that he's on, even if that
  story is finished or the last turn was a recap. It follows `He'd got as far as this:`, with its
  dashes, and is indented as the letter is. It takes no time, and changes nothing in the visit.
- If the input isn't a terminal, each move is printed as he understood it, so that the output reads
  as a transcript.
