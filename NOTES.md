# Notes

## Open questions
None.

## Rules that must always hold
1. He never changes the subject out of nowhere. Either he has named the new subject in the story
   he's leaving, or he says that he's going back to something that was cut off.
2. A story that was cut off picks up at the very word where it stopped.
3. He never tells a finished story as though it were new.
4. Whatever I cut off builds up pressure, and bursts out if I leave it long enough.
5. I get a fact only by hearing its story out, and he won't start that story until the ones in its
   way are drained.
6. Every visit can be won before the bus goes.
7. A sentence that counts as an interruption does just what `wait` alone would do.
8. When I interrupt him, he either changes story or tells me that he's pressing on, and never both.

## Other rules
- A life has 21 stories of four passages each. Three hold the facts, and they wait for one, two and
  two others. He names only one such obstacle at a time.
- A gauge is full at 12. In each turn it rises by the number of times that its story has been cut
  off, and by one more unless the player murmurs. It empties when he goes back to the story.
- A burst cuts off the story that he was on, even another flood. A flood lasts until its story ends
  or is cut off.
- He may sum up a finished story, as long as he says that he has told it.
- A finished story's word, when it's listed, gets a recap, which takes a turn and makes the words in
  that story work again.
- A hint gives the last story on a quickest way to a subject, and there may be other ways. If he
  sends the player back to a finished story for a new subject, he says that he has told it.
- When a story ends and the player doesn't steer, he prefers a new story, then one that was cut off,
  then a fact, and then a recap. An interruption with nothing cut off sends him the same way. If
  no story is open either, which can happen when he has named only a fact that waits, he carries on.
- An interruption that leaves him on the same story still takes a minute. He first says "Wait?
  There's nothing to go back to, so I'll press on.", always in those words, as its own paragraph.
- Of a whole sentence he catches the first subject, or else a `wait` or a `stop`, or else the first
  word. A word that means nothing to him still takes a turn.
- A word ends at anything but a letter or a digit. So "Mabel's" names Mabel, and "non-stop"
  interrupts him.
- `quit` ends the visit only if it's the one word on its line. "Quit rambling!" is an interruption.
- The player can lose, by missing the last bus.
- The bus leaves 15 minutes after a player who knew the whole life would finish, going to the
  nearest needed story each time. A fact that comes in the last minute counts.
- Each keeper's bus time, from 46 to 128 minutes, is to stay as it is, though murmuring alone wins
  for 855 of the 100,000 keepers, such as 315.
- After a win, he finishes by letter whatever is still cut off. After a missed bus or `quit`, it
  stays untold.
- The end of the input is the same as `quit`. Winning, losing and quitting all exit with 0.
- If the input isn't a terminal, each move is printed as he understood it, so that the output reads
  as a transcript.
