# Reviews

## 2027-01-09, at 7631421 (after `--minutes`)
**No bug found.** Four gaps that README.md or NOTES.md already names are listed below for the owner.

### What I tried
- 750 random visits on the built program, against a separately written model of the rules: about
  74,000 turns and 740 winters, with the usual bus, early ones and 999, stepping out as they went.
  The times, gauges, listed words, returns, recaps and endings all agreed.
- `--minutes` at and past each limit, in odd spellings, with and without `--seed`, and against a
  diary begun with another N. The largest and smallest seeds, through a diary.
- A diary cut short at every byte, doubled, edited, deleted or replaced during a run, shared by two
  runs, reached through links, and used as the game's own input or output. Also 300 kills, and
  10,000 winters (under 2 s). No printed turn was lost, and no diary was damaged.
- Sentences, other alphabets and bad bytes as moves, and a real terminal.
- A wider search of my own for quick wins, with those that beat the game's played on the program.

### For the owner to decide
1. **An N that can be won is often refused.** `--seed 27 --minutes 45` exits with 2 and says
   "--minutes has to be at least 50, to leave time to win". That's untrue: with `--minutes 50`, these
   moves, one to a line, catch the bus with 5 minutes to spare.

       hilda mm mm mm station mm mm bandstand mm helmet wait mm parrot mm mm mm mm pruitt chapel
       mm mm logbook banana mm logbook pruitt chapel library mm mm mm mm wait mm fenwick siren mm
       crank mm mm mm siren mm mm

   I beat the refusal's N for 42 of keepers 0 to 99: by 1 or 2 minutes for 39, and by 5 at most. The
   ticket allows these Ns, and rule 6 doesn't forbid them. It takes near-perfect play to miss them.
2. **Every short race is refused.** The ticket says that N runs from 1 to 999, but
   `--seed 7 --minutes 30` exits with 2, as does any N under 30 without `--seed`. Keepers 0 to 99 need
   from 33 to 55. Without `--seed`, 23 of 24 runs at 32 or 34 minutes got keeper 22717. This is the
   open question in NOTES.md, and allowing a bus that can't be caught would settle item 1 too.
3. **A change to the tales alters old diaries without warning.** In a throwaway copy, I added one
   anecdote to src/tales/things.txt. It took up a diary of keeper 7 as if nothing had changed, with
   `Bus in 55 min.` where the committed game says 54. Nothing in a diary says which tales it's for.
4. **A turn that's saved but not printed is never shown.** That happened in 55 of 300 kills during
   piped play, and it happens with `--seed 7 --diary FILE > /dev/full`. The next run gives only that
   passage's last seven words. A player at a terminal would seldom meet it.

## 2027-01-09, at 0a50daa (a second look, where the review above didn't)
**One small bug**, in a hint. The four items above are still for the owner, and I add none.

### The bug
**He says "I'm just coming to that" of a subject that he has already passed, and doesn't come to it.**
- **Input:** `--seed 54`, then `dipstick`, `mm`, `dipstick`, `mm`, one to a line. The third move asks
  for a fact just as he's about to finish the story in its way.
- **Right answer:** a reply that's true, since README.md says that "his hints are true as he words
  them". Elsewhere this one means that the subject comes up if I let him go on with his story.
- **What it did:** he says "The DIPSTICK? I'm just coming to that, if you'd let me speak." But he
  named it in the passage before, and the story ends without it. When I let him speak, he turns to
  the TUNNEL, and DIPSTICK drops off `Words`. If I keep murmuring, the bus goes 60 minutes later, and
  he still hasn't started that story. Saying `dipstick` as the fourth move starts it at once.
- **How much it matters:** not much here, since the same turn also prints "Try him on the DIPSTICK
  again", which is right. That line is missing unless I've asked before and been told of that
  obstacle, as with `--seed 190` and `mm logbook mm bandstand mm bandstand dipstick`. Murmuring on
  from there reaches DIPSTICK 43 minutes later. In random play, 107 of 2,226 such replies were about
  a subject that he had passed.

### What I tried
- The printed words of 2,000 random visits (200,000 turns), checking hints, quoted last words,
  recaps and changes of subject against what he'd really said. Only the hint above was untrue.
- The game from before `--minutes` (90af4eb) against this one: 300 diaries handed from old to new,
  with 351 winters. Every output and diary matched, byte for byte. So did all 22 given cases.
- NOTES.md's figures, on all 100,000 keepers. The usual bus is 46 to 128 minutes off, and murmuring
  wins for 855. An exhaustive search of my own model found no win in under 30 minutes.
- Failed syncs, writes and renames, and signals during a save, injected into the built program. No
  printed turn was lost. A signal can leave a hidden `.saving~` file beside the diary.
- Odd diary paths (255 bytes, not UTF-8, looping and dangling links), closed standard streams, deeply
  nested and 300 MB files as diaries, and 10 MB lines as moves. None panicked or was slow.
- Not tried: a diary that the player may not write, since I ran as root.
