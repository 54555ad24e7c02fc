# Notes

## Open questions
- SPEC.md doesn't say whether the player can lose. Steering would be pointless if waiting always
  worked, so there's a last bus to catch.
- SPEC.md doesn't say whether he may go over a finished story at all. Here he may sum one up, as
  long as he says that he has told it.

## Rules that must always hold
1. He never changes the subject out of nowhere. Either he has named the new subject in the story
   he's leaving, or he says that he's going back to something that was cut off.
2. A story that was cut off picks up at the very word where it stopped.
3. He never tells a finished story as though it were new.
4. Whatever I cut off builds up pressure, and bursts out if I leave it long enough.
5. I get a fact only by hearing its story out, and he won't start that story until the ones in its
   way are drained.
6. Every visit can be won before the bus goes.
