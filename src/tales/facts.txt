= PADLOCK
gist: the number that nobody could guess
question: What number opens the PADLOCK on the valve house?
answer: 4172|9035|2868|7314|5529|6081|3947

Now, the {self}. You've earned it. It came set to four noughts, and I thought, that's the first
thing a burglar would try, so I asked {person} for a number that nobody could guess, and was given

four noughts, on the grounds that he'd assume we'd changed it. So I chose my own, and wrote it on
the underside of the {thing}, where it wore off, and then I had it tattooed, but I've put on weight
and it's

gone up. In the end I made it the number of steps from here to the {place}, so I could always go
and count. Have you got your pencil? Is it sharp? That's not very sharp. Well, it's your form. The
number is

{answer}. There. Mind, you don't need it. The door's been off since February.

= LOGBOOK
gist: the countess, the duel and the auditors
question: Where is the LOGBOOK kept?
answer: in the bread bin|behind the cistern|under the stair carpet|in the slow oven|up the flue

Now, the {self}. I've never missed a day. You're only meant to put the water level, but it looked
so bare that I began adding a little about {person}, thinly disguised as a countess, and by the
second year it had

a plot. There's a duel at the {place}. The Board used to send for it every quarter, and then it was
every month, and then I had a telegram from the auditors, reply paid, asking

whether she lives. So I've had to hide it, or they skip ahead. I had it under the {thing} for a
while, but that's the first place anyone looks. Come closer. Closer. I shall only say it once. It's
kept

{answer}. And don't go by the water levels. I've had to alter some, for the pacing.

= SIREN
gist: the code book and the rhubarb
question: What signal on the SIREN means 'run'?
answer: eleven blasts|fourteen blasts|seventeen blasts|twenty-three blasts|thirty-one blasts

Now, the {self}. It used to be one blast for 'run', and that was all it could say, and I thought,
what a waste of an audience. So I worked out a few more. Two for good morning. Three if I wanted
{person} to bring up

marmalade. It grew from there. I could do the cricket. I once got across to the whole valley, at
four in the morning, that I'd had second thoughts about the {thing}, and they all came up in their
nightclothes to

discuss it, with sticks. So there's a code book now, chained up at the {place}, and what with one
thing and another 'run' has slipped down the order a bit. You'll want to get this right, it could
save lives. 'Run' is

{answer}. Count carefully, because one more than that is 'Does anybody want some rhubarb?'

= CRANK
gist: the brass plate and the hymn
question: How many turns of the CRANK shut the sluice?
answer: nineteen turns|twenty-six turns|thirty-eight turns|forty-one turns|fifty-three turns

Now, the {self}. It shuts the sluice, and there was a brass plate saying how many turns, but I'm a
great polisher and it's just a brass plate now. So I got {person} to stand at the bottom and shout
when the water

stopped, and I turned it the wrong way. We met up again at the {place}, some hours later, and had
words. After that I did it by singing. You turn in time to 'Abide With Me', and you stop when you
get to

the bit you don't know. But then I went and learned the rest, and sheared the bolt, and I've had to
wedge it with the {thing}. So last spring I gave in and counted, like a bank clerk. Are you ready?
You look ready. It's

{answer}. And then a kick. The kick's not official, so put that in pencil.

= DIPSTICK
gist: the day that something tugged it
question: How deep is the water, by the DIPSTICK?
answer: sixty-two feet|sixty-nine feet|seventy-four feet|eighty-one feet|eighty-eight feet

Now, the {self}. Ninety feet of best ash, and it takes me and {person} to get it round a corner.
You row out, you put it down till it touches, and you read it off. I'd had some very steady
figures, until the day it was

tugged. Twice. And it came up with a note on it, asking me to stop. I've never gone into that. I
just moved over a bit, nearer the {place}, and put it down there, and what I got was

four feet. I'd rung the Board and had the city's baths cancelled before I found I'd been measuring
to the top of the {thing}. So I did it again this morning, with my glasses on, and you can tell
them from me that it's

{answer}. That's at the wet end. They've never asked about the other.
