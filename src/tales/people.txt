= MABEL|ENID|DORIS
gist: the quarrel and the cardigan

My sister {self} has not spoken to me for {nineteen|twenty-two|twenty-six} years. She used to come
up on Sundays to do it. It began over which of us was to have the {thing}, when I said, quite
lightly, that she had

the arms for it. Nothing more. Since then it's all gone through {person}, who carries the remarks
between us and has, I found out, been improving them. I sent word that her gutters wanted seeing
to, and what she got was

that I thought of her often. Well, she was livid. She had me meet her at the {place}, and she stood
there in her good coat, not speaking, for two hours, and at the end of it she pushed into my hand

a cardigan. Her own knitting, with one sleeve a foot longer than the other. There was a label
pinned on. It said, 'You have the arms for it.' I've got it on now. It's the warmest thing I own.

= PRUITT|GRIMSHAW|TIBBS
gist: the inspector who stayed till summer

{self} was the last inspector the Board sent before you. Lovely man. Came for ten minutes, with a
form very like that one, and I was just walking him back as far as the {place} when he happened to
ask

how I was keeping. Well, I told him. That was the Tuesday. By the Friday he'd stopped looking at
his watch, and by Lent he had his own mug and was helping me get the {thing} up the stairs. His
wife sent on

his summer things. In the end {person} got him out, in {a laundry basket|a roll of carpet|a milk
churn}, while I was drawing breath. I bear no grudge. I had a card from him at Christmas, from the
place he's gone to live, which is

a monastery. One of the silent ones. He says he thinks of me every day, and that it's been a great
help to him in his vocation.

= VERA|IRIS|MAUD
gist: the proposal, or as much of it as there was time for

I very nearly proposed to {self}. I had the ring, I had the trousers, and I'd had {person} go over
the speech and take out the statistics. I got down on one knee at ten past two, and I began, as you
would, with

some background. By {four|five|dusk} I'd reached my schooldays. She sat on the {thing}, there being
no chair, and she was very good, she only dropped off twice, and I was within a decade of the point
when she said

'Yes.' Just like that. And I said, 'Let me finish.' Well, she waited till the spring, to be fair to
her, and then she married a man from the {place} who'd put it to her in

four words. Four! Where's the context? They've been happy for thirty years, on no information at
all. I still have the rest of the speech. It picks up a good deal towards the end.

= OBADIAH|SILAS|EZRA
gist: the old keeper and his knee

Old {self} was keeper before me, and taught me all I know. Forty years on this wall and he never
once looked at the water. Didn't hold with it. He'd sit with his back to it, facing the {place},
and tell the level by

his knee. A twinge, rising. An ache, falling. Both at once, send for {person}. Those readings are
in the national records. {Three|Four|Six} towns were planned around them. And then one winter he
went into hospital and came out with

a new one. Steel. Never felt a thing. So the figures showed a drought, in the wettest March on
record, with the {thing} floating past my bedroom window, and a minister came on the wireless and
told us all to

share a bath. They gave the old man a medal for spotting it so early. I do it properly now, of
course, with instruments. But I ring him up after, to check.

= MACKAY|FENWICK|LOMAX
gist: the doctor and the week of silence

{self} is my doctor, and she once prescribed me a week's silence. I'd only gone in about my foot,
having dropped the {thing} on it. I asked her what silence would do for a foot, and she said it
wasn't

for me. Well, I'm a good patient. I did the whole week with a slate. And when the slate wore out I
carried on along the wall, and down the road, and by Thursday I'd chalked my way to the {place},
where

people were coming by coach to read it. {person} did teas. A man from a university said it was the
most important thing to happen to the novel since the war, and he'd just gone to fetch his camera
when

it rained. {Seven|Nine|Eleven} miles of it, down the drain. It all ends up in the reservoir, you
know, so they've had it in the city, one way or another. They say it furs the kettles.

= CUTHBERT|NORRIS|WILFRED
gist: the weir, and the nine days' war

{self} keeps the weir downstream, and calls it a dam. It's four feet high. I've seen a duck go up
it. He came right out with it once at the {place}, in front of people, he said, 'Speaking as one
dam keeper to another,' so I went home and

turned him off. The whole river. Nine days he sat there keeping a wall. He hit back by kidnapping
the {thing}, and sent me a photograph of it with that morning's paper, and a note that said

'Water, or else.' So we had talks, with {person} in the chair, and it was agreed that I'd give him
his river back. Nobody thought to put down how fast. So I let him have all nine days of it on

the Monday. He keeps a very nice weir now, about {two|three|five} miles further down than it was.
We exchange cards. I address his to 'The Step'.

= AGNES|HILDA|OLIVE
gist: my aunt and the man on the other side

My aunt {self} was a medium, but she could only get the living. She'd go under in the front room,
with the curtains drawn and both hands on the {thing}, and after a lot of moaning she'd get through
to

a man in {Kettering|Goole|Nuneaton}. Name of Dennis. People came hoping for their late husbands and
got Dennis, wondering what colour to do the fence. And you did get caught up in it. {person} never
missed a week, and wept openly when

he went with the green. Then one August who should turn up at the {place}, on a walking holiday,
but Dennis. Forty people he'd never seen in his life, asking after his back. And my aunt took one
look at him and said

he was nothing like. He died in the end, at a good age, and she never heard from him again.

= ALBERT|CYRIL|STANLEY
gist: the postman and the registered letters

{self} is the postman, and he's not been up since the clocks changed. He used to come to the door.
Then he took to leaving things at the gate, and then at the {place}, and lately he's been sending
them up by

catapult. He's very accurate. I had the {thing} back from the menders that way. So I thought, I'll
have you, and I started posting myself letters, registered, so that he'd have to stand there while
I

signed. I've a long signature, when I want. I got him through the whole of my {appendix|national
service|tonsils} on one envelope. But he took advice from {person}, and went to a solicitor, and
he's now legally entitled to

sign as me. He opens them too, to save time. And do you know, last month he answered one. Three
pages. It's the nicest letter I ever had from myself.
