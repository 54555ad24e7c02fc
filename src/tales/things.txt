= GOOSE
gist: how she came to be my manager

The {self} is on the staff, you know. It's a clerical error. She wandered in on the day of the
census, and {person}, who was doing the forms and didn't like to ask, put her down as

Assistant Keeper. Well, she's never been late and she's never put anything in writing, so naturally
she's got on. They sent her on a course. She bit the Chairman on his visit to the {place}, and it
was minuted as

leadership. She's been over me since {April|last spring|the reorganisation}. She has the office,
and the use of the {thing}. I had to go in and sit on the low chair for my appraisal, and she
looked it over for a long while, and then she

ate it. Which they tell me is a 'satisfactory'. I don't complain. She's the first manager I've had
who takes an interest in the water.

= TUBA
gist: the answer from across the water

I took up the {self} for company. I had it off {person}, who said it was a sociable instrument, and
I'd sit out on the wall at dusk and play the one note I had. And on the ninth evening, from away
across the water

something answered. Same note. All that autumn we kept it up, and it was the deepest understanding
I've ever had with anyone. I bought a tie. I set off round by the {place}, with my heart going like

a pump, and the {thing} done up in ribbon as a present. I followed the sound across two fields, and
there in the moonlight, with great dark eyes, and every bit as disappointed as I was, stood

a cow. We didn't speak of it. But we'd both put in a lot of time, so we've kept it going.
{Tuesdays|Mondays} and Fridays. She's the better sight-reader.

= MARROW
gist: the varnish and the new judge

The {self} won first prize at the show {eight|nine|twelve} years running. The same one. I varnish
it. It winters in the spare bed, and every August I wheel it down to the {place} with a bit of
fresh soil on it, and

look surprised. Well, last year there was a new judge, and I saw {person} have a word in his ear,
and he came down the tent with a knife. I offered him money. I offered him the {thing}. But he put
the blade in, and

it snapped. So he sent for a saw, and that went too, and by teatime they'd had the fire brigade at
it. And the committee came out and said that in all conscience they could no longer accept it as a
vegetable, and they were

moving it to Woodwork. Where it won. The judge said he had never seen such attention to detail,
and asked how I'd done the slug.

= WARDROBE
gist: six years on the stairs, and who was in it

The {self} was stuck on my stairs for six years. I was bringing it up with {person}, and we got it
to the turn, and I said, 'Your end,' meaning my end, and it went in like a cork. So from then on
the only way to bed was

through it. In at the doors and out by a panel at the back. It was very handy, you arrived
undressed. I kept the {thing} in there, and a flask. And one night I'm going through as usual, and
I part the coats, and there's

a man. Sitting on the shoes. He said he'd been visiting a lady over by the {place}, some years
before, and her husband had come home, and then there'd been {a sale|an auction}. And he'd not
liked to come out until he was sure that

it had blown over. I said I thought it had. He took the other end, and we had it up in two minutes.
I miss him, really. I'd always thought it was the pipes saying good night.

= BAROMETER
gist: my years of self-improvement

The {self} has said 'Change' since the day I got it. I won it in a raffle at the {place}, and I
hung it in the hall, and I'd tap it every morning, and it said 'Change', and after a year or two I
began to take it

personally. So I grew a moustache. 'Change.' I gave up sugar, I turned {Methodist|Liberal|vegetarian},
I apologised to {person}. I learned to say 'I may be wrong.' And still, tap tap, 'Change', till one
day I stood there in my pyjamas and shouted, 'What do you

want from me?' And I threw the {thing} at it. And the back came off, and there's no works in it at
all. Eleven years I'd been improving myself for a picture of a needle. So I went straight out and

changed back. It only took the afternoon. People said how well I was looking.

= TANDEM
gist: the best listener I ever had

I bought the {self} in a hopeful spirit, and I did once get somebody on the back of it. It was
{person}. We set off for a week's touring, and I said over my shoulder, just to pass the time, that
there was more to

{concrete|gravel|silt} than people think. And I've never had such a listener. Two hundred miles,
and not one interruption. I did think the hills were hard, but I booked two rooms every night, and
it wasn't till I was coming home past the {place} that

I looked round. And there was the {thing}, strapped to the saddle, in a hat. The swap had been made
at the first traffic lights. It must have been planned for weeks. People ask if I was hurt, and I
was, for a bit, but

we went again the next year, just the two of us. The Lakes. You don't throw away a thing like that.

= PARROT
gist: the night that I overheard myself

I got the {self} so as to have somebody to talk with. Two hundred words, some of them
{Portuguese|Welsh|actionable}. It had been at the {place} for years, and they said it never
stopped. And I brought it home, and after a month with me all it said was

'Mm.' Now and again, 'Did you?' I had {person} up to look at it, who said it was perfectly well, it
just couldn't find a gap. Then one night I came down for a glass of water, and it was sat in the
dark, telling the {thing}

all about my hernia. In my voice. Word for word. I stood behind the door for three hours, and I'd
never heard myself before, you see, not from the outside, and it came over me like cold water that

it's a marvellous story. I'd no idea. I went in and asked it to do the bit with the matron again.

= HELMET
gist: five weeks behind glass

The diving {self} is Board issue, and I've only had it on the once. I was meant to go down and look
at the drain. It was screwed on for me by {person}, who then went for lunch, and it turned out that
the spanner was

in the other trousers, and the trousers were in {Leeds|Hull|Canada}. Five weeks I had it on. I took
soup through the hose. I went to a funeral in it, and had to be wiped. And one day I'm stood
outside the {place}, keeping still because of the weight, and somebody

put a coin in me. Then they all did. They thought I was for the lifeboats. A man leaned the {thing}
against me. I was explaining the whole time, but you can't hear a word through the glass, and by
the time they got it off I'd raised

four hundred pounds. The village got up a petition, after, to have it put back on, and I thought
that was nice. They do love the lifeboats.
