= CHAPEL
gist: how it was put up backwards

They moved the {self} up the hill when they flooded the valley, stone by stone, every stone
numbered. It was beautifully organised. The only mistake was to give the list to {person}, who read
it from

the bottom. So it went up in reverse. You go in by the steeple. The font's {thirty|forty} feet up,
and christenings are done by throwing. We had to stand the vicar on the {thing} just so he could
reach

the crypt. Well, we complained, and a man came from the Ministry, and he walked back as far as the
{place} and had a good long look at it, and we all thought, now we'll get it put right, and instead
he went and

listed it. Grade one. We're not allowed to touch it. It's been very good for attendance, mind,
because nobody has yet found the way out.

= QUARRY
gist: the slowest echo in England

There's an echo at the {self} that's the slowest in England. You shout, and nothing, and you go
home. I went up as a lad with {person}, and shouted something about the headmaster, and it came
back

eleven years later, at his memorial picnic. Clear as a bell. After that people used it for keeping
things. Recipes, mostly. A woman from the {place} put her whole will in it, and the family had to
camp up there until

the Thursday it came through, and a {lorry|tractor|motorbike} went past. So nobody knows who was
meant to have the {thing}. I go up myself most evenings and say a few words. I've been at it ten
years and eleven months, so you'll appreciate that

I'm about to have a great deal of company. I've bought a folding chair. The people in the cottages
are selling up.

= BANDSTAND
gist: the concert that went to sea

The {self} was never fixed down, you know. It was in the estimate, but the money went on the
{thing}. And nobody noticed until the wet summer, when the river came up in the middle of a concert
and the whole band

left. Still playing. They'd been taught never to stop, whatever happened. They passed the {place}
at about {four|six} knots, in the slow movement, with the audience keeping up along the bank,
carrying their

deckchairs, and {person} wading behind with the collecting tin. Three days they were gone. They
reached the coast in the middle of the national championships, and drifted straight past the
judges, and came

second. They lost a mark for being sick. It's back now, on a chain, but when there's rain forecast
you'll see the older players bring sandwiches.

= CREAMERY
gist: the Great Cheese, and where it went

My grandfather was foreman at the {self} when they made the Great Cheese, for the
{Jubilee|Coronation}. Four hundred tons. {person} still has the drawings. It was worked out to the
ounce, and the one thing they hadn't allowed for was

the hill. It went at ten past six in the morning. It didn't go fast, that was the horror of it. You
could walk alongside. It went through the {place} at about the pace of a hearse, and he ran on
ahead and tried to chock it with

the {thing}, which has never been the same shape. And on it went, men taking their caps off, and
into the river, and it lodged at the narrows. And the water began backing up behind it. And a
passing engineer said

'That's not a bad place for one.' They faced it with concrete, naturally. But put your nose to this
wall on a warm day. Go on. It's just coming to its best.

= STATION
gist: the morning that a train came

The {self} was built before the railway, to encourage it. It has a full staff, and it's won Best
Kept {nine|eleven|fourteen} times, there being no trains to make it dirty. I once left the {thing}
in the cloakroom there, and it came back

ironed. And people did use it. You'd buy a return, sit in the waiting room for a fortnight and come
home rested. {person} has been to Scotland that way twice. It all went beautifully until the
morning when, with no warning whatever

a train came. Nobody knows how. There aren't any rails till the far side of the {place}. It stood
there steaming, with the driver looking at a map, and the head porter walked the length of the
platform, white as a sheet, and told him

he couldn't leave that there. There was an inquiry, and the railway apologised. We've had a perfect
record ever since. Not one delay in thirty years.

= LIBRARY
gist: the four hundred murders

I'm barred from the {self}, and not for what you'd think. I was as quiet as anyone. I'd only gone
in out of the rain, with the {thing} under my coat, and I took down a murder mystery and found that
somebody had

torn out the last page. So I wrote one, and pasted it in. And it was so much better that I went on
and did the ones that hadn't been torn. Four hundred books. In every one it turns out to have been
{person}, who

comes in at the end, never having been mentioned, holding a spade. Well, it mounts up. People
started crossing the road. There was an ugly scene at the {place}, and finally the sergeant, who's
a great reader, went round and

got a confession. To all four hundred. Seeing it in print so often, you do begin to wonder. It was
only a caution in the end, as they were mostly in {Egypt|Surrey|the twenties}.

= HOTEL
gist: the sea view, and who did the tide

The {self} advertised a sea view, and we're sixty miles inland. What they did, they pointed the
guests at my reservoir and kept them indoors till it was misty. I got {three|five} pounds a week to
do the tide, and {person} was paid to

be gulls. Twice a day I'd let it down a yard and bring it up again. We salted the shallow end. We
had the {thing} out on a raft, with a lamp on it, being France. And it all went well until we got a
guest who was

a retired admiral. He stood on the terrace for a week with his telescope, not saying a word. Then
he sent for me to meet him behind the {place}, and I thought, this is prison, and he gripped my arm
and said

he'd been forty years on the real one and mine was much better run. He's asked to be buried in it.
I've had to tell him that people drink it.

= TUNNEL
gist: how we came to have two

They dug the {self} from both ends, to meet in the middle. One gang started from here, and the
other from behind the {place}, and after two years they could hear each other quite plainly, and
after three they could hear each other

getting fainter. Nobody liked to say anything. They did have a compass, but it turned out it had
been pointing the whole time at the {thing}. So on they went, and each lot came out at the other's
end, and that's how we came to have

two. Well, the Board had only paid for one, so officially the other is solid rock. I keep my
{potatoes|onions|deckchair} in it. I was in there once when {person} came through with a party of
geologists, and they looked at me, and they looked at the map, and they

went by the map. One of them tapped me with a little hammer. I'm in a textbook now. I'm an
intrusion.
