# The Garden Says No

This is a web page where you watch a colony of leafcutter ants learn which leaves harm their fungus,
and sometimes learn it wrong. The ants carry pieces of colored leaves home. They can't tell a
harmful leaf from a good one, but hours later the fungus can. Gardeners blame whatever was recently
added to a failing patch, the suspicion spreads from ant to ant and through the refuse heap, and a
river of leaves dries up. It may be an innocent river that arrived in bad company. In time the
colony forgets, and tries again.

## Running it

You need Stet, and a browser that has WebGPU. The page has been tried only in Chromium. Run this in
the project's folder, and open http://127.0.0.1:8080.

    stet run

### An example: find the real culprit

1. Open the page, and leave it alone. It's noon on Day 1, and an hour takes ten seconds. The rose
   bush at the top right has turned harmful, and the amber below it is innocent.
2. Watch "The story so far" in the panel. After 30 seconds, at 15:00, it says "Patch 3 is failing,
   and the gardeners blame amber. No amber bush is harmful."
3. Press P to pause, and click "See the complaint" on that entry. This card opens:

       Patch 3   Complaint of Day 1, 15:00
       Was failing. Blame: amber 39%, azure 36%, rose 25%, lime 2%
       Amber, azure and lime had nothing harmful there, but Rose 1 had.

       Bush      Fragments   Last 5 h   Harmful
       Amber 1          21         21         0
       Azure 1          19         19         0
       Rose 1           13         13        13
       Lime 1            2          1         0

The amber had sent the most fragments, so it took the most blame. All the harmful ones were Rose
1's.

You can also plant bushes of five colors, and spoil or cure them. Only you can see a harmful bush's
spots. Stones across a trail send a river to another gate, and so change its company. You can follow
an ant to read what she suspects, and inspect a patch or a bush to see what feeds what. In a mystery
the spots are hidden, and you find the harmful bush by watching. You can zoom, pan, pause and fast
forward, and all of this works by keys too. The Guide button explains the keys and the signs.

## What's proved, and what's only tested

    stet prove    # takes a minute or two
    stet test     # needs Chromium, and takes up to twenty minutes

It's proved that no piece of leaf is lost or invented, that a patch sickens only from harmful
leaves, and that an aversion comes only from the garden or by contact, and fades. It's also proved
that a card's counts are right, and that no button loses your changes without a yes. The compiler
checks that the ants' code can't read whether a leaf is harmful.

The proofs cover how the world runs and how figures are worked out, but not what you see. That the
page gets those figures unchanged, and shows them, is only tested. So are the ants' walking and
their trails, the tools, the keys, the mystery, the layout and the picture.

The proofs know that an ant has reached the spot that she was making for, but not that this spot is
on her leaf, her patch or the heap. That's *audited* by a test which compares every tick with the
last, in the opening and in 200 poisoned colonies that a viewer meddles with at random.

The picture's tests look for each kind of thing where the world says it is, but nothing checks the
ferns, the fireflies or the twigs. It has only been drawn by a software GPU, so its frame rate on a
real one hasn't been measured.

The rest of this file gives each rule, and how it's checked. Whatever isn't called proved or checked
is at most tested. A *tick* is a twentieth of a second, and the land is 192 *units* wide. A leaf's
*sap* is whether it's harmful. What's *sealed* can be read only by the code that package.stet names.

## The garden's rules

**Every fragment matches its cut, and is carried, dropped, in the garden or discarded.**
- Proved: a fragment has its leaf's color, its bush's sap, and exactly the area that its leaf lost.
  Areas come from a table of each leaf's pieces. On every tick the bushes lose just the area that's
  cut, and gain only a new leaf for each that's stripped. The areas carried, dropped, in the garden
  and discarded always add up to all that was ever cut.
- Proved: picking a fragment up or setting it down changes neither it nor any other. Neither time
  nor the viewer moves any area between those four, so a fragment that rots still counts as dropped
  or discarded. An ant who has a load is bound for home, a patch or the heap.
- Proved: an ant picks a dropped fragment up only within a unit of her jaws, and never a color that
  she shuns. From a patch she takes only what's within 2.2 units of her and five hours old, though
  a gardener may weed a failing patch of anything that near. Nothing is taken from the heap.
- Checked by the compiler: an ant makes a fragment only by cutting, rots none, and makes no sap.
- Checked on every call: no ant cuts a stripped leaf, takes a second load, or sets down one that she
  hasn't got. That would be a panic, and the proofs say nothing of a tick that panics.
- Audited: an ant stands on the piece that she cuts, and a load lands on the heap, or on its patch
  or within half a unit of the rim.
- Only tested: foragers do pick dropped fragments up, gardeners do weed, a fragment rots after 45
  seconds, and the table agrees with the leaves' shapes. A fragment on its way home is drawn as
  large as its gap. It's drawn smaller once it's pulp: in the garden, on the heap and on the way
  there.

**A patch sickens hours after it's fed harmful leaves, and blames whatever is recent.**
- Proved: once a second, each patch responds to the fragments that lie in it. It gets sicker only
  while it holds a *ripe* one, which is a harmful one that has lain there for two and a half hours.
  With 25 of those it keeps getting sicker until it can get no worse, and with none it mends. It
  can dwindle, but never dies out.
- Proved: only a failing patch has any blame. Each color's is its share of the *recent* fragments,
  those added in the last five hours, counting fewer than 20 as 20. Shares are rounded up, so they
  can add up to over 100%. Two failing patches that got the same colors at the same times blame
  alike, whichever leaves are harmful.

**No ant can detect a harmful leaf, how sick a patch is, a fragment's bush, or a rumor's source.**
She can tell whether a patch is failing, even from across the nest.
- Checked by the compiler: all four are sealed. Only the fungus and the viewer's code may read a
  sap, and no ant's turn can try a leaf on a fungus. Only the fungus and its picture may read a
  patch's sickness, bulk and look, and a tick reads them only to update them and to say whether the
  patch is failing. Only the viewer's code may read the other two, and no tick does.
- Only tested: until a patch fails, a world with a harmful bush moves exactly as one without it. The
  ants do just the same in a twin world where the same patches are failing, but each has another
  sickness, bulk and look. They also do in one whose fragments' bushes and rumors' beginnings are
  shuffled every second.

**A bush becomes harmful or wholesome only by your hand, or as a garden is set up.**
- Proved: after a tick, or any one ant's turn in it, the same bushes are there, and each has the sap
  that it had. A tap changes no bush's sap but the one that it plants, spoils, cures or pulls up.
- Only tested: this is the bush that you tapped, spoiling and curing do what they say, and the page
  taps only when you do.

**An aversion comes only from garden evidence or contact, and fades unless renewed.**
Harm belongs to a bush, but ants learn by color, so a wholesome twin is shunned too.
- Proved: every aversion weakens by one step each second, and so does the evidence behind it. None
  is ever stronger than that evidence, which only a failing patch renews. So gossip alone can't
  start one or keep it alive, and no ant shuns a color that there's no evidence against.
- Proved: an aversion grows in just three ways. A gardener who has reached a failing patch turns
  against its recent colors, by their blame. A hauler who has reached the heap trades aversions with
  it. An ant hears from another who's within 2 units. What's passed on is weaker than the teller's.
- Proved: more blame never gives a weaker aversion. A share of 15% gives one that's weaker than any
  ant's tolerance, and 50% one that makes any ant shun the color. The rest is only tested.
- Proved: a forager who's on her way to a bush, or looking for a leaf on it, turns back if she shuns
  its color. She never plants that color, or plants on a failing patch. Outside the nest she drops
  only a color that she shuns.
- Audited: the gardener is on the patch or within a unit of its rim, and the hauler is on the heap.
  A forager doesn't set out for a color that she shuns, and drops it at once.
- Only tested: ants do learn when they get the chance, and the news dries up a river.

**Wherever stones lie, an ant who's walking home, to a bush or to the heap gets on, and arrives.**
She never stays within 6 units of one spot for 20 seconds, and never jumps or drops her load to get
free. So a stone changes where a river runs, and never stops it. She passes through a gap or goes
round, and may climb a stone or the nest's wall if there's no way round or it's very long. If she
gets no nearer for a second beside a stone, or for five elsewhere, she leaves her lane and picks her
way until she's past.
- Only tested: no walk takes over a minute, in five minutes of each of seven arrangements by the
  opening's gates. Among random bushes, walls, pens and boulder fields, none takes over two, and
  every bush's leaves keep reaching the garden. Picking her way leads to the goal from anywhere.
- Only tested: every other task but resting ends within 15 seconds, even among bushes that are
  squeezed against the edge, the nest, the heap or each other.

**The ants' other habits**
- No ant is born or dies. That's proved.
- Most news is heard at home or at the heap, but ants who meet on a trail sometimes pass it on.
- A forager whose patch fails while she's on her way to it chooses again, and forms no aversion from
  seeing that. She may drop a good leaf in the nest when no patch will take it.
- A forager finishes a cut that she has begun, even if she has come to shun its color.
- A piece of leaf that hangs over the edge of the land is out of reach, so that leaf is left alone.

## What the page tells you

**A row counts just one bush's fragments in one patch, and never a twin's.**
A patch's card has any blame, and a row for each bush with fragments there. A bush's card says
whether it's harmful, wholesome or pulled up, and has a row for each patch that holds its fragments,
which says if that patch is failing. The largest row comes first, and of two patches that tie, the
lower number. The land marks a card's patches by number, and by name those of its bushes that stand.
- Proved: a fragment gets the bush that its leaf was on, and keeps it. No two bushes that a garden
  has ever had share a color and a number.
- Proved: outside a mystery, each row counts those fragments, how many are recent, and how many are
  harmful, and no bush or patch that has any is left out. On a bush's card, the rows are in that
  order, and "failing", "harmful", "wholesome" and "pulled up" are true.
- Only tested: a card is made from the right patch, bush or complaint, and a patch's or a bush's
  stays live. So are the order of a patch's rows, a card's blame, names, words and marks, and that
  no number covers another.

**Every aversion leads back to a complaint.**
A *complaint* is a failing patch's card as a gardener found it. An aversion keeps the complaint that
began it, and counts its *tellings*, the times that it was passed on. A complaint never changes, so
it says that a bush is pulled up only if it was by then. Of two on one tick, the later is that of
the gardener whose turn came later.
- Proved: what a gardener learns at a patch leads back to that patch, that tick and the fragments
  that lay there before she weeded, with no tellings. A telling passes on the teller's complaint
  with one more. Only a stronger aversion replaces these, and fading changes none that's still held.
- Proved: every aversion has a complaint, and one that's forgotten lets go of it. That memory then
  stays level has only been measured by hand, over six of the ants' days.
- Audited: the complaint is from the patch that she's at, or from an ant or a heap in reach.
- Only tested: which complaint a link opens, and how many foragers are said to shun a color because
  of each patch.

**A complaint says that harm came from a bush only if one of its fragments there was ripe.**
If none of a bush's harmful fragments was, it says that they were too new to have done harm. It says
that a blamed color "had nothing harmful there" only if none of its fragments was, recent or not. It
goes only by what lay there at that moment. So a bush whose older fragments did harm, and had been
weeded out by then, is called too new, or isn't named.
- Proved: a bush is counted as a source just if it had a ripe fragment there, and then it's never
  counted as too new.
- Only tested: the sentences that are made from that.

**The panel speaks of a color in the whole garden, and not in one patch.**
- It calls a color innocent only if it has no harmful leaf, on a bush or in the garden.
- The story's "They're right" is about that color anywhere in the garden. So the entry's complaint
  may say that the color had nothing harmful there, or that it was too new.
- An entry opens the complaint behind the strongest aversion, which may be the heap's.
- The story can be up to a second behind the garden. It keeps its latest 30 entries.

**In a mystery, no card or mark reveals a fragment's bush or harm.**
Until it's over, a bush's card only names and marks the bush, and says why. No bush can be pulled
up, and an innocent one can be accused again.
- Proved: in a mystery, a card is made without reading any fragment's bush, or any sap. A patch's
  has rows only for colors, no bush to mark, and no sentence about harm. A bush's has no rows, and
  doesn't say whether it's harmful.
- Only tested: the page shows no more than that card, and shows it in full afterward.

## The controls

**No button loses a garden that you've changed, or ends a mystery, until you've agreed to it.**
Start over and Solve a mystery ask first if a mystery is under way or you've changed this garden,
and otherwise act at once. Give up always asks. A change is a bush that's planted, spoiled, cured or
pulled up, or a stone that's put down or lifted. The question says what would be lost, and time
stands still while it's open. A reload starts afresh, and doesn't ask.
- Proved: without a yes, those buttons leave a changed garden or a mystery exactly as it was. With
  nothing to lose, they don't ask. Giving up keeps the garden. Only an accusation or one of those
  buttons ends a mystery.
- Proved: every tap that alters the world counts as a change, and a tap with Inspect never does. A
  change is remembered for as long as its garden lasts, and a new garden begins unchanged.
- Proved: the page sends a yes only after you've said yes to a question.
- Only tested: the question appears, your yes reaches the right button, no other press is taken for
  one, and the right garden follows. So are the questions' words, and Escape.

The other rules of the controls, and those of the layout, are only tested.

**Inspect opens one card at a time.**
It takes the nearest patch, up to 2 units past its rim, or a bush as the other tools do. A tap
elsewhere leaves the card open, and Escape or a new garden closes it. It works while paused, by keys
and on a phone.

**Unless you've tabbed to something else, Enter does what the hint says, and nothing more.**
The keys aim at the middle of the view. Those that zoom, move and tap work as soon as the page
opens, and after any click, which leaves no button with the focus. Whatever you've tabbed to keeps
Enter and the arrows, until you click. No key reaches the land while the Guide or a question is
open.

**A double click or a double tap counts once.**
On the land, a tap is ignored if it comes within half a second and 20 pixels of the last, with no
key or other press between them, unless it's on another bush, stone or patch. On Start over, Solve a
mystery, Give up or an answer, a double click counts once, and so does a held Enter.

## The layout

**With the whole land shown, no control covers a patch, a first bush, or their marks.**
A first bush is one that the opening or a mystery begins with. In a large window the hint and the
toolbar lie over the bare ground below the nest. In a small one the zoom buttons do, and the rest
are off the land: under it, or above the panel. A sideways phone has the panel beside the land. The
land gets at least what fits beside a panel of 340 pixels, or, up to a width of 860, in three fifths
of the window's height. That's tested in windows from 320 by 300 up.

**A card that's cut off shows a sign of more.**
That goes for an ant's, a patch's, a bush's and a complaint. The sign is at the card's foot, scrolls
it when it's pressed, and goes at the end, so every row can be reached. That's tested in windows
from 320 by 260 up.

**A card opens at the foot of the panel, so it hides no mark.** Other things can be crowded:
- In a short window the card covers the story, which can still be scrolled to.
- On an upright phone, a tall card pushes the buttons below the window until the page is scrolled.
- In a window that's both short and narrow, the card covers the toolbar until it's closed.
- A notice may cover a corner of a large window's land for a few seconds.
- On a touch screen such as 1024 by 768, the Guide button reaches the window's edge.

## The code

It's all in site/src, apart from site/style.css, whose last section says which layout a window gets.
- **rules/** has the ledger, the fungus, the aversions and where each came from, with their claims.
- **world/** has the ants' rounds, the bushes and the trails. It needs no GPU. Its claims are mostly
  on `World.step`, `Habitat.step` and `act`, in words that handling.stet and learning.stet define.
  The audit is audit.tests, and walks.tests watches every step of every ant.
- **draw/** has the shaders. There are no images or meshes.
- **viewer/** has the tools, the panel, the cards and the loop that plays the world.
- **helpers/** has what the viewer's tests share, to open the page, drive it and read it back.

It uses Stet's look, data table, dialog, toasts, tooltips, shortcuts, icons and gestures. Of
extra/zoomable it uses the rules and the buttons, but not the view, which enlarges markup where
this canvas has to be redrawn at the new scale. A card isn't one of its dialogs, which would keep
the viewer from the land and the tools while it's open. Double taps aren't left to gestures' `Taps`,
which allows less time than a button's double click does, and takes a third tap for a new one.
