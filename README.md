# The Garden Says No

Leafcutter ants carry pieces of colored leaves home to their fungus. They can't tell a harmful leaf
from a good one, but hours later the fungus can. Gardeners blame whatever was recently added to a
failing patch, the suspicion spreads from ant to ant and through the refuse heap, and a river of
leaves dries up. Sometimes it's the wrong river. In time the colony forgets, and tries again.

    stet run    # serves it at http://127.0.0.1:8080, for a browser that has WebGPU

You can:
- **Plant** bushes of five colors, and tap one to **spoil** or cure it. Only you see its spots.
- Put **stones** across a trail to send a river to another gate, and so change its company.
- **Follow an ant,** and read what she suspects and where she heard it.
- **Inspect a patch,** to see which bushes fed it, and trace a shunned color to a **complaint.**
- **Inspect a bush,** to see which patches it feeds.
- **Solve a mystery,** in which the spots are hidden and you find the harmful bush by watching.
- Zoom, pan, pause or fast forward. An hour takes ten seconds. **Guide** explains the signs.
- Do all of that with **keys**, which aim at the middle of the view. Enter does what the hint says.

## The rules

`stet prove` checks what's called proved, and `stet test` what's called tested. A *tick* is a
twentieth of a second, and the land is 192 *units* wide. A leaf's *sap* is whether it's harmful.
What's *sealed* can be read only by the code that package.stet names.

The proofs have two gaps that several rules share:
- They cover how the world runs and how figures are worked out, but not what you see. That a card
  or the panel gets those figures unchanged, and shows them, is only tested.
- They know that an ant has reached the spot that she was making for, but not that this spot is on
  her leaf, her patch or the heap. That's *audited*: world/audit.tests compares every tick with the
  last, in the opening and in 200 poisoned colonies that a viewer meddles with at random.

**Every fragment matches its cut, and is carried, dropped, in the garden or discarded.**
- Proved: a fragment has its leaf's color, its bush's sap, and exactly the area that its leaf lost.
  Areas come from a table of each leaf's pieces. On every tick the bushes lose just the area that's
  cut, and gain only a new leaf for each that's stripped. The areas carried, dropped, in the garden
  and discarded always add up to all that was ever cut.
- Proved: picking a fragment up or setting it down changes neither it nor any other. Neither time
  nor the viewer moves any area between those four, so a fragment that rots still counts as dropped
  or discarded. An ant who has a load is bound for home, a patch or the heap.
- Proved: an ant picks a dropped fragment up only within a unit of her jaws, and never a color that
  she shuns. From a patch she takes only what's within 2.2 units of her and five hours old, though
  a gardener may weed a failing patch of anything that near. Nothing is taken from the heap.
- Checked by the compiler: an ant makes a fragment only by cutting, rots none, and makes no sap.
- Audited: that an ant stands on the piece that she cuts, and that a load lands on the heap, or on
  its patch or within half a unit of the rim.
- Only tested: that foragers do pick dropped fragments up and gardeners do weed, that a fragment
  rots after 45 seconds, that the table agrees with the leaves' shapes, and that a fragment on its
  way home is drawn as large as its gap.
- Checked on every call: that no ant cuts a stripped leaf, takes a second load, or sets down one
  that she hasn't got. That would be a panic, and the proofs say nothing of a tick that panics.

**Ants can't detect a harmful leaf.**
- Checked by the compiler: a leaf's sap is sealed, and package.stet lets only the fungus and the
  viewer's code read it. No ant's turn can try a leaf on a fungus.
- Proved: once a second, each patch responds to the fragments that lie in it. It gets sicker only
  while it holds a harmful one that has lain there for two and a half hours. With 25 of them it
  keeps getting sicker until it can get no worse, and with none it mends.
- Proved: only a failing patch complains. Each color's blame is its share of the fragments there
  that were added in the last five hours, counting fewer than 20 as 20. Shares are rounded up, so
  they can add up to over 100%. Two failing patches that got the same colors at the same times
  blame alike, whichever leaves are harmful.
- Only tested: until a patch fails, a world with a harmful bush moves exactly as one without it.

**No ant acts on how sick a patch is, but only on whether it's failing.**
- Checked by the compiler: a patch's sickness, bulk and look are sealed, and package.stet lets only
  the fungus and its picture read them. In a tick they're read only to update them, and to answer
  whether the patch is failing.
- Only tested: the ants do just the same in a twin world where the same patches are failing, but
  each has another sickness, bulk and look.

**A bush becomes harmful or wholesome only by your hand, or as a garden is set up.**
- Proved: after a tick, or any one ant's turn in it, the same bushes are there, and each has the sap
  that it had. A tap changes no bush's sap but the one that it plants, spoils, cures or pulls up.
- Only tested: that this is the bush that you tapped, that spoiling and curing do what they say, and
  that the page taps only when you do.

**An aversion comes only from garden evidence or contact, and fades unless renewed.**
- Proved: every aversion weakens by one step each second, and so does the evidence behind it. None
  is ever stronger than that evidence, which only a failing patch renews. So gossip alone can't
  start one or keep it alive, and no ant shuns a color that there's no evidence against.
- Proved: an aversion grows in just three ways. A gardener who has reached a failing patch turns
  against its recent colors, by their blame. A hauler who has reached the heap trades aversions with
  it. An ant hears from another who's within 2 units. What's passed on is weaker than the teller's.
- Proved: more blame never gives a weaker aversion. A share of 15% gives one that's weaker than any
  ant's tolerance, and 50% one that makes any ant shun the color. The rest is only tested.
- Proved: a forager who's on her way to a bush, or looking for a leaf on it, turns back if she shuns
  its color. She never plants that color, or plants on a failing patch. Outside the nest she drops
  only a color that she shuns.
- Audited: that the gardener is on the patch or within a unit of its rim, that the hauler is on the
  heap, and that a forager doesn't set out for a color that she shuns, and drops it at once.
- Only tested: that ants do learn when they get the chance, and that the news dries up a river.

**Wherever stones lie, an ant who's walking home, to a bush or to the heap gets on, and arrives.**
She never stays within 6 units of one spot for 20 seconds, and never jumps or drops her load to get
free. So a stone changes where a river runs, and never stops it. She passes through a gap or goes
round, and may climb a stone or the nest's wall if there's no way round or it's very long. If she
gets no nearer for a second beside a stone, or for five elsewhere, she leaves her lane and picks her
way until she's past.
- Only tested: world/walks.tests watches every step of every ant. It does so for five minutes in each
  of seven arrangements by the opening's gates, where no walk may take over a minute. It also does
  so among bushes and stones that are drawn at random, as walls, pens and boulder fields, where no
  walk may take over two, and every bush's leaves have to keep reaching the garden. Another test
  checks that picking her way leads to the goal from every cell of the land.
- Only tested, by the same watch: every other task but resting ends within 15 seconds, even among
  bushes that are squeezed against the edge, the nest, the heap or each other.

**No button loses a garden that you've changed, or ends a mystery, until you've agreed to it.**
Start over and Solve a mystery ask first if a mystery is under way or you've changed this garden,
and otherwise act at once. Give up always asks. A change is a bush that's planted, spoiled, cured or
pulled up, or a stone that's put down or lifted. The question says what would be lost, and time
stands still while it's open. A reload starts afresh, and doesn't ask.
- Proved: without a yes, those buttons leave a changed garden or a mystery exactly as it was. With
  nothing to lose, they don't ask. Giving up keeps the garden. Only an accusation or one of those
  buttons ends a mystery.
- Proved: every tap that alters the world counts as a change, which is remembered for as long as
  its garden lasts. A new garden begins unchanged.
- Proved: the page sends a yes only after you've said yes to a question.
- Only tested: that the question appears, that your yes reaches the right button and no other press
  is taken for one, and that the right garden follows. So are the questions' words, Escape, and
  that a double click or a held Enter on these buttons or an answer counts once.

**Every card is true: a fragment leads back to its bush, and an aversion to its complaint.**
A patch's card has a row for each bush with fragments there, and any blame. A complaint is that card
as a gardener found it, when she examined a failing patch. An aversion keeps the complaint that
began it, and counts its *tellings*, the times that it was passed on. It does so until a stronger
one replaces it or it's forgotten.

A complaint says that harm came from a bush only if one of its harmful fragments had by then lain in
the patch for two and a half hours. If they were all newer, it says that they were too new to have
done harm. It goes only by what lay there at that moment. So a bush whose older fragments did harm,
and had been weeded out by then, is called too new, or isn't named.
- Proved: a fragment gets the bush that its leaf was on, and keeps it when it's picked up or set
  down. No two bushes that a garden has ever had share a color and a number.
- Proved: what a gardener learns at a patch leads back to that patch, that tick and the fragments
  that lay there before she weeded, with no tellings. A telling passes on the teller's complaint
  with one more. Only a stronger aversion replaces these, and fading changes none that's still held.
- Proved: every aversion has a complaint, and one that's forgotten lets go of it. That memory then
  stays level was only measured by hand, over six of the ants' days.
- Proved: each row counts just its bush's fragments in the patch, how many of those are recent, and
  how many are harmful. Every bush of the garden that has any there gets a row.
- Proved: a bush is counted as a source of a complaint's harm just if one of its harmful fragments
  had by then lain there for two and a half hours, and then it's never counted as too new.
- Audited: that the complaint is from the patch that she's at, or from an ant or a heap in reach.
- Only tested: that a card is made from the right patch or complaint, that its largest row comes
  first, and its blame, names, marks and words. So is which complaint a link opens, and how many
  foragers are said to shun a color because of each patch.

**A bush's row counts just that bush's fragments in that patch, and never a twin's.**
A bush's card says whether it's harmful, wholesome or pulled up. It has a row for each patch that
holds its fragments, which says if that patch is failing. The largest comes first, and in a tie the
lower number. The land marks the bush by name while it stands, and those patches by number.
- Proved: each row counts just that bush's fragments in its patch, how many of those are recent, and
  how many are harmful, and says truly whether the patch is failing. Outside a mystery, every patch
  that has any gets one row, in that order, and "harmful", "wholesome" or "pulled up" is true.
- Only tested: that a tap opens the right bush's card, its name, words and marks, that it stays
  live, that no number covers another, and that every row can be reached.

**No ant acts on which bush a fragment came from, or where a rumor began.**
- Checked by the compiler: both are sealed, package.stet lets only the viewer's code call the two
  functions that read them, and no tick calls either.
- Only tested: the ants do just the same in a twin world where both are shuffled every second.

**In a mystery, no card or mark reveals a fragment's bush or harm.**
So until the mystery is over, a bush's card only names and marks the bush, and says why.
- Proved: in a mystery, a card is made without reading any fragment's bush, or any sap. A patch's
  has no bush's row, no bush to mark, and no sentence about harm. A bush's has no rows, and doesn't
  say whether it's harmful.
- Only tested: that the page shows no more than that card, and shows it in full afterward.

**Unless you've tabbed to something else, Enter does what the hint says, and nothing more.**
The keys that zoom, move and tap work as soon as the page opens, and after any click, which leaves
no button with the focus. Whatever you've tabbed to keeps Enter and the arrows, until you click. No
key reaches the land while the Guide or a question is open. All of that is only tested.

**A double click or a double tap on the land counts once.**
A tap is ignored if it comes within half a second and 20 pixels of the last, with no key or other
press between them, unless it's on another bush, stone or patch. That's only tested.

**A card that's cut off shows a sign of more.**
That goes for an ant's, a patch's, a bush's and a complaint. The sign is at the card's foot, scrolls
it when it's pressed, and goes at the end. It's only tested, in windows from 320 by 260 up.

**With the whole land shown, no control covers a patch, a first bush, or their marks.**
A first bush is one that the opening or a mystery begins with. In a large window the hint and the
toolbar lie over the bare ground below the nest. In a small one the zoom buttons do, and the rest
are off the land: under it, or above the panel. A notice may still cover a corner of a large window
for a few seconds. The land gets at least what fits beside a panel of 340 pixels, or, up to a width
of 860, in three fifths of the window's height. It's only tested, in windows from 320 by 300 up.

**Inspecting isn't a change.** That's proved of a tap with Inspect. It's only tested that one card
is open at a time, that a new garden closes it, and that it works paused, by keys and on a phone.

Everything else is only tested, or not checked at all: how trails wear, the tools, the mystery, the
panel and the picture. The page's tests open it with a GPU, and look for each kind of thing where
the world says it is. Nothing checks the ferns, the fireflies or the twigs. It has only been drawn
by a software GPU, so its frame rate on a real one hasn't been measured.

## Where the brief was silent
- Harm belongs to a bush, but ants learn by color, so a wholesome twin is shunned too.
- The panel calls a color innocent only if it has no harmful leaf, on a bush or in the garden.
- Most news is heard at home or at the heap, but ants who meet on a trail sometimes pass it on.
- Ants can tell from across the nest that a patch is failing. A forager keeps her load off it, and
  chooses again if hers fails on the way. She forms no aversion from seeing one.
- A forager may drop a good leaf in the nest when no patch will take it.
- A forager finishes a cut that she has begun, even if she has come to shun its color.
- A fragment is drawn smaller once it's pulp: in the garden, on the heap and on the way there.
- A piece of leaf that hangs over the edge of the land is out of reach, so that leaf is left alone.
- A complaint never changes, so it says that a bush is pulled up only if it was by then. The land
  marks the bushes that stand now.
- Of two complaints on one tick, the later is that of the gardener whose turn came later.
- The strongest aversion behind an entry of the story may be the heap's.
- A blamed color "had nothing harmful there" only if none of its fragments was, recent or spent.
- The story's "They're right" is about that color anywhere in the garden, and not about one patch.
  So its complaint may say that the color had nothing harmful there, or that it was too new.
- Inspect takes the nearest patch, up to 2 units past its rim, or a bush as the other tools do. A tap
  elsewhere leaves the card open.
- A card opens at the foot of the panel, so it hides no mark. In a short window it covers the story,
  which can still be scrolled to. Escape closes it. On an upright phone, a tall one pushes the
  buttons below the window until the page is scrolled. A window that's both short and narrow has
  no room for a card and the toolbar, so there the card covers that until it's closed.
- A sideways phone has the panel beside the land.
- No ant is born or dies, and a patch can dwindle but never dies out. Both are proved.

## The code
It's all in site/src.
- **rules/** has the ledger, the fungus, the aversions and where each came from, with their claims.
- **world/** has the ants' rounds, the bushes and the trails. It needs no GPU. Its claims are mostly
  on `World.step`, `Habitat.step` and `act`, in words that handling.stet and learning.stet define.
- **draw/** has the shaders. There are no images or meshes.
- **viewer/** has the tools, the panel, the cards and the loop that plays the world.

It uses Stet's look, data table, dialog, toasts, tooltips, shortcuts, icons and gestures. Of
extra/zoomable it uses the rules and the buttons, but not the view, which enlarges markup where
this canvas has to be redrawn at the new scale. A card isn't one of its dialogs, which would keep
the viewer from the land and the tools while it's open. Double taps aren't left to gestures' `Taps`,
which allows less time than a button's double click does, and takes a third tap for a new one.
