# The Garden Says No

Leafcutter ants carry pieces of colored leaves home to their fungus. They can't tell a harmful leaf
from a good one, but hours later the fungus can. Gardeners blame whatever was recently added to a
failing patch, the suspicion spreads from ant to ant and through the refuse heap, and a river of
leaves dries up. Sometimes it's the wrong river. In time the colony forgets, and tries again.

    stet run    # serves it at http://127.0.0.1:8080, for a browser that has WebGPU

You can:
- **Plant** bushes of five colors, and tap one to **spoil** or cure it. Only you see its spots.
- Put **stones** across a trail to send a river to another gate, and so change its company.
- **Follow an ant,** and read what she suspects and where she heard it.
- **Solve a mystery,** in which the spots are hidden and you find the harmful bush by watching.
- Zoom, pan, pause or fast forward. An hour takes ten seconds. **Guide** explains the signs.

## The rules

`stet prove` checks what's called proved, and `stet test` what's called tested.

**Every fragment matches its cut, and is carried, dropped, in the garden or discarded.**
- Proved: a fragment's area is exactly what its leaf lost, by the table of its pieces' areas.
  Picking one up or setting it down changes neither it nor any other. The area that was ever cut
  always equals the sum of those four accounts. A fragment that rots on the ground or the heap stays
  in that place's account.
- Only tested: that the table agrees with the leaves' shapes, that a carried fragment is drawn as
  large as its gap, and that refuse lands on the heap. In the garden, on the heap and on the way
  there, a fragment is drawn smaller, as pulp.

**Ants can't detect a harmful leaf.**
- Checked by the compiler: a leaf's sap is sealed, and package.stet lets only the fungus and the
  viewer's code read it.
- Proved: a patch gets sicker only while it holds a harmful fragment that has lain there for two and
  a half hours. With 25 of them it keeps getting sicker until it can get no worse, and with none it
  mends. Only a failing patch complains. It blames the color of every fragment in it that was added
  in the last five hours, and no other.
- Only tested: until a patch fails, a world with a harmful bush moves exactly as one without it.

**An aversion comes only from garden evidence or contact, and fades unless renewed.**
- Proved: examining a patch changes only that ant's aversions, and only to colors that it blames.
  Contact passes on a weaker aversion than the teller has. Each step of fading weakens every
  aversion. None is ever stronger than what's left of the garden's evidence, so gossip alone can't
  start one or keep it alive.
- Only tested: that the fading happens as time passes, that gossip is between ants who touch, that
  only gardeners examine patches, and that foragers act on their aversions.

**Wherever stones lie, an ant who's walking home, to a bush or to the heap gets on, and arrives.**
She never stays within 6 units of one spot for 20 seconds, and never jumps or drops her load to get
free. So a stone changes where a river runs, and never stops it. She passes through a gap or goes
round, and climbs over if there's no way round or it's very long. If she gets no nearer for a second
beside a stone, or for five elsewhere, she leaves her lane and picks her way until she's past.
- Only tested: world/walks.tests watches every step of every ant. It does so for five minutes in each
  of seven arrangements by the opening's gates, where no walk may take over a minute. It also does
  so among bushes and stones that are drawn at random, as walls, pens and boulder fields, where no
  walk may take over two, and every bush's leaves have to keep reaching the garden. Another test
  checks that picking her way leads to the goal from every cell of the land.

Everything else is only tested, or not checked at all: how trails wear, the tools, the mystery, the
panel and the picture. The page's tests open it with a GPU, and look for each kind of thing where
the world says it is. Nothing checks the ferns, the fireflies or the twigs. It has only been drawn
by a software GPU, so its frame rate on a real one hasn't been measured.

## Where the brief was silent
- Harm belongs to a bush, but ants learn by color, so a wholesome twin is shunned too.
- Most news is heard at home or at the heap, but ants who meet on a trail sometimes pass it on.
- A forager keeps her load off a failing patch, but forms no aversion from seeing one.
- No ant is born or dies, and a patch can dwindle but never dies out.

## The code
It's all in site/src.
- **rules/** has the ledger, the fungus and the aversions, with all of the claims.
- **world/** has the ants' rounds, the bushes and the trails. It needs no GPU.
- **draw/** has the shaders. There are no images or meshes.
- **viewer/** has the tools, the panel and the loop that plays the world.

It uses Stet's look, data table, dialog, toasts, tooltips, shortcuts, icons and gestures. Of
extra/zoomable it uses the rules and the buttons, but not the view, which enlarges markup where
this canvas has to be redrawn at the new scale.
