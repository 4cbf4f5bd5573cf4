# Reviews

## 2027-01-09, at 4b6ac8e

I found two bugs, both on a phone that's held sideways. I found no panic, and no wrong figure in
the ledger or on a card.

### What I tried
- 12 gardens, each for ten minutes of random planting, spoiling, pulling up and stones, with up to
  24 bushes. Every five seconds, each bush's card agreed with the patches' cards and the accounts
  added up. Then every walk and chore ended in time, over two more minutes.
- 150 mysteries. In each, the story named the culprit's color within a minute.
- Each of the opening's other bushes spoiled in turn, comparing 15 minutes of story with its
  complaints.
- The page in Chromium, in windows from 320 by 568 to 1300 by 660, by mouse, finger and keys: double
  clicks on the land, keys while a question is open, Escape in the Guide, closing a complaint whose
  link has gone, a reload, and two runs of random steps. The GPU was a software one.

### Bugs
Both begin from the opening, on a touch screen: tap Pause, Inspect, and the lime at (18, 84).

1. **On a sideways phone, a bush's card shows one row and no sign of the rest.**
   - Input: a window of 844 by 340.
   - Right: Lime 1 feeds patches 17, 16, 3 and 7. README.md says that a bush's rows scroll if they
     don't fit, "with a sign that there are more", and the ticket has the card work on a phone.
   - Seen: the card ends neatly after "Patch 17 49 47 0", so it reads as the whole answer. "More
     patches" only appears if you think to scroll the card. At 800 by 360 there's also a sliver of
     the second row, and still no sign. Rose 1's card has none at 667 by 375, and half of one at
     844 by 390. Patch 7's card likewise shows one of its three bushes at 844 by 340.
2. **On a sideways phone, the hint covers a card's marks.**
   - Input: a window of 800 by 360, or 844 by 340.
   - Right: the ticket says that the bush is marked by name and each of its patches by number, and
     that this works on a phone.
   - Seen: "Tap a patch for what's in it…" lies over the name Lime 1 and over the numbers 16 and 17,
     its two largest rows. None of the three can be read. The opening's azure bush is under the
     toolbar too.

### For the owner to decide
- **"They're right" can lead to a complaint that says they weren't.** Pause, spoil the lime at
  (18, 84), and run for 470 seconds. The entry of Day 3, 10:50 says "Patch 10 is failing, and the
  gardeners blame lime. They're right." Its complaint says "Lime and violet had nothing harmful
  there, but Rose 1 had", and all the lime there is the wholesome Lime 2's. Harmful lime does lie
  elsewhere in the garden. Should the remark be about the color, or about that patch?
- **A double click on the land is two taps.** In a mystery, one on an innocent bush costs two
  guesses. One on the culprit finds it and then cures it, while the page says "Now you can see its
  spots." One on open ground plants a bush and spoils it.
- **A reload loses a changed garden without asking,** as README.md says.
- **In a mystery, a bush's card has no rows,** as README.md says. The ticket makes no such exception.
- **On a touch screen, some buttons are out of sight.** At 390 by 760, Amber 1's card at 16:00
  pushes all three below the window until the page is scrolled, as README.md says. At 1300 by 660
  and 932 by 380, Guide runs into the window's right edge.

## 2027-01-09, at b240beb

A second review of the same code, which looks where the first didn't. I found three bugs, and no
panic or lost garden that had been changed.

### What I tried
- The opening left alone for two hours, or 30 of the ants' days. The accounts added up every second.
- 16 spirals, switchbacks and grids of stones, each for four minutes. Every walk ended in time.
- Spoiling a bush shortly before its color is blamed, and reading the complaints that followed.
- The Guide's three things to try, and pulling up every bush.
- Following an ant while zooming, pinching, resizing and hiding the tab, and her card on phones.
- The keys after a click on a button, accusing a bush twice, losing the GPU while a question is
  open, and windows of 862 by 1100 and 1920 by 1000. The GPU was a software one.
- The built page in real time, with no GPU, so without the picture. It opened in under a second,
  and kept 60 frames a second in fast forward. A new garden held it up for a third of a second.

### Bugs
Each begins from the opening.

1. **A complaint says that the harm came from a bush that had done none.**
   - Input: 20 seconds on, at 14:00, spoil the amber at (175, 60). Pause 36 seconds later, at 17:30.
     Choose Amber in the panel, and then "1 because of patch 13".
   - Right: the harm came from Rose 1 alone. README.md says that a patch sickens only from a harmful
     fragment that has lain there for two and a half hours. No harmful amber had yet lain in patch
     13 for that long, and the older of its two had been there for just over two hours. If the
     amber is left wholesome, the patch fails and complains at the very same times.
   - Seen: "No blamed color was innocent there, and the harm came from Amber 1 and Rose 1."
2. **On a phone, the followed ant's card leaves out what she shuns, with no sign of more.**
   - Input: a touch screen of 390 by 664. Pause 60 seconds on, at 18:00, tap Follow an ant, and tap
     the land at (18, 84). She's Forager 523.
   - Right: she doubts amber, shuns rose and doubts azure. README.md says that you can "read what
     she suspects", so the card should show all three, or that there's more.
   - Seen: the card ends neatly after "Doubts amber" and its link, so she seems to have nothing
     against the harmful rose. The rest only shows if you think to scroll the card. It's the same at
     375 by 667. At 844 by 340 it ends after "Carrying 101 mm² of lime to the garden", and shows
     none of the three. At that hour, 552 of the 720 ants have more than one aversion.
3. **The keys that zoom, move and tap do nothing until the land has been clicked or tabbed to.**
   - Input: open the page, and press +. Or point the mouse at the amber, and press Enter.
   - Right: it zooms, or spoils the amber. The Guide says "press + and - to zoom", and README.md
     says "Enter does what the hint says". Neither says to click or tab first, and P works at once.
   - Seen: nothing happens, though the hint says "Spoil this bush." Clicking a tool doesn't help,
     and the arrows do nothing after a click on Zoom in. Enter presses the last button that was
     clicked: after Start over and 30 seconds of watching, with that same hint showing, it started
     the garden over again from 12:00.

### For the owner to decide
- **A bush that you plant in a mystery can't be pulled up until it's over.** The hint says "The
  suspects have to stay", though it can't be the culprit.
- **A mystery lets you accuse the same innocent bush again,** and the story records both. Nothing on
  the land marks the bushes that you've cleared.
- **The story can say "Patch 1 is failing" just after it has mended,** as it does 259 seconds into
  the opening. It's less than a second late, and did so on four occasions in two hours.
