# Reviews

## 2027-01-09, at 4b6ac8e

I found two bugs, both on a phone that's held sideways. I found no panic, and no wrong figure in
the ledger or on a card.

### What I tried
- 12 gardens, each for ten minutes of random planting, spoiling, pulling up and stones, with up to
  24 bushes. Every five seconds, each bush's card agreed with the patches' cards and the accounts
  added up. Then every walk and chore ended in time, over two more minutes.
- 150 mysteries. In each, the story named the culprit's color within a minute.
- Each of the opening's other bushes spoiled in turn, comparing 15 minutes of story with its
  complaints.
- The page in Chromium, in windows from 320 by 568 to 1300 by 660, by mouse, finger and keys: double
  clicks on the land, keys while a question is open, Escape in the Guide, closing a complaint whose
  link has gone, a reload, and two runs of random steps. The GPU was a software one.

### Bugs
Both begin from the opening, on a touch screen: tap Pause, Inspect, and the lime at (18, 84).

1. **On a sideways phone, a bush's card shows one row and no sign of the rest.**
   - Input: a window of 844 by 340.
   - Right: Lime 1 feeds patches 17, 16, 3 and 7. README.md says that a bush's rows scroll if they
     don't fit, "with a sign that there are more", and the ticket has the card work on a phone.
   - Seen: the card ends neatly after "Patch 17 49 47 0", so it reads as the whole answer. "More
     patches" only appears if you think to scroll the card. At 800 by 360 there's also a sliver of
     the second row, and still no sign. Rose 1's card has none at 667 by 375, and half of one at
     844 by 390. Patch 7's card likewise shows one of its three bushes at 844 by 340.
2. **On a sideways phone, the hint covers a card's marks.**
   - Input: a window of 800 by 360, or 844 by 340.
   - Right: the ticket says that the bush is marked by name and each of its patches by number, and
     that this works on a phone.
   - Seen: "Tap a patch for what's in it…" lies over the name Lime 1 and over the numbers 16 and 17,
     its two largest rows. None of the three can be read. The opening's azure bush is under the
     toolbar too.

### For the owner to decide
- **"They're right" can lead to a complaint that says they weren't.** Pause, spoil the lime at
  (18, 84), and run for 470 seconds. The entry of Day 3, 10:50 says "Patch 10 is failing, and the
  gardeners blame lime. They're right." Its complaint says "Lime and violet had nothing harmful
  there, but Rose 1 had", and all the lime there is the wholesome Lime 2's. Harmful lime does lie
  elsewhere in the garden. Should the remark be about the color, or about that patch?
- **A double click on the land is two taps.** In a mystery, one on an innocent bush costs two
  guesses. One on the culprit finds it and then cures it, while the page says "Now you can see its
  spots." One on open ground plants a bush and spoils it.
- **A reload loses a changed garden without asking,** as README.md says.
- **In a mystery, a bush's card has no rows,** as README.md says. The ticket makes no such exception.
- **On a touch screen, some buttons are out of sight.** At 390 by 760, Amber 1's card at 16:00
  pushes all three below the window until the page is scrolled, as README.md says. At 1300 by 660
  and 932 by 380, Guide runs into the window's right edge.
