# Reviews

Nothing below is still open. The three bugs are fixed, and so are the swipe that turned a dial and the
slow second tap. The owner has settled the other questions, as README.md gives them.

## 2027-01-09, of 2603fea

Played the built site in Chromium, by mouse, keys and emulated touch. No real phone was tried.

### Bugs, worst first

**1. In practice on a short screen, dragging a dial by touch scrolls it out from under the finger.**
- Input: `/?seed=7` at 844 by 340, by touch alone. Look, sieve, skip to the score and tap "Practice".
  Swipe to the foot of the page, and drag the right thumb of Ingredients 30 px to the right. Then put
  the finger down where it was lifted, and drag 20 px back.
- Right: the page stays still, as it does in the walk, since that dial and both pinches are wholly in
  view. Both drags turn Ingredients.
- Seen: on the first drag the page jumps 63 px, back up to Grain size, which was never touched. That
  leaves Roundness under the finger, so the second drag turns Roundness from 10 to 15. The jump is
  123 px at 780 by 280, where it takes "Check this try" off the screen, 77 px at 320 by 454, and 28 px
  at 667 by 375. There's none at 390 by 740.

**2. "No bright grains stood out" is said of a beach whose coral did.**
- Input: `/?seed=99`. Sieve four beaches with no dial moved, and read the note at Noddy Cay.
- Right: a heading that doesn't deny it. By README.md, coral stood out if its share of the light is 8
  points above its share of the grains, and here it's 38 above.
- Seen: "No bright grains stood out. Shell was 6% of the beach's grains, and gave 13% of its light."
  Practice there with coral at 60%, and the same pinch gets "The bright coral grains may have fooled
  you. Coral was 40% of the beach's grains, and gave 78% of its light."
- Choosing shell does follow the owner's rule, and the words are the owner's too. It's rare, at 3 of
  1,250 beaches. The others are the fifth of seed 62 and the fourth of seed 219.

### For the owner to decide

- **A hint between coral and rock can't be followed by one notch of one thumb.** At `/?seed=7`, practice
  with size 16, variety 3, roundness 3, coral 10% and shell 45%. Ingredients has 78 points, and the hint
  is "Try more coral and less rock". A notch of the left thumb leaves it at 78, and a notch of the
  right gives 76. It takes both to get 87, and the page doesn't say so.
- **Two properties that both show 0 aren't a tie.** At `/?seed=7`, sieve with size 4, variety 20,
  roundness 3, coral 20% and shell 45%. Size and variety both show 0, and the forecast is variety, which
  is further out, and not the first dial. That's deliberate, and README.md now says so.
- **Scrolling down to "Sieve both" can turn a dial.** At 360 by 640 that button is off the screen, and an
  upward swipe that starts on the left of Variety's track turns it from 10 to 1. Chromium does that to
  any slider, but here it changes the mix just before it's scored for good.

### Tried, and found right

- Both ends of the blend's thumbs, and two fingers crossing them. Five beaches matched for 100 in practice.
- About 4,000 random presses, double presses, turns and resizes, with and without motion. There was no
  error, and the columns' counts always added up. Both timers, and Enter held down on the first look.
- Negative, huge and unreadable seeds. A saved best that's junk, full or blocked storage, and two tabs.
- The logbook at about 180 widths from 320 to 1300, with and without a scroll bar, with the longest
  names and "Practiced to 100". Tabbing through the dials in 104 windows, in the walk and in practice.
- 8,820 layouts of every size and variety. Two needed another shake, so giving up after 20 is remote.
- Slips planted in a copy. `stet prove` refuses practice that saves or moves on, but passes practice
  that replaces the whole walk, so README.md now lists that as only tested.

## 2027-01-09, a second review, of eace377

Played the built site in Chromium, looking where the review above didn't. No real phone or other browser
was tried. The code is the same, so that review's two bugs still stand.

### Bugs, worst first

**1. In some windows with a scroll bar, the beach and the mix are magnified differently, by up to a notch
of size or a little more.**
- Input: `/?seed=7` at 683 by 625, which is half of a small laptop's screen, in desktop Chromium with a
  scroll bar that takes up room. Take the look, and then mix grains that are as wide on the screen as the
  beach's were. That's size 15, with variety 3, roundness 3, coral 20% and shell 45%. Sieve.
- Right: both loupes are one size, so that grains that look the same score 100. README.md has the pinch
  shown "at the size that the mix is shown", and size is judged by eye.
- Seen: the beach's loupe is 316 px wide during the look, and the mix's is 331 px, which is 4.7% more. A
  notch is 4.9%. Grain size gets 90 and the beach 97, and the forecast says that size was matched worst.
- It goes the other way too. At 600 by 450 the beach is 275 px and the mix 260, so it's size 17 that looks
  right, and that also gets 90. The gap is 6.8% at 560 by 450, 3.3% at 500 by 970, and 1.7% at 960 by 945.
- It showed in 21 of 467 windows, on both looks. All were under 1,000 px wide, and had a scroll bar during
  just one of the look and the mixing. No emulated phone or tablet had it, and no full-width laptop.

### For the owner to decide

- **A slow second tap can throw away a card or the logbook.** A true double tap is dropped, but one that
  comes over half a second later lands on the new button. At 390 by 664, "Next beach" appears just where
  the right half of "Skip to the score" was, and the beach's notches are never shown again. At 820 by 1106
  and 834 by 1112, after skipping to the fifth score, "Walk on" appears just where "Open the logbook" was.
  That ends the walk and its practice for good, though the best is saved.
- **In forced colors, as in Windows' contrast themes, the card has no gauges or blend bars.** So nothing
  shows where the dials should have been. The dials also lose their tracks and notches, and Ingredients its
  colored bar. The sand, the thumbs and the figures remain, and README.md promises nothing here.

### Tried, and found right

- The seven cases of "Let me keep to coarser sand": their notches, counts and scores, the same pixels where
  a beach mustn't change, and no sideways scrolling in the logbook.
- In those 467 windows, the whole pinch was on the screen for both looks and for mixing, so were the beach's
  columns after sieving, and nothing spilled sideways. Nor did it in four desktop windows with larger type.
- A separate model of the scoop, for every pair of sizes and varieties. A hint on either always leads nearer,
  and the right blend is never what's matched worst. It loses 6 points at most when the rest is close.
- Clicks on the blend's track, Home, End, Page Up and Page Down, and a click on it during a look. The thumbs
  and their labels always agreed. Looks, sieving, and practice from the logbook and back, by keys alone.
- 75 visits to practice, and then 40 beaches. The script heap stayed under 5 MB, and no drawing loop was
  left running.
- The finest sand, with the processor slowed four times. No frame took half a second.
- Leaving the site during practice and coming back by the browser's Back, which keeps it, and `/index.html`.
