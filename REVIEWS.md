# Reviews

## 2027-01-09, of 2603fea

Played the built site in Chromium, by mouse, keys and emulated touch. No real phone was tried.

### Bugs, worst first

**1. In practice on a short screen, dragging a dial by touch scrolls it out from under the finger.**
- Input: `/?seed=7` at 844 by 340, by touch alone. Look, sieve, skip to the score and tap "Practice".
  Swipe to the foot of the page, and drag the right thumb of Ingredients 30 px to the right. Then put
  the finger down where it was lifted, and drag 20 px back.
- Right: the page stays still, as it does in the walk, since that dial and both pinches are wholly in
  view. Both drags turn Ingredients.
- Seen: on the first drag the page jumps 63 px, back up to Grain size, which was never touched. That
  leaves Roundness under the finger, so the second drag turns Roundness from 10 to 15. The jump is
  123 px at 780 by 280, where it takes "Check this try" off the screen, 77 px at 320 by 454, and 28 px
  at 667 by 375. There's none at 390 by 740.

**2. "No bright grains stood out" is said of a beach whose coral did.**
- Input: `/?seed=99`. Sieve four beaches with no dial moved, and read the note at Noddy Cay.
- Right: a heading that doesn't deny it. By README.md, coral stood out if its share of the light is 8
  points above its share of the grains, and here it's 38 above.
- Seen: "No bright grains stood out. Shell was 6% of the beach's grains, and gave 13% of its light."
  Practice there with coral at 60%, and the same pinch gets "The bright coral grains may have fooled
  you. Coral was 40% of the beach's grains, and gave 78% of its light."
- Choosing shell does follow the owner's rule, and the words are the owner's too. It's rare, at 3 of
  1,250 beaches. The others are the fifth of seed 62 and the fourth of seed 219.

### For the owner to decide

- **A hint between coral and rock can't be followed by one notch of one thumb.** At `/?seed=7`, practice
  with size 16, variety 3, roundness 3, coral 10% and shell 45%. Ingredients has 78 points, and the hint
  is "Try more coral and less rock". A notch of the left thumb leaves it at 78, and a notch of the
  right gives 76. It takes both to get 87, and the page doesn't say so.
- **Two properties that both show 0 aren't a tie.** At `/?seed=7`, sieve with size 4, variety 20,
  roundness 3, coral 20% and shell 45%. Size and variety both show 0, and the forecast is variety, which
  is further out, and not the first dial. That's deliberate, and README.md now says so.
- **Scrolling down to "Sieve both" can turn a dial.** At 360 by 640 that button is off the screen, and an
  upward swipe that starts on the left of Variety's track turns it from 10 to 1. Chromium does that to
  any slider, but here it changes the mix just before it's scored for good.

### Tried, and found right

- Both ends of the blend's thumbs, and two fingers crossing them. Five beaches matched for 100 in practice.
- About 4,000 random presses, double presses, turns and resizes, with and without motion. There was no
  error, and the columns' counts always added up. Both timers, and Enter held down on the first look.
- Negative, huge and unreadable seeds. A saved best that's junk, full or blocked storage, and two tabs.
- The logbook at about 180 widths from 320 to 1300, with and without a scroll bar, with the longest
  names and "Practiced to 100". Tabbing through the dials in 104 windows, in the walk and in practice.
- 8,820 layouts of every size and variety. Two needed another shake, so giving up after 20 is remote.
- Slips planted in a copy. `stet prove` refuses practice that saves or moves on, but passes practice
  that replaces the whole walk, so README.md now lists that as only tested.
