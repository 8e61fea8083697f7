# Match the Beach Sand

A game of texture and memory, drawn on a canvas. A wave draws back from a magnified pinch of reef
sand for eight seconds. You then work four dials to mix a pinch that feels the same: grain size,
variety (how mixed the sizes are), roundness, and the blend of coral, shell and rock. Every turn of a
dial pours new grains, so there's nothing to copy but the feel of the whole.

Both pinches then run through sieves into columns, by size, roundness or ingredient. The columns can
be piled by bulk, as the eye weighs them, or by count, as the score does, and two notes say whether
big or bright grains may have misled you. Five beaches make a walk, and you can practice at any of
them once it's sieved, with its pinch beside yours. If fine sand is hard to see, a switch keeps
the walk to coarser beaches.

    stet run --watch       # serves it at http://127.0.0.1:8080
    stet test --scripts    # the page tests need Chromium, and the scripts Python too
    stet prove

Stet's pages are experimental, and this one has been tried only in Chromium, and not on a real phone.
Forced colors, as in Windows' contrast themes, hide the card's gauges and blend bars, and the dials'
tracks.

## Rules that the brief doesn't give

- **"Matched worst"** means on the beach just played, and not on average. Of two properties that both
  score 0, it's the one that's further out. A tie goes to the dial that comes first. The rule carries on
  from the end of one walk to the start of the next.
- **"Varies most"** means from the beach before. That property moves at least 7 of its dial's 20
  notches, and each of the others moves 1 to 4.
- **The score** is the average of the four properties' points. Each falls evenly from 100 to nothing,
  which is about nine notches out. Every grain counts once, whatever its size. It goes by the visible
  grains even where that costs the right blend a few points, as it can if the size or variety is wrong.
- The card names each ingredient's share. Each is rounded by itself, so they needn't add up to 100.
- **A pinch is a fair sample.** A recipe fixes its grains' widths and roundnesses, and how many are
  of each ingredient. Chance decides which is which, and each one's outline, tint and place.
- **The note on big grains** is about the beach's widest tenth. They stood out if their share of the
  sand in view is 8 or more points above their share of the grains, and otherwise there were "No
  giants to mislead you". They "may have fooled you" if the mix is at least 8% coarser, and "weren't
  to blame" if it's that much finer. Between those, variety decides in the same way, at 4 points above
  or below the beach's. Whenever it's that far out, the note ends with both figures.
- **The note on bright grains** judges shell and coral alike. Either stood out if its share of the
  light is 8 or more points above its share of the grains. It "may have fooled you" if the mix has 8
  or more points too much of it, and wasn't to blame with that much too little. The note is about
  coral if the beach has coral and no shell, if coral stood out and shell didn't, or if coral may have
  fooled the player and shell didn't. Otherwise it's about shell. Show lights that ingredient in both
  samples.
- There's one more look, of four seconds, at each beach, and a switch turns the timer off.
- **A touch on a dial is judged once, when it's first over 15 pixels from where it landed.** If it has
  gone further sideways than up or down, it's a drag, which turns that dial and doesn't scroll. Otherwise
  it's a swipe, which only scrolls, and so is any touch that the browser has already taken for a scroll.
  One that's lifted before either is a tap, and sets the dial as it lifts.
- A look scrolls the whole loupe and its timer into view, and the loupe is never taller than the
  window. A phone shows one loupe at a time until they're sieved, and so does a short, wide window.
- **In any one window, both looks and the mixing show the loupe at one width.** So a scroll bar that
  takes up room is always there, even when there's nothing to scroll.
- The whole mix is on the screen whichever dial has the focus, and however it got there. So a window
  that shows one loupe at a time has no dials until the first look.
- Sieving scrolls to the beach's columns. In a narrow window the score is below them, and the page
  goes there only when it's asked to. The "Score ↓" button for that stays on the screen, in a lane
  beside the sand, and never covers a column, a label or a count.
- **For a second and a half after "Skip to the score" or "Open the logbook" is tapped or clicked, a tap
  or click where it was does nothing.** That's its place in the window, however the page has scrolled,
  and it goes for practice too. Keys, and presses anywhere else, work at once. When "Skip to the score"
  goes away by itself, it leaves no dead spot.
- A reload starts a new walk, and an address such as `/?seed=7` always starts at the same beach.
- Every finished walk counts toward the best, timed or not, and whatever its address. Its total is
  saved as its fifth beach is sieved, and a saved best is believed.
- A dial's focus ring is drawn whole.
- The logbook shows each row's five figures, their headings, both pictures and "Practice" without
  scrolling sideways, at any width from 320 up.

### Keeping to coarser sand

- The switch "Keep to coarser sand" is just above "Next beach" and "Walk on", and nowhere else. It
  starts off, and stays as it's set until a reload. What counts is how it's set when one of those two
  is pressed, so it never changes a beach that's been reached.
- A new beach is **too fine** if its size is below notch 7. After a beach that's itself below 7, it's
  too fine only if it's no coarser than that one.
- **With the switch on, no beach that's arrived at is too fine.** One that would have been gets another
  size, and keeps its name, variety, roundness and ingredients. Any other comes just as it would if the
  switch were off for that press, grain for grain. Later beaches follow on from the one that came.
- The new size still moves as "varies most" says, so the forecast stays true. It's drawn by lot from
  the coarser side of the beach that's left. From notch 14 up there's no room there for a leap, so it
  leaps finer, but no further than notch 7.
- **If the switch is never turned on, every walk is as it was before there was one,** grain for grain.
- The size dial keeps all its notches, and these walks count toward the best like any other.

### Practice

- The score card and each row of the logbook have a "Practice" button. "Back" is beside the heading
  throughout, and is the only way out. It returns to that card or row, with the samples as they were.
- **Practice never changes the walk:** its scores, pictures, averages, best and forecast, or any grain
  of a beach that's still to come.
- It always opens with the two pinches that were scored, and the dials where they were sieved. There's
  no wave or timer. While mixing there are no points or hints, so the stepping stones are put away.
- Whichever dial has the focus, it and both whole pinches are on the screen, at one size.
- **The page stays still while a finger turns a dial that's in view.** One that's half hidden is brought
  just into view, and so stays under the finger.
- "Check this try" sieves and scores **the two pinches on show**, as the walk does, and starts from the
  size columns, piled by bulk. "Adjust" goes back to that try's grains and dials.
- A try's card has its score and verdict, the last six tries since practice was opened, and each
  property's points with their change from the mix that counted. It has no forecast, notches or measures.
- **A try that's short of 100 gets one hint,** about the property that it matched worst. Its direction
  goes by the visible grains. For ingredients it names the one that's furthest short and the one that's
  furthest over, in whole percentages, and a tie goes to coral, then shell.
- **A hint passes over an ingredient whose dial is already right,** even if rounding leaves its share
  as far out as another's, as it can in the coarsest sand.
- **One notch turned as a hint says always brings that dial nearer to the beach's.**
- Once a try beats the score that counted, that beach's card and row say "Practiced to" the best try
  there. A try counts from when it's checked, even if its card isn't waited for. The figure never goes
  down, and lasts until a new walk or a reload.

## The rules, and how they're kept

The proofs cover the game's rules, and not the page around them. None says what's on the screen, or that
the page never stops with an error. It's only tested, mostly from one seed, that the page keeps one walk,
passes each click on to it, and shows its grains and figures.

**Scoring uses the grains that are visible.** The score is worked out from the same two lists of
grains that are drawn, and never from the dials.
- Checked on every pour: the circle round each grain is inside the loupe and overlaps no other. A
  layout that fails is shaken again, and after 20 tries the pour would give up with an error. It's
  proved that this check is right, that no pinch gets past it, and that no grain is left out to make
  room. That every size and variety does settle is only tested.
- Proved: each measure of a pinch is an average over all of its grains, to the nearest whole number.
- Proved: the score on the card, and each one in the log, compares the beach's pinch with the
  player's. Each property loses points evenly with its own gap, and the score is their average,
  rounded down. It's 100 just when the measured variety, roundness and ingredients are the same, and
  the average widths are within half a percent.
- Only tested: the painting. The tests read the canvases' pixels, and find every grain in its place
  and its color, in both loupes and the logbook's ten pictures. In the loupes and the logbook's first
  row they also check points on the grains' outlines, and that the floor between them is bare. Other
  tests check that an outline stays inside its circle, and is rounder at each notch.
- Only tested: that the whole pinch is on the screen during both looks, at the size that the mix is
  shown. That's tried in nine windows, from 568 by 320 up, as a phone is turned, and as its address
  bar slides away. Other tests try nine windows for the columns and the score, ten for the Score
  button's lane, and fourteen for the mix, as the dials are tabbed through and the page is scrolled.
- Only tested: that the loupe has one width for both looks and the mixing, in 120 windows from 320 by
  300 up, each with a scroll bar that takes up room and without.
- Only tested: that the logbook fits without scrolling sideways, at ten widths from 320 to 1920.
- Only tested: that every picture comes back after the browser has wiped its canvases, as it does
  when its graphics process restarts.

**A touch changes only the dial that's tapped or dragged sideways, and scrolling never changes the mix.**
- Only tested: swipes that wobble, slant and wander, from the thumb and track of every dial, in the walk
  and in practice. So are taps, drags, an interrupted touch and two fingers, all by emulated touch.

**A second tap within a second and a half can't throw away a card or the logbook.**
- Only tested: taps or clicks on the middle and corners of both buttons' places, in four windows, and
  that a key, a press beside the place and a later press all work.

**A beach is seen, mixed and logged once.** These are proved of each public method that changes a
walk, including any that's added later.
- Proved: a beach keeps the same pinch until it's left, and the player's changes only when the dials
  are set. A beach can't be sieved before it's been looked at, and has no more than two looks.
- Proved: a new walk, and moving on to a beach, put the dials in the middle, whatever the beach is.
- Proved: sieving adds the two pinches on the table to the log. Nothing else changes the log until a
  new walk empties it, and a walk ends with five beaches in it.
- Proved: once a beach is sieved, nothing changes until the player moves on, and that never leads
  back to mixing it.
- Only tested: the walk's total and averages, and the best walk that's saved.

**The columns account for every grain exactly once.**
- Proved: for each of the three sieves, every grain is in one column, once, and the columns hold
  nothing else.
- Only tested: where one column ends and the next begins, and that each grain rests inside its own
  tube with none hiding another. The tests also find every grain of both samples on the canvas, for
  each sieve and both ways of piling, and count those over each label against its figure.

**Every target can be reached with the dials.**
- Proved: from the start of any beach of any walk, the player can look, set the dials to that beach's
  recipe and sieve it. The score is then 100, however the grains fall.
- Only tested: that the sliders on the page reach both ends of each dial and pass on their settings,
  that a finger can bring the blend's thumbs together, and that each notch changes the grains as its
  dial says.

**The next beach varies most in the property that was matched worst.**
- Proved: on moving to the next beach, or to the next walk, the property that was matched worst
  moves at least 7 notches, and each of the others moves 1 to 4. That holds when keeping to coarser sand
  too. "Matched worst" is as given above, with its rules for ties and for scores of 0.
- Only tested: the counting of notches between two recipes, which that proof takes as given, and that
  the leap is also the largest change when the two beaches' grains are measured.

**With the switch on, no beach is too fine, and with it off, nothing has changed.**
- Proved: moving on with it on, to the next beach or the next walk, never comes to a beach that's too
  fine. One that would have been keeps its name, variety, roundness and ingredients. Otherwise the walk
  is just as it would be with the switch off for that press, down to each grain and its place.
- Only tested: that walks with it off are as they were before there was a switch, for ten beaches from
  each of five seeds, and that every size that's allowed does come up.
- Only tested: where the switch is shown, how long it stays set, and that both buttons pass it on.

**The notes say whether big or bright grains may have misled the player.** They go by each grain's
circle and a rough brightness for each ingredient, so they can say that a mix leans toward a lure, but
not why.
- Proved: the verdict is never "saw past the big grains" when the variety is 4 or more points out.
- Proved: if shell or coral stood out, and the mix has 8 or more points too much of it, the verdict on
  bright grains is "may have fooled you".
- Proved: the verdict is that no bright grains stood out just when neither shell nor coral did.
- Proved: both verdicts, and the choice of shell or coral, follow the rules above. The grains that
  are picked out for an ingredient are just those that are made of it.
- Only tested: finding the widest tenth and its shares, which decide whether there were giants; each
  ingredient's brightness; the words and figures that a verdict is shown in; and what Show lights.

**Practice never changes the walk.**
- Proved: once a beach is sieved, no move but moving on changes the walk.
- Checked by the compiler: only the walk's score card and the logbook's summary can move on, and only
  sieving a beach of the walk saves anything.
- Only tested: that practice shows neither that card nor that summary, and never swaps the walk for
  another. So it's only tested that the next beach and the next walk start with the same grains as
  without practice, and that Back shows the samples as they were.

**A try is scored from the two pinches on show.**
- Proved: practice opens with the pinches and dials of the visit that it's given. The beach's pinch
  never changes, and the mix changes only when the dials are set, which a checked try refuses.
- Proved: a try's score compares those two pinches by the walk's rules, and the beach's recipe scores
  100. Each check adds that score to the run, which keeps the last six.
- Proved: a beach's best is raised just when a checked try beats both it and the score that counted,
  and recording a try never lowers or loses one.
- Only tested: that each Practice button opens its own beach, that those pinches are the ones that are
  drawn and sieved, the changes in points, and that the bests are kept until a new walk and no longer.
- Only tested: that a dial, its ring and both pinches are on the screen, in fifteen windows and as a
  phone is turned. Scrolling by hand can hide the dial, though not the pinches, until it's next turned.
- Only tested: that the page stays still for a finger, on each dial at both edges of three short windows.

**A notch turned as a hint says brings that dial nearer to the beach's.**
- Proved: there's a hint just when a try is short of 100. It's about the property that was matched
  worst, and points the way that the grains do.
- Proved: a hint on ingredients names the one that's furthest short and the one that's furthest over,
  wherever the dial agrees with the grains. It never names one whose dial is already right.
- Proved: trading a notch of one for the other, as that hint says, is possible and gets nearer to the
  beach's blend. Between coral and rock, that takes a notch of both thumbs, and one alone may not help.
- Only tested: that a hint on size, variety or roundness gets nearer, and that the beach's own blend is
  never what's matched worst, which would be an error. The tests try every pair of settings of size
  and variety, every pair of roundnesses, and every blend. A hint's wording is only tested too.

That no two grains are alike, that the wave hides a beach outside its looks, and the timer are only
tested.

## The code

It's all in site/src.

| | |
|-|-|
| Rules | `recipe`, `grain`, `scoop`, `packing`, `pinch`, `texture`, `score`, `sieve`, `lures`, `coast`, `walk`, `practice`, `hint` |
| Geometry | `outline`, `layout`, `piles`, `scene` |
| Painting | `grain_art`, `sprites`, `scenery`, `water`, `picture`, `wipes` |
| State and views | `game`, `practicing`, `app`, `samples`, `workbench`, `dials`, `fingers`, `field_guide`, `sorting`, `findings`, `scorecard`, `logbook`, `practice_bench`, `try_card`, `dead_spots` |

The page tests share helpers.tests, which plays the game, and canvas_helpers.tests, which reads sand
back from a canvas. The scripts in site/test drive the built site in Chromium, for the wiped canvases,
the address bar, the scroll bar, the focus ring, two dials turned at once and a finger whose moves go
unreported, which a page test can't imitate or see.

It uses Stet's look, its tabs, its two-thumbed slider and extra/data_table. The counts under the
tubes are a plain list and not a data table, since they're labels that have to line up with a canvas.
A try's four marks are a list too, as they are on the walk's card.
