# Match the Beach Sand

This is a game of texture and memory, drawn on a canvas. You glimpse a magnified pinch of reef sand,
and then mix a pinch that feels the same. Every turn of a dial pours new grains, so there's nothing
to copy but the feel of the whole. Sieves then show how close you came, and whether a few big or
bright grains misled you.

## Running it

    stet run --watch       # serves the game at http://127.0.0.1:8080
    stet test --scripts    # the page tests need Chromium, and the scripts need Python too
    stet prove             # proves the claims about the game's rules

## Playing it

A game is a *walk* of five beaches, and each beach has three steps.

1. **Look.** A wave draws back from the beach's pinch for eight seconds. You can have one more look,
   of four seconds, and a switch turns the timer off.
2. **Mix.** You work four dials: grain size, variety (how mixed the sizes are), roundness, and the
   blend of coral, shell and rock. Each dial runs from notch 0 to notch 20.
3. **Sieve.** Both pinches fall into columns, by size, roundness or ingredient. The columns are piled
   by bulk, as the eye weighs them, or by count, as the score does. A card scores your mix out of 100.

Once a beach is sieved you can practice there, with its pinch beside yours. If fine sand is hard to
see, a switch keeps the walk to coarser beaches. A logbook adds up the walk at its end.

To try it, open <http://127.0.0.1:8080/?seed=7>, which always starts at Turtle Notch.

1. Press "Let the wave draw back", "Seen enough" and "Sieve both", without moving a dial. The card
   gives you 36, "From another ocean", and says that Cowrie Cove will differ most in variety.
2. Press "Practice" and "Check this try". The hint is "Try more alike".
3. Press "Adjust". An arrow key turns a dial one notch, so turn Grain size 6 to the right, and Variety
   and Roundness each 7 to the left. Turn the left thumb of Ingredients 3 to the left, which makes it
   20% coral and 45% shell.
4. Press "Check this try" again. It scores 100, "The very same sand".

## What's proved, and what's only tested

The proofs cover the rules of the game, for every input. Among other things, they show that the score
comes from the two pinches' grains, that the columns hold every grain once, that every beach can be
matched for 100, and that the next beach varies most in what you matched worst.

They don't cover the page around those rules. None says what's on the screen, or that the page never
stops with an error. It's only tested, mostly from one seed, that the page keeps one walk, passes each
click on to it, and shows its grains and figures.

Stet's pages are experimental. This one has been tried only in Chromium, with emulated touch, and not
on a real phone. Forced colors, as in Windows' contrast themes, hide the card's gauges and blend bars,
and the dials' tracks.

The sections below give each rule once, under the way that it's checked. SPEC.md has the owner's brief.

### The grains

These are proved:
- No grain is left out of a pinch to make room.
- The check on a pinch's layout is right, and no pinch gets past it. It runs on every pour, and asks
  that the circle round each grain is inside the loupe and overlaps no other. A layout that fails is
  shaken again, and after 20 tries the pour would give up with an error.

These are only tested:
- Every size and variety does settle into a layout.
- A pinch is a fair sample. The dials fix its grains' widths and roundnesses, and how many are of each
  ingredient. Chance decides which is which, and each one's outline, tint and place, so no two are alike.
- An outline stays inside its circle, and is rounder at each notch.
- Every grain is painted in its place and its color, in both loupes and the logbook's ten pictures.
  The outlines, and the bare floor between them, are checked in the loupes and the logbook's first row.
- Every picture comes back after the browser has wiped its canvases, as it does when its graphics
  process restarts.

### The score

The card gives each of the four properties its points, and one that's about nine notches out gets none.
It also names each ingredient's share. Each is rounded by itself, so they needn't add up to 100.

These are proved:
- Each measure of a pinch is an average over all of its grains, to the nearest whole number, so every
  grain counts once, whatever its size.
- The score on the card, and each one in the log, compares the beach's grains with the player's, and
  never the dials. That can cost the right blend a few points if the size or variety is wrong.
- Each property's points fall evenly with its own gap, from 100 to nothing. The score is their average,
  rounded down. It's 100 just when the measured variety, roundness and ingredients are the same, and the
  average widths are within half a percent.
- Every beach can be matched. From its start, the player can look, set the dials to its recipe and
  sieve it, and the score is then 100, however the grains fall.

It's only tested that the sliders reach both ends of each dial and pass on their settings, and that each
notch changes the grains as its dial says.

### The columns and the notes

The two notes go by each grain's circle and a rough brightness for each ingredient. So they can say that
a mix leans toward big or bright grains, but not why.

These are proved:
- For each of the three sieves, every grain is in one column, once, and the columns hold nothing else.
- The note on big grains is about the beach's widest tenth. They *stood out* if their share of the sand
  in view is 8 or more points above their share of the grains, and otherwise there were "No giants to
  mislead you". They "may have fooled you" if the mix is at least 8% coarser, and "weren't to blame" if
  it's that much finer. Between those, variety decides in the same way, at 4 points above or below the
  beach's. So the verdict is never "saw past the big grains" when the variety is that far out.
- The note on bright grains judges shell and coral alike. Either stood out if its share of the light is
  8 or more points above its share of the grains. It then "may have fooled you" if the mix has 8 or more
  points too much of it, and wasn't to blame with that much too little.
- That note is about coral if the beach has coral and no shell, if coral stood out and shell didn't, or
  if coral may have fooled the player and shell didn't. Otherwise it's about shell. So it always warns
  of either one that may have fooled her, and says that none stood out just when neither did.
- The grains that are picked out for an ingredient are just those that are made of it.

These are only tested:
- Each column takes the grains that its label describes. Every grain is painted inside its own tube,
  over the count that it's part of, and none hides another, for each sieve and both ways of piling.
- The widest tenth and its shares, which decide whether there were giants, are worked out correctly,
  and so is each ingredient's brightness.
- Each verdict is shown with the right words and figures. Whenever the variety is 4 or more points out,
  the note on big grains ends with both pinches' varieties.
- "Show" lights the grains that its note is about, in both samples.

### The walk

These are proved of every public method that changes a walk, including any that's added later:
- A new walk, and moving on to a beach, put the dials in the middle, whatever the beach is.
- A beach keeps the same pinch until it's left, and the player's changes only when the dials are set.
- A beach can't be sieved before it's been looked at, and has no more than two looks.
- Sieving adds the two pinches on the table to the log. Nothing else changes the log until a new walk
  empties it, and a walk ends with five beaches in it.
- Once a beach is sieved, nothing changes until the player moves on, and that never leads back to
  mixing it.

The compiler checks that only the walk's score card and the logbook's summary can move on, and that
only sieving a beach of the walk saves anything.

These are only tested:
- The timer ends each look on time, and the wave hides the beach outside them.
- A reload starts a new walk. An address with a seed always starts at the same beach, and the same play
  from there pours the same grains.
- The logbook's total and averages are those of the five beaches.
- Every finished walk counts toward the best, whatever its address and however its switches are set.
  Its total is saved as its fifth beach is sieved, and a saved best is believed.

### The next beach

The property that was *matched worst* is the one with the fewest points on the beach just played, and
not on average. Of two that both score 0, it's the one that's further out, and a tie goes to the dial
that comes first. A new beach is *too fine* if its size is below notch 7, unless it's coarser than the
beach before.

These are proved, both from beach to beach and from the end of one walk to the start of the next:
- The property that was matched worst moves at least 7 notches from the beach before, and each of the
  others moves 1 to 4. That holds with "Keep to coarser sand" on too.
- With that switch on, no beach that's arrived at is too fine. One that would have been gets another
  size, and keeps its name, variety, roundness and ingredients. Any other comes just as it would if the
  switch were off for that press, down to each grain and its place.

These are only tested:
- The card's forecast names the property that will leap.
- The notches between two recipes are counted correctly, which the proof takes as given. The leap is
  also the largest change when the two beaches' grains are measured.
- With the switch off, a beach comes however fine it is.
- The other size is drawn by lot from the coarser side of the beach that's left. From notch 14 up there's
  no room there for a leap, so it leaps finer, but no further than notch 7. Every size that's allowed
  does come up, and later beaches follow on from the one that came.
- The switch is just above "Next beach" and "Walk on", and nowhere else. It starts off, and stays as it's
  set until a reload. What counts is how it's set when one of those two is pressed, so it never changes
  a beach that's been reached. The size dial keeps all its notches.

### Practice

These are proved:
- Practice opens with the two pinches that were scored, and the dials where they were sieved. The
  beach's pinch never changes, and the mix changes only when the dials are set, which a checked try
  refuses. So "Adjust" goes back to that try's grains and dials.
- "Check this try" scores those two pinches by the walk's rules, and the beach's recipe scores 100. Each
  check adds its score to a run of the last six tries since practice was opened.
- A beach's best try is raised just when a checked try beats both it and the score that counted, and
  recording a try never lowers or loses one.
- A try gets one hint just when it's short of 100. The hint is about the property that was matched worst,
  and points the way that the visible grains do.
- A hint on ingredients names the one that's furthest short and the one that's furthest over, in whole
  percentages, wherever the dial agrees with the grains. A tie goes to coral, then shell. It passes over
  one whose dial is already right, even if rounding leaves its share as far out as another's, as it can
  in the coarsest sand.
- Trading a notch of one ingredient for the other, as that hint says, is possible and gets nearer to the
  beach's blend. Between coral and rock, that takes a notch of both thumbs, and one alone may not help.

These are only tested:
- Practice never changes the walk: its scores, pictures, averages, best and forecast, or any grain of a
  beach that's still to come. The walk's proofs go part of the way, but they don't say that practice
  shows neither the walk's card nor its summary, or that it never swaps the walk for another.
- The score card and each row of the logbook have a "Practice" button, which opens that beach. "Back" is
  beside the heading throughout, and is the only way out. It returns to that card or row, with the
  samples as they were.
- There's no wave or timer. While mixing there are no points or hints, so the stepping stones that show
  the walk's scores are put away.
- The pinches that are scored are the ones that are drawn and sieved. A checked try starts from the size
  columns, piled by bulk.
- A try's card has its score and verdict, the run of tries, the hint's words, and each property's points
  with their change from the mix that counted. It has no forecast, notches or measures.
- A beach's card and row say "Practiced to" its best try, until a new walk or a reload. A try counts from
  when it's checked, even if its card isn't waited for.
- One notch turned as a hint on size, variety or roundness says brings that dial nearer to the beach's.
  The beach's own blend is never what's matched worst, which would be an error. The tests try every pair
  of settings of size and variety, every pair of roundnesses, and every blend.

### The screen

All of these are only tested:
- A look scrolls the whole loupe and its timer into view, and keeps them there as a phone is turned. The
  loupe is never taller than the window.
- In any one window, both looks and the mixing show the loupe at one width, even as a phone's address
  bar slides away. So a scroll bar that takes up room is always there, even with nothing to scroll.
- A phone shows one loupe at a time until they're sieved, and so does a short, wide window. Such a window
  has no dials until the first look.
- Whichever dial has the focus, and however it got there, the whole mix is on the screen. A dial's focus
  ring is drawn whole.
- In practice, that dial and both whole pinches are on the screen, with the pinches at one size. Scrolling
  by hand can hide the dial, though not the pinches, until it's next turned.
- Sieving scrolls to the beach's columns. In a narrow window the score is below them, and the page goes
  there only when it's asked to. The "Score ↓" button for that stays on the screen, in a lane beside the
  sand, and never covers a column, a label or a count.
- The logbook shows each row's five figures, their headings, both pictures and "Practice" without
  scrolling sideways, at any width from 320 pixels up.

### Touches and second taps

All of these are only tested:
- A touch on a dial is judged once, when it's first over 15 pixels from where it landed. If it has gone
  further sideways than up or down, it's a drag, which turns only that dial and doesn't scroll. Otherwise
  it's a swipe, which only scrolls, and so is any touch that the browser has already taken for a scroll.
  One that's lifted before either is a tap, and sets the dial as it lifts.
- An interrupted touch changes nothing, two fingers are judged apart, and a finger can bring the blend's
  thumbs together.
- In practice, the page stays still while a finger turns a dial that's in view. One that's half hidden is
  brought just into view, and so stays under the finger.
- For a second and a half after "Skip to the score" or "Open the logbook" is tapped or clicked, a tap or
  click where it was does nothing, so a second tap can't throw away a card or the logbook. That dead spot
  is its place in the window, however the page has scrolled, and it goes for practice too. Keys, and
  presses anywhere else, work at once. When "Skip to the score" goes away by itself, it leaves no dead spot.

## The code

The code is in site/src. Start with `walk` for the rules, and with `app` for the page.

| What it does | Its files |
|-|-|
| The rules of the sand | `recipe`, `grain`, `scoop`, `packing`, `pinch`, `texture`, `sieve` |
| The rules of the game | `score`, `lures`, `coast`, `walk`, `practice`, `hint` |
| Geometry | `outline`, `layout`, `piles`, `scene` |
| Painting | `grain_art`, `sprites`, `scenery`, `water`, `picture`, `wipes` |
| State | `game`, `looks`, `best_walk`, `practicing`, `tray`, `on_show` |
| The walk's views | `app`, `workbench`, `field_guide`, `scorecard`, `logbook` |
| Practice's views | `practice_bench`, `try_card` |
| Views that are shared | `samples`, `dials`, `sorting`, `findings`, `card`, `next_beach`, `switch` |
| The browser and the device | `scrolling`, `fingers`, `dead_spots`, `stillness` |

`game` holds the walk, and `practicing` holds practice. `on_show` gives the views whichever of them is
open, and `tray` holds how its two samples are displayed. site/style.css styles the parts first, and
ends with a block for each kind of window.

A .tests file covers the module of its name, or else one feature, as `coarse_sand`, `score_button` and
`practice_layout` do. The tests share four files of helpers. `helpers` plays the page, `walk_helpers`
plays a `Walk` to match, `canvas_helpers` reads sand back from a canvas, and `window_helpers` finds
places in the window and touches them. Spec functions, the limits in claims and the tests' own models
look like copies of the code on purpose, so keep them independent of it.

The scripts in site/test drive the built site in Chromium, for what a page test can't imitate or see.
They cover wiped canvases, the address bar, the scroll bar, the focus ring, two dials turned at once,
and a finger whose moves go unreported.

The page uses Stet's look, its tabs, its two-thumbed slider and extra/data_table. The counts under the
tubes are a plain list and not a data table, since they're labels that have to line up with a canvas.
A try's four marks are a list too, as they are on the walk's card.
