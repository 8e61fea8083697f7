# Match the Beach Sand

A game of texture and memory, drawn on a canvas. A wave draws back from a magnified pinch of reef
sand for eight seconds. You then work four dials to mix a pinch that feels the same: grain size,
variety (how mixed the sizes are), roundness, and the blend of coral, shell and rock. Every turn of a
dial pours new grains, so there's nothing to copy but the feel of the whole.

Both pinches then run through sieves into columns, by size, roundness or ingredient. The columns can
be piled by bulk, as the eye weighs them, or by count, as the score does, and two notes say whether
big or bright grains may have misled you. Five beaches make a walk.

    stet run --watch    # serves it at http://127.0.0.1:8080
    stet test           # the page tests need Chromium
    stet prove

Stet's pages are experimental, and this one has been tried only in Chromium.

## Where the brief was silent

- **"Matched worst"** means on the beach just played, and not on average. A tie goes to the dial that
  comes first. The rule carries on from the end of one walk to the start of the next.
- **"Varies most"** means from the beach before. That property moves at least 7 of its dial's 20
  notches, and each of the others moves 1 to 4.
- **The score** is the average of the four properties' points. Each falls evenly from 100 to nothing,
  which is about nine notches out. Every grain counts once, whatever its size.
- **A pinch is a fair sample.** A recipe fixes its grains' widths and roundnesses, and how many are
  of each ingredient. Chance decides which is which, and each one's outline, tint and place.
- There's one more look, of four seconds, at each beach, and a switch turns the timer off.
- The best walk's total is saved, timed or not. A reload starts a new walk, and an address such as
  `/?seed=7` always starts at the same beach.

## The rules, and how they're kept

**Scoring uses the grains that are visible.** The score is worked out from the same two lists of
grains that are drawn, and never from the dials.
- Proved: in any pinch, the circle round each grain is inside the loupe and overlaps no other, and no
  grain is left out to make room. This holds because the layout is checked on every pour, and shaken
  again if it fails. After 20 tries the pour would give up with an error.
- Proved: the pinches that are logged are the ones that were on the table, and a beach is logged once.
  Full marks need the same measured variety, roundness and ingredients, and an average width within
  half a percent.
- Only tested: that every size and variety settles, that an outline stays inside its circle, the
  sums that measure a pinch and turn its gaps into points, and the painting.

**The columns account for every grain exactly once.**
- Proved: for each of the three sieves, every grain is in one column, once, and the columns hold
  nothing else.
- Only tested: where one column ends and the next begins, the counts under the tubes, and that each
  grain is drawn inside its own tube with none hiding another.

**Every target can be reached with the dials.**
- Proved: at any beach of any walk, if the dials are set to that beach's recipe, the score is 100,
  however the grains fall.
- Only tested: that the sliders on the page reach both ends of each dial and pass on their settings.

**The next beach varies most in the property that was matched worst.**
- Proved: the property that lost the most points moves by more notches than any other, and by at
  least 7.
- Only tested: that it's also the largest change when the two beaches' grains are measured.

That no two grains are alike, the wave and its timer, the notes on big and bright grains and the
logbook are only tested. Those notes go by each grain's circle and a rough brightness for each
ingredient, so they can say that a mix leans toward a lure, but not why.

## The code

It's all in site/src.

| | |
|-|-|
| Rules | `recipe`, `grain`, `scoop`, `packing`, `pinch`, `texture`, `score`, `sieve`, `lures`, `coast`, `walk` |
| Geometry | `outline`, `layout`, `piles`, `scene` |
| Painting | `grain_art`, `sprites`, `scenery`, `water`, `picture` |
| State and views | `game`, `app`, `samples`, `workbench`, `dials`, `field_guide`, `sorting`, `findings`, `scorecard`, `logbook` |

It uses Stet's look, its tabs, its two-thumbed slider and extra/data_table. The counts under the
tubes are a plain list and not a data table, since they're labels that have to line up with a canvas.
