/* First come the page's parts, as they are in every window. What differs from one kind of window to
   another is all at the foot, under THE WINDOWS.

   <main> has the class "walk" or "practice", and one for the stage on show, such as "stage-mixing". */

@import "stet/look";

@palette { color: #e8b765 }

:root {
  --font-heading: "Iowan Old Style", "Palatino Linotype", Palatino, Georgia, serif;
  --radius: 10px;
  --deep: #08212a;
  --panel: #0f313b;
  --line: #27515c;
  --ink: #f4eee2;
  --faint: #a3c2c5;
  --brass: #ecc77e;
  --coral: #d98f6d;
  --shell: #f5ecdf;
  --rock: #55525f;
  --room-for-a-dial: 9rem;
}

body {
  min-height: 100dvh;
  color: var(--ink);
  background: radial-gradient(90rem 46rem at 32% 38%, #12404b, var(--deep) 75%) var(--deep);
}

/* The page is no wider than lets a sieved beach fit the window's height. Whatever sizes a loupe goes
   by svh, which stays the same when a phone's address bar slides away. */
main { max-width: clamp(68rem, 200svh - 20rem, 100rem); margin: 0 auto; padding: 1rem var(--edge) 2rem; background: none; --edge: 1.75rem; --border: var(--line) }
h1, h2, h3, p, figure { margin: 0 }
h1 { font-size: 1.75rem; font-weight: 500 }
h2 { font-family: var(--font-heading); font-size: 1.35rem; font-weight: 500 }

main > header { display: flex; align-items: center; justify-content: space-between; row-gap: 0.5rem; margin-bottom: 1.25rem }
.walk > header { flex-wrap: wrap; column-gap: 2rem }
.practice > header { column-gap: 0.75rem }
.practice > header button { flex: none; min-height: 2.75rem }
hgroup p { color: var(--faint); font-size: 0.9rem }

.bench { display: grid; grid-template-columns: minmax(0, 1fr) 19.5rem; gap: 1.75rem; align-items: start }
.samples { display: grid; grid-template-columns: repeat(2, minmax(0, 1fr)); gap: 1.5rem }
canvas { display: block; width: 100%; aspect-ratio: 1 }

/* The browser would otherwise scroll to keep up with whatever the notes push down as they appear. */
html { overflow-anchor: none }

/* A scroll bar that came and went would change the loupe's width between a look and the mixing. */
html { overflow-y: scroll; scrollbar-color: var(--line) var(--deep) }

.panel {
  display: grid;
  gap: 1rem;
  padding: 1.25rem;
  border: 1px solid var(--line);
  border-radius: 16px;
  background: var(--panel);
}

.prompt p { margin-top: 0.25rem; min-height: 4.4em; color: var(--faint); font-size: 0.9rem; line-height: 1.45 }
.actions { display: flex; align-items: center; gap: 0.6rem; min-height: 2.75rem }
.actions button { flex: 1; min-height: 2.75rem; white-space: nowrap }
button:not(.primary, .plain, [role="tab"]) { border-color: var(--line); background: #17424e; color: var(--ink) }
button:not(.primary, .plain, [role="tab"]):enabled:hover { background: #1f5361 }
.dead-spot { position: fixed; z-index: 100 }
.switch { display: flex; gap: 0.6rem; min-height: 2.75rem; align-items: center; color: var(--faint); font-size: 0.9rem; font-weight: 400 }
.countdown { display: flex; flex: 1; align-items: center; gap: 0.5rem; font-variant-numeric: tabular-nums; white-space: nowrap }
.meter { flex: 1; height: 0.4rem; border-radius: 1rem; background: var(--deep) }
.meter div { height: 100%; border-radius: inherit; background: var(--brass) }

.progress { margin-inline: auto -1rem; color: var(--faint); font-size: 0.9rem }
.trail { display: flex; flex: none; gap: 0.9rem; margin: 0; padding: 0; list-style: none }
.trail li {
  display: grid;
  place-items: center;
  width: 2.6rem;
  height: 2.3rem;
  margin: 0;
  border: 2px dotted #4a7b85;
  border-radius: 58% 42% 52% 48% / 52% 56% 44% 48%;
  font-size: 0.9rem;
}
.trail li:nth-child(even) { border-radius: 44% 56% 42% 58% / 58% 46% 54% 42% }
.trail li:has(strong) { border: 0; background: var(--shell); color: var(--deep) }
.trail li.here { border: 2px solid var(--brass) }
.trail li.here:has(strong) { background: var(--brass) }

/* The score */

.scorecard { gap: 0.85rem; outline: 0 }
.verdict { display: flex; align-items: center; gap: 0.85rem; scroll-margin-block: 1.25rem }
.to-score { display: none }
.verdict h2 { font-size: 1.15rem; line-height: 1.15 }
.verdict p, .forecast { color: var(--faint); font-size: 0.85rem; line-height: 1.35 }
.practiced { color: var(--brass); font-size: 0.85rem; font-weight: 500; white-space: nowrap }
/* The switch is as tall as a finger needs, but takes that room from the gaps on either side. */
.scorecard .switch { justify-self: start; margin-block: -0.6rem }
.forecast strong { color: var(--ink) }
.total { color: var(--brass); font: 500 3.5rem / 1 var(--font-heading) }
.marks { margin: 0; padding: 0; list-style: none }
.marks li { margin: 0; padding: 0.65rem 0; border-top: 1px solid var(--line) }
.marks h3 { display: flex; justify-content: space-between; margin-bottom: 0.2rem; font-size: 0.95rem }
.points { color: var(--brass) }
.reading { display: grid; grid-template-columns: 2.6rem 1fr 4.9rem; align-items: center; gap: 0 0.5rem; color: var(--faint); font-size: 0.8rem; line-height: 1.6 }
.measure { color: var(--ink); font-variant-numeric: tabular-nums; text-align: end; white-space: nowrap }
.mark-ingredients .measure { grid-column: 2 / -1; margin-block: -0.2rem 0.3rem; text-align: start; white-space: normal }
.gauge { position: relative; height: 2px; margin-inline: 5px; background: var(--line) }
.gauge i { position: absolute; top: -4px; width: 10px; height: 10px; margin-left: -5px; border-radius: 50%; background: #6fdccf }
.reading + .reading .gauge i { background: var(--brass) }
.blend-bar { grid-column: 2 / -1; display: flex; height: 9px; overflow: hidden; border-radius: 3px }

/* A try's card */

.run { font-size: 0.9rem; font-variant-numeric: tabular-nums }
.change { margin-inline-start: auto; color: var(--faint); font-weight: 400 }
.change + .points { width: 2.75rem; text-align: end }
.advice { color: var(--brass); font: 500 1.15rem / 1.25 var(--font-heading) }

/* The samples */

.sample figcaption { margin-bottom: 0.6rem; color: var(--ink); text-align: center }
.looking { max-width: 19rem; margin: 0.75rem auto 0; gap: 1rem }
.frame { position: relative; margin-inline: auto; scroll-margin-block: 0.5rem }

/* A picture fits the window's height, with the timer or the counts under it. */
.frame { max-width: calc(100svh - 4.75rem) }

/* A window that has the dials under the mix pins the tray, so that they slide behind it and the mix stays
   in view. It does that by giving --pinned an empty value. Where that isn't set, these have no effect. */
.tray { position: var(--pinned) sticky; top: var(--pinned) 0; z-index: var(--pinned) 1; backdrop-filter: var(--pinned) blur(2rem) }

/* A control that's given the focus is then brought to the foot of the window, clear of the mix. */
html { scroll-padding-block: var(--pinned) calc(100svh - 30px) 28px }

.afloat {
  position: absolute;
  margin-top: -32%;
  left: 50%;
  translate: -50%;
  min-height: 3rem;
  padding-inline: 1.4rem;
  border-radius: 2rem;
  box-shadow: 0 6px 20px #04303f88;
  font-size: 1rem;
  white-space: nowrap;
}

/* Only a desktop has room to show this. */
.field-guide { display: none; grid-template-columns: repeat(3, 1fr); gap: 1.5rem; margin: 1.5rem 0 0; padding: 0; list-style: none }
.field-guide li { margin: 0; color: var(--faint); font-size: 0.85rem; line-height: 1.4; text-align: center }
.field-guide canvas { width: 9rem; margin: 0 auto 0.5rem; aspect-ratio: 3; border-radius: 2rem; background: #2f6c77 }
.field-guide strong { color: var(--ink) }

/* The columns */

.tally { position: absolute; top: 0; inset-inline: 0; text-align: center; font-size: 0.85rem; animation: appear 0.5s 2.6s backwards }
.tally strong { display: block; font-size: 1rem; font-weight: 500 }
.key { color: var(--faint) }
.key::before { content: ""; display: inline-block; width: 1.4rem; height: 3px; margin-inline-end: 0.4rem; background: #6fdccf; vertical-align: middle }
.tubes { display: flex; margin: 0.3rem 0 0; padding: 0; list-style: none; animation: appear 0.6s backwards }
.tubes li { display: grid; flex: 1 1 0; margin: 0; color: var(--faint); font-size: 0.78rem; line-height: 1.25; text-align: center; white-space: nowrap }
.tubes strong { color: var(--ink); font-size: 0.95rem }
.tubes small { color: inherit; font-size: inherit }
.tubes .bare :is(strong, small) { opacity: 0.45 }
.stage-sieved .frame:not(:has(.tubes)) { padding-bottom: 3.44rem }
.toolbar { display: flex; flex-wrap: wrap; align-items: center; justify-content: space-between; gap: 0 1.5rem; margin-top: 0.5rem }
.toolbar .switch { min-height: 0 }
.toolbar [role="tablist"] { margin: 0 }
.tray [role="tabpanel"] { padding: 0 }
.caption { margin-top: 0.5rem; color: var(--faint); font-size: 0.85rem }
.toolbar [role="tab"]:not([aria-selected="true"]) { color: var(--faint) }

.findings { display: grid; grid-template-columns: repeat(2, minmax(0, 1fr)); gap: 1.5rem; margin-top: 0.7rem; animation: appear 0.5s }
.findings article {
  display: grid;
  grid-template-columns: 1fr auto;
  align-content: start;
  align-items: center;
  gap: 0.15rem 0.75rem;
  padding: 0.55rem 0.9rem 0.7rem;
  border: 1px solid var(--line);
  border-radius: 12px;
  background: var(--panel);
}
.findings h3 { font-size: 0.95rem }
.findings p { grid-column: 1 / -1; color: var(--faint); font-size: 0.85rem; line-height: 1.4 }
.findings .followed { border-color: var(--coral) }
.findings .followed h3 { color: #ffb896 }
.findings article button[aria-pressed="true"]:enabled:is(*, :hover) { background: var(--brass); color: var(--deep) }

@keyframes appear { from { opacity: 0 } }

/* The dials */

.dials { display: grid; gap: 1rem; margin: 0; padding: 0; border: 0 }
.dials:disabled { opacity: 0.45 }
.dial { display: grid; gap: 0.15rem }
.dial > :first-child { font-size: 0.95rem; font-weight: 600 }
.ends { display: flex; justify-content: space-between; color: var(--faint); font-size: 0.8rem }

.dial { --thumb-width: 20px }

/* The thumb fills the slider, so its focus ring has to be let out. */
.dial input { height: 28px; margin: 0; overflow: visible; appearance: none; background: none; cursor: pointer }
.dial input::-webkit-slider-runnable-track { height: 28px; background: none }
.dial input::-moz-range-track, .dial input::-moz-range-progress { background: none }
.dial input::-webkit-slider-thumb {
  appearance: none;
  width: var(--thumb-width);
  height: 26px;
  margin-top: 1px;
  border: 2px solid var(--deep);
  border-radius: 7px;
  background: linear-gradient(#f7e2a8, #c59d55);
  box-shadow: none;
}
.dial input::-moz-range-thumb {
  box-sizing: border-box;
  width: var(--thumb-width);
  height: 26px;
  border: 2px solid var(--deep);
  border-radius: 7px;
  background: linear-gradient(#f7e2a8, #c59d55);
}

/* A tick for each of the dial's notches. */
.dial > input {
  width: 100%;
  background: linear-gradient(to right, #5f8f97 2px, transparent 2px) 9px center / calc((100% - 20px) / 20) 10px repeat-x;
}

/* The thumbs' inner edges are the cuts, so the colored bar is inset by one thumb at each end. */
.blend {
  background: linear-gradient(to right, var(--coral) var(--coral-ends), var(--shell) 0 var(--rock-begins), var(--rock) 0)
    center / calc(100% - 2 * var(--thumb-width)) 12px no-repeat;
}

.swatch::before {
  content: "";
  display: inline-block;
  width: 0.7rem;
  height: 0.7rem;
  margin-inline-end: 0.3rem;
  border: 1px solid #ffffff55;
  border-radius: 50%;
  vertical-align: -0.08rem;
}
i.of-coral, .of-coral::before { background: var(--coral) }
i.of-shell, .of-shell::before { background: var(--shell) }
i.of-rock, .of-rock::before { background: var(--rock) }

/* The logbook */

.logbook { --background: var(--panel); --card: var(--panel); --muted: #17424e; --muted-foreground: var(--faint); --row-background: transparent }
.logbook td { font-size: 1rem; vertical-align: middle }
.logbook .entry-name { font-family: var(--font-heading); font-size: 1.15rem }
.logbook .entry-total { color: var(--brass); font-size: 1.15rem; font-weight: 600 }
.beach-entry { display: grid; justify-items: start; gap: 0.35rem }
.beach-entry :is(button, p) { font-family: var(--font-sans) }

/* The pictures shrink to whatever room the figures leave them. */
.pair { display: grid; grid-template-columns: repeat(2, minmax(0, var(--picture))); gap: 0.5rem; --picture: 7rem }

@media (prefers-reduced-motion: reduce) {
  .tally, .tubes, .findings { animation: none }
}

/* THE WINDOWS

   The rules above hold in every window, and each block below adds to them.

   Window               What it shows                                   Its blocks
   A desktop            Both loupes, the guide, the panel beside them   Wide
   A tablet             Both loupes, the panel under them               Narrow, Tablet
   A phone, upright     One loupe at a time, the panel under it         Narrow, Small, Phone
   A phone on its side  One loupe at a time, the dials beside it        Small, Sideways

   Any short, wide window counts as a phone on its side. By its width, that also takes Wide or Narrow,
   and Phone if it's as narrow as one. */

/* Wide: the panel is beside the samples. */

@media (width > 62rem) {
  /* Beside the summary, the table can be as narrow as 36rem. */
  .logbook :is(th, td):not(:first-child) { padding-inline-start: 0 }

  @media (height > 40rem) {
    :is(.stage-arriving, .stage-mixing) .field-guide { display: grid }
  }
}

/* Narrow: the panel is under the samples. */

@media (width <= 62rem) {
  /* A pinned tray can slide the whole length of this, where a grid would keep it to its own row. */
  .bench { display: flex; flex-direction: column; align-items: stretch; gap: 1rem }
  .dials, .marks { display: grid; grid-template-columns: repeat(auto-fit, minmax(16rem, 1fr)); column-gap: 2rem }
  .walk > header { flex-wrap: nowrap }
  .prompt p { min-height: 0 }
  .progress { display: none }

  /* The columns can fill the screen, with no other sign that there's a card below them. */
  .to-score {
    display: flex;
    position: sticky;
    bottom: 0.5rem;
    width: 2.75rem;
    min-height: 2.75rem;
    margin: 0.75rem calc(0.25rem - var(--edge)) 0 auto;
    padding: 0.25rem;
    font-size: 0.8rem;
    line-height: 1.15;
    white-space: normal;
  }

  /* The sand scrolls past that button, so it leaves it a lane down the window's edge. */
  .stage-sieved .samples { --lane: calc(3.25rem - var(--edge)); padding-right: var(--lane) }
}

/* Tablet: the mix and its dials show before the first look, too. */

@media (40rem < width <= 62rem) and (height > 40rem) {
  html:has(.stage-arriving, .stage-mixing) { --pinned: ; }
  .practice.stage-mixing .frame { max-width: calc(100svh - var(--room-for-a-dial)) }
}

/* Small: the walk shows one loupe at a time until they're sieved, so both are seen at the same size.
   Practice shows both, side by side. */

@media (width <= 40rem) or (height <= 40rem) {
  .dials { gap: 0.35rem }

  .walk hgroup p,
  .walk.stage-arriving :is(.sample.mix, .dials),
  .walk.stage-looking .sample.mix,
  .walk.stage-mixing :is(.sample.beach, .prompt p) { display: none }
  .walk:not(.stage-sieved) .samples { grid-template-columns: minmax(0, 1fr) }

  .practice h1 { font-size: 1.1rem; line-height: 1.1 }
  .practice hgroup p { font-size: 0.8rem }
  .practice.stage-mixing .samples { gap: 0.4rem }
  .practice.stage-mixing h2 { font-size: 1rem; white-space: nowrap }
}

/* Phone: everything is closer together. */

@media (width <= 40rem) {
  main { padding-block: 0.6rem 1.5rem; --edge: 0.9rem }
  main > header { margin-bottom: 0.5rem }
  .walk > header { column-gap: 0.5rem }
  h1 { font-size: 1.1rem; line-height: 1.1 }
  h2 { font-size: 1.15rem }
  .trail { gap: 0.25rem }
  .trail li { width: 1.9rem; height: 1.7rem; font-size: 0.75rem }
  .samples { gap: 0.75rem; --widest: max(18rem, 100svh - 31rem) }
  .sample { width: 100%; max-width: var(--widest); margin-inline: auto }
  .sample figcaption { margin-bottom: 0.25rem }
  .findings { grid-template-columns: minmax(0, 1fr); gap: 0.75rem }
  .panel { gap: 0.6rem; padding: 0.8rem 1rem }
  .dial { gap: 0 }
  .toolbar { gap: 0.75rem }
  .pair { --picture: 5.5rem }
  .beach-entry { grid-template-columns: 1fr auto; align-items: center; width: 100%; row-gap: 0 }
  .stage-looking .panel :is(.dials, .actions) { display: none }

  /* It's upright, or too narrow for Sideways. */
  @media (orientation: portrait) or (width < 34rem) {
    html:has(.stage-mixing) { --pinned: ; }
    .practice.stage-mixing .frame { max-width: calc(100svh - var(--room-for-a-dial)) }

    /* Any room that's left balances the Score button's lane, to keep the columns centered. */
    .stage-sieved .samples {
      grid-template-columns: minmax(0, 1fr);
      padding-left: clamp(0px, 100% - var(--widest) - var(--lane), var(--lane));
    }
  }
}

/* Sideways: until they're sieved, the loupes stay in view beside the dials. */

@media (orientation: landscape) and (width >= 34rem) and (height <= 40rem) {
  /* There's no room for the header over the loupe, so it goes over the panel. */
  :is(.stage-arriving, .stage-looking, .stage-mixing) {
    display: grid;
    grid-template-rows: auto 1fr;
    align-items: start;
    column-gap: 1rem;

    &.walk { grid-template-columns: minmax(0, 1fr) minmax(17.5rem, 0.8fr) }
    &.practice { grid-template-columns: minmax(0, 1fr) 17.5rem; --edge: 0.9rem }
    > header { margin-bottom: 0.5rem }
    &.walk > header { flex-wrap: wrap }
    .progress { margin-inline-end: 0 }
    .bench { display: contents }
    .tray { grid-area: 1 / 1 / span 2 }
    .dials { grid-template-columns: minmax(0, 1fr) }
  }

  .stage-mixing .tray { position: sticky; top: 0.5rem }

  /* The browser doesn't scroll to a dial if any of it shows, so a dial's height at each edge doesn't count. */
  html:has(.stage-mixing) { scroll-padding-block: 28px }
}
