@import "stet/look";

@palette { color: #e8b765 }

:root {
  --font-heading: "Iowan Old Style", "Palatino Linotype", Palatino, Georgia, serif;
  --radius: 10px;
  --deep: #08212a;
  --panel: #0f313b;
  --line: #27515c;
  --ink: #f4eee2;
  --faint: #a3c2c5;
  --brass: #ecc77e;
  --coral: #d98f6d;
  --shell: #f5ecdf;
  --rock: #55525f;
}

body {
  min-height: 100dvh;
  color: var(--ink);
  background: radial-gradient(90rem 46rem at 32% 38%, #12404b, var(--deep) 75%) var(--deep);
}

main { max-width: 90rem; margin: 0 auto; padding: 1rem 1.75rem 2rem; background: none }
h1, h2, h3, p, figure { margin: 0 }
h1 { font-size: 1.75rem; font-weight: 500 }
h2 { font-family: var(--font-heading); font-size: 1.35rem; font-weight: 500 }

main > header { display: flex; flex-wrap: wrap; align-items: center; justify-content: space-between; gap: 0.5rem 2rem; margin-bottom: 1.25rem }
hgroup p { color: var(--faint); font-size: 0.9rem }

.bench { display: grid; grid-template-columns: minmax(0, 1fr) 19.5rem; gap: 1.75rem; align-items: start }
.samples { display: grid; grid-template-columns: repeat(2, minmax(0, 1fr)); gap: 1.5rem }
canvas { display: block; width: 100%; aspect-ratio: 1 }

.panel {
  display: grid;
  gap: 1rem;
  padding: 1.25rem;
  border: 1px solid var(--line);
  border-radius: 16px;
  background: var(--panel);
}

.prompt p { margin-top: 0.25rem; min-height: 4.4em; color: var(--faint); font-size: 0.9rem; line-height: 1.45 }
.actions { display: flex; align-items: center; gap: 0.6rem; min-height: 2.75rem }
.actions button { flex: 1; min-height: 2.75rem; white-space: nowrap }
button:not(.primary, .plain, [role="tab"]) { border-color: var(--line); background: #17424e; color: var(--ink) }
button:not(.primary, .plain, [role="tab"]):enabled:hover { background: #1f5361 }
.pace { color: var(--faint); font-size: 0.9rem; font-weight: 400 }
.countdown { display: flex; flex: 1; align-items: center; gap: 0.5rem; font-variant-numeric: tabular-nums; white-space: nowrap }
.meter { flex: 1; height: 0.4rem; border-radius: 1rem; background: var(--deep) }
.meter div { height: 100%; border-radius: inherit; background: var(--brass) }

/* The samples */

.sample figcaption { margin-bottom: 0.6rem; color: var(--ink); text-align: center }
.frame { position: relative }
.afloat {
  position: absolute;
  top: 66%;
  left: 50%;
  translate: -50%;
  min-height: 3rem;
  padding-inline: 1.4rem;
  border-radius: 2rem;
  box-shadow: 0 6px 20px #04303f88;
  font-size: 1rem;
  white-space: nowrap;
}

/* The dials */

.dials { display: grid; gap: 1rem; margin: 0; padding: 0; border: 0 }
.dials:disabled { opacity: 0.45 }
.dial { display: grid; gap: 0.15rem }
.dial > :first-child { font-size: 0.95rem; font-weight: 600 }
.ends { display: flex; justify-content: space-between; color: var(--faint); font-size: 0.8rem }

.dial { --thumb-width: 20px }
.dial input { height: 28px; margin: 0; appearance: none; background: none; cursor: pointer }
.dial input::-webkit-slider-runnable-track { height: 28px; background: none }
.dial input::-moz-range-track, .dial input::-moz-range-progress { background: none }
.dial input::-webkit-slider-thumb {
  appearance: none;
  width: var(--thumb-width);
  height: 26px;
  margin-top: 1px;
  border: 2px solid var(--deep);
  border-radius: 7px;
  background: linear-gradient(#f7e2a8, #c59d55);
  box-shadow: none;
}
.dial input::-moz-range-thumb {
  box-sizing: border-box;
  width: var(--thumb-width);
  height: 26px;
  border: 2px solid var(--deep);
  border-radius: 7px;
  background: linear-gradient(#f7e2a8, #c59d55);
}

/* A tick for each of the dial's notches. */
.dial > input {
  width: 100%;
  background: linear-gradient(to right, #5f8f97 2px, transparent 2px) 9px center / calc((100% - 20px) / 20) 10px repeat-x;
}

/* The thumbs' inner edges are the cuts, so the colored bar is inset by one thumb at each end. */
.blend {
  background: linear-gradient(to right, var(--coral) var(--coral-ends), var(--shell) 0 var(--rock-begins), var(--rock) 0)
    center / calc(100% - 2 * var(--thumb-width)) 12px no-repeat;
}

.swatch::before {
  content: "";
  display: inline-block;
  width: 0.7rem;
  height: 0.7rem;
  margin-inline-end: 0.3rem;
  border: 1px solid #ffffff55;
  border-radius: 50%;
  vertical-align: -0.08rem;
}
.of-coral::before { background: var(--coral) }
.of-shell::before { background: var(--shell) }
.of-rock::before { background: var(--rock) }
