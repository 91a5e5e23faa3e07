@import "stet/look";

@palette { color: #f0b93a; gray: warm }

:root {
  --font-heading: "Iowan Old Style", "Palatino Linotype", Palatino, Georgia, serif;
  --radius: 8px;
  --night: #0f0c16;
  --slate: #1b1725;
  --edge: #322b42;
  --gold: #f5c451;
  --faint: #b1a8c0;

  /* What's under the cellar: the heat in a match, the commentary, and a row of buttons. Each has a
     gap above it. "The window", at the end of this file, keeps room for them by these sizes. */
  --gap-above: 0.3rem;
  --heat-height: 2.1rem;
  --commentary-height: 2.4rem;
  --transport-height: 2.75rem;
}

html, body, main.dark { background: var(--night) }

.masthead h1 { margin: 0; color: var(--gold); font-size: 2rem; line-height: 1.1 }
.masthead p { margin: 0.3rem 0 0; color: var(--faint) }

.stage { position: relative; user-select: none; -webkit-user-select: none }
.stage svg { display: block; width: 100%; height: auto }
svg { stroke-linecap: round; stroke-linejoin: round }
#cellar { position: absolute; inset: 0; will-change: transform }
.handle, .handle:hover, .handle:active {
  position: absolute;
  min-height: 0;
  padding: 0;
  border-radius: 1rem;
  background: none;
  cursor: grab;
  touch-action: none;
}
.handle span { position: absolute }
.handle:active { cursor: grabbing }
.landing { fill: #f5c45114; stroke: var(--gold); stroke-width: 4; stroke-dasharray: 10 14 }
.name-tag {
  font-family: ui-monospace, Menlo, Consolas, monospace;
  font-weight: bold;
  text-anchor: middle;
}
.string { stroke-width: 2px; stroke-dasharray: 0 3px; vector-effect: non-scaling-stroke }
.tips { fill: white; stroke-width: 16; stroke-opacity: 0.4; paint-order: stroke }
.spark {
  fill: none;
  stroke: #fff3c4;
  stroke-width: 16;
  stroke-dasharray: 1 4;
  stroke-linecap: butt;
}

@media (prefers-reduced-motion: no-preference) {
  .carried { animation: drop-in 0.45s cubic-bezier(0.3, 1.6, 0.6, 1) }
}

@keyframes drop-in { from { opacity: 0; transform: translateY(-90px) } }

.heat {
  display: flex;
  flex-wrap: wrap;
  align-items: center;
  justify-content: center;
  gap: 0 0.9rem;
  min-height: var(--heat-height);
  margin: var(--gap-above) 0 0;
  font-family: var(--font-heading);
  font-size: 1.4rem;
  line-height: 1.2;
  text-align: center;
}
.heat strong { color: var(--gold); overflow-wrap: anywhere }
.heat svg { margin-inline-end: 0.4rem }

@media (prefers-reduced-motion: no-preference) {
  .heat strong { animation: pop 0.7s cubic-bezier(0.3, 1.8, 0.6, 1) }
}

@keyframes pop { from { opacity: 0; transform: scale(0.6) } }

.commentary {
  display: grid;
  place-items: center;
  min-height: var(--commentary-height);
  margin: var(--gap-above) 0 0;
  color: var(--faint);
  line-height: 1.2;
  text-align: center;
}
.commentary.racing {
  color: #fbf1d7;
  font-family: var(--font-heading);
  font-size: 1.4rem;
  font-style: italic;
}

.transport {
  display: flex;
  flex-wrap: wrap;
  align-items: center;
  gap: 0.5rem;
  margin-top: var(--gap-above);
}
.transport .primary { min-width: 10rem; font-weight: 650 }
.transport button { min-height: var(--transport-height) }
.transport .icon { width: var(--transport-height) }
.transport input { flex: 1 1 8rem; width: auto; margin-inline: 0.4rem }

.controls { display: grid; align-content: start; gap: 0.8rem; min-width: 0 }
.controls:focus { outline: none }
.phrase input { height: 2.75rem; font-size: 1.15rem; font-weight: 600 }
.problem { display: block; flex-basis: 100%; color: var(--gold) }
.problem:not(:empty) { margin-top: 0.3rem }

.lineup { display: grid; gap: 0.45rem; margin: 0; padding: 0; list-style: none }
.lineup li {
  display: grid;
  grid-template-columns: minmax(0, 1fr) 9.4rem auto;
  align-items: center;
  gap: 0.35rem;
  margin: 0;
  padding: 0.5rem 0.6rem;
  border-radius: var(--radius);
  background: color-mix(in oklab, var(--sprout) 7%, var(--slate));
}
.lineup input { color: var(--sprout); font-weight: 700 }
.lineup small { grid-column: 1 / -1; color: var(--faint) }

.extras { position: relative; display: flex; flex-wrap: wrap; align-items: center; gap: 0.4rem }
.seed { display: flex; align-items: center; gap: 0.5rem; margin-inline-start: auto }
.seed input { width: 4.2rem }

/* This goes as the field is left, so it takes no room, or a button would move out from under a press. */
.extras .problem {
  position: absolute;
  inset: 100% 0 auto auto;
  z-index: 1;
  padding: 0.3rem 0.6rem;
  border: 1px solid var(--edge);
  border-radius: var(--radius);
  background: var(--slate);
}

.standings { display: grid; grid-template-columns: minmax(0, 1fr); gap: 0.45rem }
.standings header { display: flex; align-items: center; justify-content: space-between }
.standings h2 { margin: 0; font-size: 1.15rem }
.standings .scroller { margin-inline: -10px; padding-inline: 10px; overflow: auto }
.standings :is(th, td) {
  height: auto;
  padding: 0.35rem;
  background: var(--slate);
  font-variant-numeric: tabular-nums;
  white-space: nowrap;
}
.standings th { position: relative; border-bottom: 0; box-shadow: 0 1px #7e7870 }
.standings .numeric { text-align: end }
.standings td { color: var(--sprout) }
.standings td:is(:nth-child(2), :nth-child(4)) { font-weight: 700 }
.standings .wrap { line-height: 1.3; overflow-wrap: anywhere; white-space: normal }
.standings small { color: var(--faint) }
.counted { display: flex; flex-wrap: wrap; align-items: center; gap: 0.3rem }
.counted [aria-current="true"] { box-shadow: inset 0 0 0 1px var(--gold) }

.match { display: flex; align-items: center; gap: 0.7rem }
.match button { flex: none }
.match small { margin: 0; line-height: 1.25 }
.match small:not(.problem) { color: var(--faint) }

/* In a match the fields are locked, but they still say who is racing what. */
.controls :is(input, select):disabled { border-color: var(--edge); opacity: 1 }

.score {
  display: flex;
  align-items: center;
  justify-content: space-between;
  gap: 0.5rem;
  font-variant-numeric: tabular-nums;
}
.score span:first-child { min-width: 7.2em }
.score .left { min-width: 3.6em; text-align: end }
.score strong { color: var(--sprout) }
.score.winner strong { color: #8fe06c }
.score i {
  position: relative;
  flex: 1;
  height: 0.45rem;
  background: linear-gradient(to right, var(--sprout) var(--left), var(--edge) 0);
}
.score i::after {
  content: "";
  position: absolute;
  inset: -3px auto -3px var(--notch);
  width: 2px;
  background: var(--gold);
  outline: 1px solid var(--night);
}

/* The census reads as a sum. */
.census {
  display: grid;
  grid-template-columns: repeat(5, 1fr);
  gap: 0;
  margin: 0;
  padding: 0.55rem 0;
  border-block: 1px solid var(--edge);
  text-align: center;
}
.census div { position: relative; display: flex; flex-direction: column-reverse }
.census div + div::before {
  content: "+";
  position: absolute;
  inset: 0.2rem auto auto -0.3em;
  color: var(--faint);
}
.census div:last-child::before { content: "=" }
.census div:last-child dd { color: var(--gold) }
.census dd { margin: 0; font-size: 1.2rem; font-weight: 700; font-variant-numeric: tabular-nums }
.census dt { color: var(--faint); font-size: 0.8rem; font-weight: 400 }

.recent h2 { margin: 0 0 0.4rem; font-size: 1.15rem }
.recent p { margin: 0; color: var(--faint) }
.recent footer {
  display: flex;
  flex-wrap: wrap;
  align-items: center;
  justify-content: space-between;
  gap: 0.4rem;
  margin-top: 0.6rem;
  color: var(--faint);
}
.history { display: grid; grid-template-columns: repeat(2, minmax(0, 1fr)); gap: 0.4rem }
.history button {
  display: block;
  padding: 0.35rem 0.6rem;
  border: 1px solid var(--edge);
  border-radius: var(--radius);
  background: var(--slate);
  text-align: start;
}
.history button:hover, .history button[aria-current="true"] { border-color: var(--sprout) }
.history button > * {
  display: block;
  overflow: hidden;
  text-overflow: ellipsis;
  white-space: nowrap;
}
.history strong { color: var(--sprout) }
.history .shared { overflow-wrap: anywhere; white-space: normal }
.history b { color: var(--gold) }
.history small { color: var(--faint) }

/* The window

   The cellar, its captions and the first row of buttons have to be in view together, and
   layout.tests checks that they are. The cellar is always 4 wide by 3 high.

   A large window has two columns, with the controls beside the cellar. Three queries change that:

   1. A narrow window, or a turned phone, has one column, with the controls below.
   2. A turned phone also has the captions and buttons beside the cellar.
   3. A short window that's too square for 2 keeps them below it, in smaller type.

   So 2 and 3 each add to 1, and never apply together. A query can't use a variable, so the numbers
   in 3 have to be worked out again if the sizes at the top of this file change. */

/* Room is kept under the cellar in two ways. The first sets its column's width, so that the cellar
   is as large as the window's height allows and the buttons line up with its edges. It counts on
   one line for each caption, and stops at 32rem, so that the buttons keep enough width. */
main {
  --page-margin: 1rem;
  --captions-room: calc(var(--gap-above) + var(--commentary-height));
  --buttons-room: calc(var(--gap-above) + var(--transport-height));
  --spare-room: 0.25rem;
  --around-cellar: calc(
    2 * var(--page-margin) + var(--captions-room) + var(--buttons-room) + var(--spare-room)
  );
  display: grid;
  grid-template:
    "arena masthead" auto
    "arena controls" 1fr / minmax(0, max(32rem, (100dvh - var(--around-cellar)) * 4 / 3)) 21.5rem;
  justify-content: center;
  gap: 0.9rem 1.5rem;
  padding: var(--page-margin);
}

main:has(.heat) {
  --captions-room: calc(2 * var(--gap-above) + var(--heat-height) + var(--commentary-height));
}

.masthead { grid-area: masthead }
.controls { grid-area: controls }

.arena {
  --above-cellar: var(--page-margin);
  grid-area: arena;
  align-self: start;
  position: sticky;
  top: var(--above-cellar);
  container-type: inline-size;
}

/* The second shrinks the cellar within its column, when the first isn't enough: there's only one
   column, it's at its least width, or a caption has wrapped. The scene is the cellar and its
   captions, which take the room that they really need. So only the buttons' is set aside, with half
   a pixel more for rounding. */
.scene {
  --half-a-pixel: 0.03rem;
  display: flex;
  flex-direction: column;
  max-height: calc(100dvh - var(--above-cellar) - var(--buttons-room) - var(--half-a-pixel));
}
.scene > p { flex: none }

/* Until it has to shrink, it's as wide as the column, and so 75% of that high. */
.stage { flex: 0 1 75cqw; align-self: center; min-height: 6rem; aspect-ratio: 4 / 3 }

/* 1. At 54rem wide, the controls and margins leave the cellar only 29rem. A turned phone is any
   window that's up to 32rem high and at least 7/4 as wide, which takes in screens of 16:9. */
@media (max-width: 54rem), (min-aspect-ratio: 7 / 4) and (max-height: 32rem) {
  main { --page-margin: 0.75rem; grid-template: "masthead" "arena" "controls" / minmax(0, 1fr) }
  .masthead h1 { font-size: 1.7rem }
  .arena { --above-cellar: 0rem; position: static }
  .transport button:not(.icon, .primary) { flex: 1 0 auto }
  .commentary.racing { font-size: 1rem }
  .heat { font-size: 1.15rem }
}

/* 2. The cellar has the window's height, less 0.5rem above and below. That's measured in `svh`, so
   that it keeps its size as a phone's toolbar comes and goes. */
@media (min-aspect-ratio: 7 / 4) and (max-height: 32rem) {
  .arena {
    --beside-cellar: clamp(12rem, 34vw, 21.5rem);
    display: grid;
    grid-template:
      "stage heat" auto
      "stage commentary" 1fr
      "stage transport" auto / minmax(0, calc((100svh - 1rem) * 4 / 3)) var(--beside-cellar);
    justify-content: center;
    column-gap: 0.75rem;
    scroll-margin-block: 0.5rem;
  }
  .scene { display: contents }
  .stage { grid-area: stage; align-self: start }
  .heat { grid-area: heat; flex-direction: column }
  .commentary { grid-area: commentary }
  .transport { grid-area: transport }
  .transport .primary { flex: 1 1 100% }
  .transport input { flex-basis: 4rem }
}

/* 3. Small captions are for windows where full ones would cost the cellar too much. In a match, the
   full ones and the buttons take 8.2rem, and one column's margins take 1.5rem of the width.

   - The cellar would have to shrink at all if height < (100vw - 1.5rem) * 3 / 4 + 8.2rem, which is
     about 75vw + 7rem.
   - It would be smaller than on the same screen held upright if (height - 8.2rem) * 4 / 3 <
     height - 1.5rem. That's below 28.3rem, which is rounded up to 29rem. */
@media (aspect-ratio < 7 / 4) and (height <= 29rem) and (height < calc(75vw + 7rem)) {
  .heat { min-height: 0; margin-top: 0.1rem; font-size: 1rem }
  .commentary, .commentary.racing { min-height: 1.7rem; margin: 0; font-size: 0.75rem }
  .commentary { line-height: 1.1 }
  .transport .primary { min-width: 8.5rem }
  .transport input { flex-basis: 2rem; min-width: 0 }
}
