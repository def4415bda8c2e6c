@import "stet/look";

@palette { color: #2f6b3f; gray: warm }

:root {
  --font-heading: "Iowan Old Style", "Palatino Linotype", Palatino, Georgia, "Liberation Serif", serif;
  --radius: 10px;
  --paper: #f7f1df;
  --ink: #2c3a2a;
  --faint-ink: #626b55;
  --rule: #ddd3b4;
  --front: #d9560f;
  --rear: #2274d0;
}

body { background: var(--paper); color: var(--ink); }

/* The board is as large as the window allows, with the panel beside it. */
.game {
  --panel: 19rem;
  --board: min(100vw - var(--panel) - 4.5rem, (100dvh - 6.5rem) * 1.5);
  display: grid;
  align-content: center;
  gap: 0.75rem;
  width: fit-content;
  min-height: 100dvh;
  margin-inline: auto;
  padding: 0.75rem 0 1.25rem;
  background: none;
  color: var(--ink);
}

.game > header { display: flex; align-items: center; gap: 0.25rem; }
.game > header [aria-pressed]:not(:hover) { background: none; }
h2 { font-family: var(--font-heading); }
h1 { margin: 0 auto 0 0; font-size: 1.9rem; letter-spacing: 0.02em; white-space: nowrap; }
h1 span { font-size: 0.62em; font-style: italic; font-weight: 500; letter-spacing: 0; }

main {
  display: grid;
  grid-template: "board briefing" auto "board controls" 1fr / var(--board) var(--panel);
  gap: 0.7rem 1.5rem;
}

.board {
  grid-area: board;
  align-self: start;
  position: relative;
  aspect-ratio: 3 / 2;
  overflow: hidden;
  border-radius: 14px;
  background: #9fc46c;
  box-shadow: 0 0 0 1px rgb(60 80 40 / 0.3), 0 10px 28px -12px rgb(50 60 20 / 0.6);
}

.board canvas { position: absolute; inset: 0; width: 100%; height: 100%; }
.action { touch-action: none; user-select: none; }
.action.over-arrow { cursor: pointer; }
.action.over-carrier { cursor: grab; }
.action.dragging { cursor: grabbing; }

.briefing { grid-area: briefing; }
.briefing p { margin: 0; }
.briefing h2 { margin-block: 0.1rem 0.35rem; font-size: 1.7rem; }
.briefing header { display: flex; align-items: center; justify-content: space-between; gap: 0.5rem; }
.briefing button { flex: none; background: #ebe4c9; }
.briefing h2, .atlas b { white-space: pre-wrap; overflow-wrap: anywhere; }
.advice { min-height: 3lh; line-height: 1.4; }

.eyebrow, .score dt {
  color: var(--faint-ink);
  font-size: 0.72rem;
  font-weight: 700;
  letter-spacing: 0.09em;
  text-transform: uppercase;
}

.controls { grid-area: controls; display: flex; flex-direction: column; gap: 0.65rem; }

.score { display: flex; margin: 0; padding-block: 0.6rem; border-block: 1px solid var(--rule); }
.score div { flex: 1; display: block; text-align: center; }
.score dd { margin: 0; font: 700 1.7rem / 1.15 var(--font-heading); font-variant-numeric: lining-nums; }

.report { min-height: 3.5rem; margin: 0; align-content: center; padding: 0.5rem 0.75rem; border-radius: var(--radius); line-height: 1.35; }
.report:not(:empty) { background: #ebe4c9; }
.report.refused { background: #fbdcd2; color: #8f1d12; font-weight: 600; }

.pads { display: flex; justify-content: space-between; }

.pad {
  display: grid;
  grid-template-areas: ". north ." "west name east" ". south ." "keys keys keys";
  grid-template-rows: repeat(3, 2.8rem);
  grid-template-columns: repeat(3, 2.8rem);
  gap: 2px;
  place-items: center;
}

.pad.front { --carrier: var(--front); }
.pad.rear { --carrier: var(--rear); }
.pad b { grid-area: name; color: color-mix(in srgb, var(--carrier) 80%, black); font-size: 0.85rem; }
.pad small { grid-area: keys; margin-top: 0.25rem; color: var(--faint-ink); }
.pad .north { grid-area: north; }
.pad .east { grid-area: east; }
.pad .south { grid-area: south; }
.pad .west { grid-area: west; }

.pad button {
  display: grid;
  place-items: center;
  width: 100%;
  height: 100%;
  padding: 0;
  border-radius: 12px;
  background: var(--carrier);
  box-shadow: inset 0 -3px rgb(0 0 0 / 0.22);
  color: white;
  touch-action: manipulation;
}

.pad button svg { width: 1.35rem; height: 1.35rem; stroke-width: 3; }
.pad button.hinted { outline: 4px solid #f8c630; outline-offset: 1px; }
.pad button:hover { filter: brightness(1.12); }
.pad button:active { translate: 0 1px; box-shadow: none; }
.pad button[aria-disabled="true"] { background: #ebe4c9; box-shadow: none; color: #c4bb9b; filter: none; opacity: 1; }

.tools { display: grid; grid-auto-columns: 1fr; grid-auto-flow: column; gap: 0.4rem; }
.tools button { flex-direction: column; gap: 0.15rem; height: auto; padding: 0.45rem 0; background: #ebe4c9; font-size: 0.8rem; touch-action: manipulation; }
.tools button:hover:enabled { background: #e0d6b0; }

.sheet { position: absolute; inset: 0; cursor: crosshair; touch-action: none; user-select: none; }
.sheet:focus-visible { outline: 3px solid #2f6b3f; outline-offset: -3px; border-radius: 14px; }
.sheet svg { display: block; width: 100%; height: 100%; pointer-events: none; }
.cursor { fill: none; stroke: white; stroke-width: 0.08; filter: drop-shadow(0 0 0.04px black); }
.anchor { fill: rgb(248 198 48 / 0.6); stroke: #c98a0b; stroke-width: 0.06; }
.choice { fill: rgb(255 255 255 / 0.35); stroke: white; stroke-width: 0.05; stroke-dasharray: 0.14; }

.bench { gap: 0.4rem; }
.bench .tools { gap: 0.25rem; }
.bench .tools button { position: relative; min-width: 0; font-size: 0.72rem; }
.bench .tools button[aria-pressed="true"] { background: #2f6b3f; color: white; }
.bench .tools small { position: absolute; inset: 0.1rem 0.3rem auto auto; color: inherit; font-size: 0.6rem; opacity: 0.75; }
.finish { display: flex; flex-direction: row; gap: 0.25rem; }
.finish input { flex: 1; width: 0; }
.finish button { align-self: stretch; }
.finish button:not(.primary) { flex: none; flex-direction: column; gap: 0; width: 3.2rem; padding: 0.25rem 0; background: #e0d6b0; font-size: 0.72rem; }
.whereabouts { margin: 0; overflow: hidden; color: var(--faint-ink); font-size: 0.8rem; text-overflow: ellipsis; white-space: nowrap; }

.stars { display: inline-flex; gap: 0.1em; color: #b9ae8a; }
.stars span { display: flex; }
.stars .earned { color: #c98a0b; }
.stars .earned svg { fill: #f8c630; }

dialog { background: var(--paper); color: var(--ink); }
dialog::backdrop { background: rgb(30 45 25 / 0.45); }

.arrival { width: 28rem; justify-items: center; text-align: center; }
.arrival h2 { font-size: 1.8rem; }
.arrival .stars svg { width: 2.6rem; height: 2.6rem; stroke-width: 1.3; }
.arrival footer { justify-content: center; }

.wind-farm { width: 100%; height: auto; margin-top: auto; border-radius: var(--radius); }
.wind-farm text { fill: #1d3517; font-size: 11px; font-weight: 700; }
.blade { fill: white; stroke: #7d8b99; stroke-width: 0.5; }
.blade.missing { fill: none; stroke: #5f8ca3; stroke-dasharray: 2 2; }

@keyframes turn { to { rotate: 1turn; } }

@media (prefers-reduced-motion: no-preference) {
  .rotor.turning { animation: turn 4s linear infinite; }
}

.atlas { width: 60rem; }
dialog header { display: flex; align-items: center; justify-content: space-between; }
dialog h2 { font-size: 1.5rem; }
.atlas ol { display: grid; grid-template-columns: repeat(auto-fill, minmax(min(12rem, 40%), 1fr)); gap: 0.5rem; margin: 0; padding: 0; list-style: none; }
.atlas li { position: relative; margin: 0; }
.atlas li .plain { display: flex; flex-wrap: wrap; align-items: center; justify-content: space-between; gap: 0.3rem; width: 100%; padding: 0.4rem; border-radius: 12px; }
.atlas li .plain:hover, .atlas [aria-current="true"] { background: #e6ddbc; }
dialog h3 { margin: 1rem 0 0.5rem; font: 700 1.3rem var(--font-heading); }
.atlas .delete { position: absolute; inset: 0.65rem 0.65rem auto auto; background: var(--paper); color: #8f1d12; }
.atlas canvas { width: 100%; aspect-ratio: 3 / 2; border-radius: 8px; }

.sharing { width: 32rem; }
.sharing textarea { font-size: 0.85rem; word-break: break-all; }

.help { width: 38rem; }
.help > svg { width: 100%; height: auto; }
.help text { fill: #1d3517; font-size: 13px; font-weight: 700; }
.help li + li { margin-top: 0.3rem; }
.help .keys { --gap: 1.25rem; }

/* A short window has no room for the hill beside the board. */
@media (max-height: 740px) and (orientation: landscape) {
  .controls .wind-farm { display: none; }
}

/* A phone on its side only has room beside the board for the controls. */
@media (max-height: 540px) and (orientation: landscape) {
  .game { --board: min(100vw - var(--panel) - 3rem, (100dvh - 3.5rem) * 1.5); gap: 0.25rem; padding-top: 0.25rem; }
  h1 { font-size: 1.25rem; }
  main { grid-template-areas: "board controls" "briefing briefing"; }
  .controls { gap: 0.35rem; }
  .score { padding-block: 0.15rem; }
  .score dd { font-size: 1.2rem; }
  .report { min-height: 2.8rem; padding-block: 0.15rem; font-size: 0.85rem; }
  .pad small { display: none; }
}

/* On a narrow screen, the panel goes above and below the board. */
@media (max-width: 860px) and (orientation: portrait), (max-width: 600px) {
  .game { align-content: start; width: auto; padding-inline: 0.5rem; gap: 0.4rem; }
  h1 { font-size: 1.25rem; }
  main { grid-template: "briefing" "board" "controls" / minmax(0, 1fr); gap: 0.6rem; }
  .briefing h2 { font-size: 1.3rem; margin-block: 0 0.15rem; }
  .advice, .report { font-size: 0.9rem; }
  .controls { gap: 0.5rem; }
  .score { padding-block: 0.25rem; border-top: 0; }
  .score dd { font-size: 1.3rem; }
  .report { min-height: 3.2rem; padding-block: 0.25rem; }
  .advice { min-height: 2lh; }
  .briefing header h2 { font-size: 1.1rem; }
  .game > header button span { display: none; }
  .game > header { gap: 0; }
  h1 { line-height: 1; white-space: normal; }
  h1 span { white-space: nowrap; }
  .pads { justify-content: space-around; }
}

@media (hover: none) {
  .pad small, .bench .tools small { display: none; }
}
