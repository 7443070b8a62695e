@import "stet/look";

@palette { color: #1f6f9c }

:root {
  --ink: #2b2320;
  --paper: #fdf6e9;
  --font-heading: "Iowan Old Style", "Palatino Linotype", Palatino, Georgia, serif;
  --radius: 10px;

  /* Words that can be scrolled follow the browser's font. Titles and buttons have to stay in view,
     so they're sized in this, which follows it only as far as the window has room.

     src/scene/camera.stet keeps the picture clear of the header and the bar, so it has to agree with
     this sheet. It names and explains the 35 here, and the 500px, 640px and 42px below. */
  --unit: min(1rem, max(16px, min(100dvh / 35, 4vw)));
  --spacing: calc(var(--unit) / 4);
}

.game {
  position: fixed;
  inset: 0;
  overflow: clip;
  color: var(--ink);
  background: #ecd3b4;
}

.game button { font-size: calc(0.875 * var(--unit)) }

@media (pointer: coarse) {
  .game button { font-size: var(--unit) }
  .game :is(header, dialog) button { height: calc(2.75 * var(--unit)); min-height: 0 }
  .game button.icon { width: calc(2.75 * var(--unit)); min-width: 0 }
}

canvas {
  position: absolute;
  inset: 0;
  width: 100%;
  height: 100%;
}

/* The header */

.game > header {
  position: absolute;
  inset: 0 0 auto;
  z-index: 1;
  display: flex;
  align-items: center;
  gap: 4px;
  padding: 10px clamp(12px, 2.5vw, 32px);
}

.game > header hgroup { margin-inline-end: auto }
.game > header h1 { font-size: clamp(var(--unit), 4vw, 1.7 * var(--unit)); line-height: 1.15; white-space: nowrap }
.game > header p { margin: 0; color: inherit; font-size: clamp(0.72 * var(--unit), 3vw, 0.95 * var(--unit)) }

.game > header button { color: inherit }
.game .tally { border: 0; border-radius: 99px; background: #fdf6e9cc; font-size: calc(1.05 * var(--unit)); font-weight: 700 }

@media (height < 500px) {
  .game > header { padding-block: 3px }
  .game > header h1 { font-size: var(--unit) }
  .game > header p { font-size: calc(0.75 * var(--unit)) }
}

@media (height < 500px) and (pointer: coarse) {
  .game > header { padding-block: 0 }
  .game > header button { height: 42px }
}

/* The buttons over the pile */

.pile { outline: none }

.pile button {
  position: absolute;
  height: auto;
  min-width: 0;
  min-height: 0;
  aspect-ratio: 1;
  padding: 0;
  translate: -50% -50%;
  border-radius: 50%;
  background: none;
  cursor: pointer;
  touch-action: manipulation;
  -webkit-tap-highlight-color: transparent;
}

@media (hover: hover) {
  .pile button:hover { background: radial-gradient(closest-side, #ffffff59, #ffffff26 70%, transparent) }
}

/* A tick shrinks with its pebble, ring and all, so that it never hides the pebble's size. */
.tick {
  position: absolute;
  inset: 0;
  display: grid;
  place-items: center;
  width: min(24px, 50%);
  height: min(24px, 50%);
  margin: auto;
  border-radius: 50%;
  color: white;
  background: radial-gradient(closest-side, #1f6f9c 80%, white 86%);
}

.tick svg { position: absolute; width: 58%; height: 58%; stroke-width: 3.5 }

@media (prefers-reduced-motion: no-preference) {
  .tick { animation: pop 0.22s cubic-bezier(0.3, 1.8, 0.6, 1) }
}

@keyframes pop {
  from { scale: 0.3 }
}

/* The bar. Its height comes from the camera, which keeps the scene clear of it, so it never grows
   to fit its words. Those that don't fit can be scrolled. */

.bar {
  position: absolute;
  inset: auto 0 0;
  display: flex;
  align-items: center;
  justify-content: space-between;
  gap: 8px 32px;
  height: var(--bar-height);
  padding: 8px max(20px, 50vw - 540px);
  background: var(--paper);
  box-shadow: 0 -1px 0 #5a351826, 0 -8px 24px #5a35181a;
}

.bar [role="status"] { min-height: 0; max-height: 100%; overflow-y: auto }
.bar h2 { margin: 0; font-family: var(--font-heading); font-size: 1.5rem; line-height: 1.2 }
.bar p { margin: 4px 0 0; color: #5d4f45; font-size: 1rem; line-height: 1.35 }
.actions { display: flex; flex: none; gap: 8px }
.actions button { min-height: 46px; padding-inline: 18px; font-size: var(--unit) }
.actions .primary { min-width: min(11rem, 176px) }

@media (width < 900px), (height < 500px) {
  .bar h2 { font-size: 1.1rem }
  .bar p { font-size: 0.85rem }
}

@media (width < 640px) and (orientation: portrait) {
  .bar { flex-direction: column; align-items: stretch; padding: 11px 16px }
  .actions .primary { flex: 1; min-width: 0 }
}

@media (width < 380px) and (orientation: portrait) {
  .bar { gap: 4px; padding-block: 6px }
  .bar h2.long { font-size: 0.9rem }
  .bar p { line-height: 1.25 }
}

@media (height < 500px) and (orientation: landscape) {
  .bar { gap: 10px; padding: 0 12px }
  .bar h2 { font-size: 1rem }
  .bar p { margin-top: 2px; font-size: 0.8rem; line-height: 1.2 }
  .actions { gap: 4px }
  .actions button { padding-inline: 10px; font-size: calc(0.9 * var(--unit)) }
  .actions .primary { min-width: calc(6.5 * var(--unit)) }
}

/* Feathers, and the scorecard */

.feathers { display: inline-flex; flex: none; margin-inline-start: 10px; color: #cfc2b0; vertical-align: -2px }
.feathers span { display: flex }
.feathers svg { width: 22px; height: 22px }
.feathers .earned { color: #1d1f2b }
.feathers .earned svg, .tally svg { fill: #8d9ad0 }

.game dialog { width: min(29rem, 100vw - 24px); color: var(--ink); background: var(--paper) }
.game dialog h2 { font-family: var(--font-heading); font-size: calc(1.6 * var(--unit)) }
.game dialog p { color: inherit }
/* These buttons are always in view, so the help opens at its top and a long log can be left. */
.game dialog footer {
  position: sticky;
  bottom: 0;
  padding-top: 8px;
  background: var(--paper);
  box-shadow: 0 24px var(--paper);
}

.summary li { align-items: center; padding-block: 6px }
.summary li > * { align-self: center }
.summary footer button { flex: auto }
.log h2 .badge { font-family: var(--font-sans); vertical-align: middle }
.log > header { flex-wrap: nowrap }
.silhouette { flex: none; width: 40px; height: 46px; fill: #bfe6f3; stroke: #3f7482; stroke-width: 12 }
