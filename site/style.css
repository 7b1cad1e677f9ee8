@import "stet/look";

@palette { color: #a8352f; gray: warm }

:root {
  --font-heading: "Iowan Old Style", Palatino, Georgia, serif;
  --calico: #faf3e4;
  --thread: #b8413a;
}

html, body { height: 100%; overflow: hidden; }

.page { display: grid; grid-template: auto minmax(0, 1fr) auto / minmax(0, 1fr); height: 100dvh; }

main { position: relative; background: #b98a58; }
main canvas { display: block; width: 100%; height: 100%; touch-action: none; cursor: crosshair; }
main canvas:focus-visible { outline: 3px solid var(--thread); outline-offset: -3px; }
main .alert { position: absolute; inset: 1rem 1rem auto; }

/* The keys are explained only to someone who's using them. */
.key-help {
  position: absolute;
  inset: auto 8rem 0.5rem 0.5rem;
  width: fit-content;
  margin: 0;
  padding: 0.2rem 0.6rem;
  border-radius: var(--radius);
  background: var(--calico);
  font-size: 0.8rem;
  pointer-events: none;
}

canvas:not(:focus-visible) + .key-help { display: none; }

/* The bars are strips of calico, each with a running stitch along the edge that meets the room. */
.toolbar, .accounts {
  --stitch: linear-gradient(90deg, var(--thread) 60%, transparent 0);
  z-index: 1;
  padding: 0.6rem 1rem;
  background: var(--stitch) 0 var(--stitch-height) / 12px 1.5px repeat-x, var(--calico);
  box-shadow: 0 0 10px #3a200a66;
}

.toolbar {
  --stitch-height: calc(100% - 4px);
  display: flex;
  flex-wrap: wrap;
  gap: 0.4rem 0.6rem;
  align-items: center;
  justify-content: center;
  padding-bottom: 0.85rem;
}

.toolbar h1 { margin: 0 auto 0 0; font-size: 1.3rem; color: #4a2a18; }
.toolbar h1 em { font-weight: 400; color: var(--thread); }
.toolbar select { width: auto; }

.accounts {
  --stitch-height: 4px;
  display: grid;
  grid-template-columns: 1fr auto;
  gap: 0.35rem 0;
  padding-top: 0.8rem;
  font-size: 0.8rem;
  font-variant-numeric: tabular-nums;
  color: #4a2a18;
}

.accounts :is(p, dl, dt, dd) { margin: 0; color: inherit; }
.accounts dl { display: flex; flex-wrap: wrap; gap: 0 0.9rem; }
.accounts dl > div { display: flex; gap: 0.3rem; align-items: center; }
.accounts dl > :not(.total)::before { content: ""; padding: 0.3rem; border-radius: 2px; background: var(--share); }
.accounts dd { font-weight: 600; }

/* The caption's height is fixed, so that the picture doesn't jump when its words change. */
.caption { grid-column: 1 / -1; height: 1lh; overflow: hidden; font: italic 0.95rem/1.3 var(--font-heading); }

/* The notice's line is kept for it, so that the picture doesn't jump as it comes and goes. */
.notice { grid-column: 1 / -1; height: 1lh; font-size: 0.8rem; line-height: 1.3; }
.accounts .shortage { color: #96261f; font-weight: 600; }

.tape { grid-column: 1 / -1; display: flex; height: 7px; border-radius: 4px; overflow: hidden; background: #e6dac2; }
.tape span { background: var(--share); }
.shown { --share: #33508f; }
.seams { --share: #8fb0d8; }
.bag { --share: #dba53a; }
.waste { --share: #b8413a; }

dialog { background: var(--calico); }
.preview { width: 100%; aspect-ratio: 2; border-radius: var(--radius); }
.fields { display: grid; grid-template-columns: repeat(3, minmax(0, 1fr)); gap: 0.8rem; }
.toasts { --toasts-inset: auto 4rem 8rem auto; }

@media (width < 1280px) {
  .roomy { display: none; }
  .toolbar { column-gap: 0.4rem; }
  .toolbar h1 { font-size: 1.15rem; }
}

@media (width < 900px) {
  .toolbar h1 { position: absolute; clip-path: inset(50%); }
  .toolbar, .accounts { padding-inline: 0.5rem; }
  .caption { height: 2lh; font-size: 0.85rem; }
  .tally { display: none; }
}

@media (width < 42em) {
  .notice { height: 2lh; }
}

@media (width < 680px) {
  .accounts { font-size: 0.7rem; }
  .accounts dl { column-gap: 0.5rem; }
  .caption { height: 3lh; }
  .toasts { --toasts-inset: auto 1rem 11rem auto; }
  .total { width: 100%; }
  .toolbar .segmented { order: -1; }
  .toolbar > :is(select, label, button) { font-size: 0.8rem; }
  .toolbar > select { width: 6.4rem; }
  .toolbar > button { padding-inline: 0.5rem; }
  .toolbar > button svg { display: none; }
}

/* Here the last figure may wrap, so it shares the total's line rather than move the picture. */
@media (width < 380px) {
  .total { width: auto; }
}
