@import "stet/look";

@palette { color: #a8352f; gray: warm }

:root {
  --font-heading: "Iowan Old Style", Palatino, Georgia, serif;
  --calico: #faf3e4;
  --thread: #b8413a;
}

html, body { height: 100%; overflow: hidden; }

.page { display: grid; grid-template: auto minmax(0, 1fr) auto / minmax(0, 1fr); height: 100dvh; }

main { position: relative; background: #b98a58; }
main canvas { display: block; width: 100%; height: 100%; touch-action: none; cursor: crosshair; }
main .alert { position: absolute; inset: 1rem 1rem auto; }

/* The bars are strips of calico, each with a running stitch along the edge that meets the room. */
.toolbar, .accounts {
  --stitch: linear-gradient(90deg, var(--thread) 60%, transparent 0);
  z-index: 1;
  padding: 0.6rem 1rem;
  background: var(--stitch) 0 var(--stitch-height) / 12px 1.5px repeat-x, var(--calico);
  box-shadow: 0 0 10px #3a200a66;
}

.toolbar {
  --stitch-height: calc(100% - 4px);
  display: flex;
  flex-wrap: wrap;
  gap: 0.4rem 0.6rem;
  align-items: center;
  justify-content: center;
  padding-bottom: 0.85rem;
}

.toolbar h1 { margin: 0 auto 0 0; font-size: 1.3rem; color: #4a2a18; }
.toolbar h1 em { font-weight: 400; color: var(--thread); }
.toolbar select { width: auto; }

@media (width < 1260px) {
  .roomy { display: none; }
}

@media (width < 900px) {
  .toolbar h1 { position: absolute; clip-path: inset(50%); }
  .toolbar, .accounts { padding-inline: 0.5rem; }
}
