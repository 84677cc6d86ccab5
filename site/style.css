@import "stet/look";

@palette { color: #c23a2a; gray: warm }

:root {
  --ink: #35231f;
  --soil: #2b1d1a;
  --parchment: #fff6df;
  --straw: #f6e8c6;
  --parchment-edge: #e9d9b4;
  --gold: #ffc93c;
  --crimson: #c23a2a;
  --dark-crimson: #a52d1f;
  --faded: #75604f;
  --font-sans: "Iowan Old Style", "Palatino Linotype", Palatino, Georgia, "DejaVu Serif", serif;
  --font-heading: var(--font-sans);
  --radius: 12px;
}

body { margin: 0; background: var(--soil); }

main {
  display: grid;
  grid-template: minmax(0, 1fr) auto / minmax(0, 1fr);
  height: 100dvh;
  color: var(--ink);
  background: var(--soil);
  outline: none;
}

.stage { position: relative; overflow: hidden; container-type: size; }

button:where(:not(.link, .plain)) {
  min-height: 42px;
  font-size: 15px;
  font-weight: bold;
  color: var(--ink);
  background: white;
  border: 2px solid var(--ink);
  box-shadow: 0 3px 0 var(--ink);

  &:hover { background: var(--gold); }
  &:active { translate: 0 2px; box-shadow: 0 1px 0 var(--ink); }
  &.primary { color: white; background: var(--crimson); }
  &.primary:hover { background: var(--dark-crimson); }
}

button.round { width: 42px; height: 42px; min-height: 0; border-radius: 50%; box-shadow: none; }
button.round:not(:hover) { background: var(--parchment); }

@container (width < 520px) or (height < 400px) {
  button.round { width: 36px; height: 36px; }
}

kbd { padding: 0.05em 0.55em; font: inherit; font-weight: bold; color: var(--ink); background: var(--gold); border: 0; border-radius: 1em; }

/* A phone on its side has room for its keys beside the picture, but not under it. */
@media (pointer: coarse) and (height < 500px) and (orientation: landscape) {
  main:has(.keyboard) { grid-template: minmax(0, 1fr) / minmax(0, 1fr) 42%; }
  main:has(.keyboard) > footer { grid-template-columns: minmax(0, 1fr); align-content: center; padding: 6px; --room-above-keys: 140px; }
}
