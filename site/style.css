@import "stet/look";

@palette { color: #c23a2a; gray: warm }

:root {
  --ink: #35231f;
  --soil: #2b1d1a;
  --parchment: #fff6df;
  --gold: #ffc93c;
  --crimson: #c23a2a;
  --faded: #75604f;
  --font-sans: "Iowan Old Style", "Palatino Linotype", Palatino, Georgia, "DejaVu Serif", serif;
  --font-heading: var(--font-sans);
  --radius: 12px;
}

body { margin: 0; background: var(--soil); }

main {
  display: grid;
  grid-template: minmax(0, 1fr) auto / minmax(0, 1fr);
  height: 100dvh;
  color: var(--ink);
  background: var(--soil);
  outline: none;
}

.stage { position: relative; overflow: hidden; container-type: size; }
