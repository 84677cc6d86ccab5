.orders { display: grid; gap: 1px; margin: 0; padding: 0; list-style: none; line-height: 1.2; font-variant-numeric: lining-nums tabular-nums; }
li { display: flex; gap: 0.35em; align-items: center; justify-content: space-between; margin: 0; padding: 0 0.45em; color: var(--ink); background: var(--straw); border-radius: 0.6em; }
b { white-space: nowrap; }
.filled { background: var(--gold); }

/* A phone on its side has no height to spare, so the air comes with the window's. */
.airy { --air: clamp(0px, (100dvh - 500px) / 40, 5px); gap: calc(1px + var(--air)); }
.airy li { padding: var(--air) calc(0.45em + var(--air)); }

.brief { display: flex; flex-wrap: wrap; gap: 2px 0.3em; justify-content: center; line-height: 1.45; }
.brief li:not(.filled) { color: var(--parchment); background: #57403a; }
.brief .filled { animation: fill 400ms 3 ease-out; }

@keyframes fill { from { background: white; box-shadow: 0 0 0.8em 0.4em var(--gold); } }

@media (prefers-reduced-motion: reduce) {
  .brief .filled { animation: none; }
}
