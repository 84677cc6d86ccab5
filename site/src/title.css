.title {
  position: absolute;
  inset: 2.5cqh 12px auto;
  display: grid;
  gap: 0.7em;
  justify-items: center;
  font-size: clamp(12px, min(2.35cqh, 3.45cqw), 26px);
}

h1 {
  margin: 0;
  font-size: 3.7em;
  font-weight: bold;
  line-height: 1.05;
  color: var(--gold);
  text-align: center;
  text-shadow: 0 0.09em 0 var(--ink);
  rotate: -1.5deg;
  paint-order: stroke fill;
  -webkit-text-stroke: 0.13em var(--ink);
}

h1 small { font: inherit; font-style: italic; color: var(--parchment); }

.how { padding: 0.7em 1.4em 0.9em; background: var(--parchment); border: 3px solid var(--ink); border-radius: 18px; box-shadow: 0 7px 0 #35231f40; }
.example { margin: 0 0 0.3em; font-size: 1.7em; font-weight: bold; line-height: 1.3; text-align: center; }
ol { margin: 0; padding-inline-start: 1.5em; line-height: 1.5; }
li { margin: 0; }
li::marker { font-weight: bold; color: var(--crimson); }

nav { display: grid; grid-template-columns: repeat(3, minmax(0, 21rem)); gap: 14px; justify-content: center; padding: 14px; }
nav button { display: grid; gap: 2px; height: auto; padding: 10px 14px; justify-items: center; white-space: normal; outline-color: white; }
nav strong { font-size: 20px; }
nav small { font-size: 14px; font-weight: normal; color: var(--ink); }
.best { display: flex; gap: 0.5em; align-items: center; justify-content: center; }

/* Gold says what Enter would start, and a pointer can rest on a choice without having chosen it. */
nav button:hover { background: var(--parchment); }
nav button.chosen:focus { background: var(--gold); }

/* The market has a row of its own. */
.market { display: flex; grid-column: 1 / -1; gap: 6px 8px; }
nav .stall { flex: 1; min-width: 0; }
nav .stall strong { max-width: none; }
nav .practice { display: inline; }
nav .standing { display: flex; flex-wrap: wrap; gap: 0 0.7em; align-items: center; justify-content: center; }
nav .today { align-content: center; padding-block: 0; font-size: 14px; }
.notice { align-self: center; margin: 0; font-size: 14px; line-height: 1.2; color: var(--gold); }

/* A wide window has room for four choices abreast. */
@media (width >= 1100px) and (height >= 480px) {
  nav { grid-template-columns: repeat(4, minmax(0, 21rem)); }
  .market { flex-direction: column; grid-column: auto; }
}

/* Each shape of small window has one block from here on. A small phone on its side is narrow too, so
   it gets them all, in this order. First, what any phone needs, either way up. */
@media (width < 620px) or ((height < 480px) and (orientation: landscape)) {
  ol { line-height: 1.35; }
  nav { gap: 8px; padding: 8px; }
  nav button { padding-inline: 4px; }
  nav strong { font-size: 16px; line-height: 1.15; }
  nav small { display: block; font-size: 11px; line-height: 1.3; }
  nav .today, .notice { flex: none; font-size: 11px; }
}

/* In a narrow window, the name and each choice take more lines. */
@media (width < 620px) {
  h1 { font-size: 3.1em; }
  h1 small { display: block; font-size: 0.7em; }
  .how { padding-inline: 0.9em; }
  .example { font-size: 1.4em; }
  nav { padding: 10px; }
  nav button { align-content: space-between; padding-block: 8px; }
  nav strong { max-width: 5em; }
  nav .best { display: grid; gap: 1px; justify-items: center; margin-top: 4px; }
  nav .today, .notice { width: 64px; }
}

/* If it's short as well, the quests make room for the market. */
@media (width < 620px) and (height < 540px) {
  nav { gap: 7px; padding: 6px 6px 8px; }
  nav button { gap: 0; padding-block: 3px; }
  nav strong { font-size: 14px; }
  nav small { line-height: 1.2; }
  nav .best { margin-top: 0; }
}

/* On a phone on its side, the name and the menu make room for the rules. */
@media (height < 480px) and (orientation: landscape) {
  .title { top: max(5px, 2.5cqh); gap: 0.4em; }
  h1 { font-size: 2.2em; }
  h1 small { display: inline; font-size: 1em; }
  .how { padding-block: 0.4em 0.5em; }
  .example { font-size: 1.3em; }
  nav { row-gap: 5px; padding-block: 4px 6px; }
  nav button { padding-block: 2px; }
  nav strong { max-width: none; }
  nav .best { display: flex; gap: 0.5em; margin-top: 0; }
  nav .stall { display: flex; gap: 1em; justify-content: center; min-height: 36px; padding-block: 0; }
  nav .today, .notice { width: 120px; min-height: 0; }
}

/* In a short window, the name makes room for the notice of a failed save. */
@media (height < 560px) and (orientation: landscape) {
  :global(main:has(.unsaved)) h1 { font-size: clamp(1.4em, 100dvh - 244px, 1.8em); }
}
