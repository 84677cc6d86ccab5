footer { display: grid; grid-template-columns: minmax(0, 1fr) auto; gap: 8px 16px; align-items: center; padding: 8px 16px; }

/* On a wide screen the advice is centered, so that it's under the banner. */
@media (width >= 1100px) {
  footer { grid-template-columns: 1fr auto 1fr; }
  .coach { grid-column: 2; }
  .bard { justify-self: end; }
}

/* The height is fixed so that the picture doesn't jump when the advice changes. */
.coach { display: grid; align-items: center; height: 44px; margin: 0; font-size: clamp(13px, 1.5vw, 18px); line-height: 1.3; color: var(--parchment); }
.coach strong { color: #ffab8a; }

.bard:disabled { opacity: 0.35; }

@media (width < 620px) {
  footer { gap: 6px 8px; padding: 6px 8px; }
  .bard { width: 124px; padding: 2px 8px; font-size: 12px; line-height: 1.2; white-space: normal; }
  .coach { height: 52px; }
}

/* In a small window this is no taller than a quest's bar, so the picture keeps its size. The board's
   height is fixed too, whether the orders are written out or brief. */
footer.market { grid-template-columns: minmax(0, 1fr); gap: 3px; padding-block: 3px; }
.board { display: grid; grid-template: auto minmax(0, 1fr) / minmax(0, 1fr) auto; gap: 1px 8px; align-items: center; height: 5em; font-size: clamp(11px, min(2.3dvh, 3.1vw), 17px); }
.progress { grid-column: 1 / -1; }
.board .coach { height: auto; font-size: 1em; line-height: 1.1; }
.board .bard { min-height: 0; height: min(42px, 100% - 3px); padding-block: 0; }

.opening { grid-template-columns: minmax(0, 1fr); justify-items: center; }
.opening .progress { width: min(100%, 32em); font-size: 0.95em; }
.opening .bard { display: none; }
.dusk { height: auto; }

@media (width >= 1100px) {
  .board:not(.opening) { grid-template-columns: 1fr auto 1fr; }
  .opening .coach { grid-column: 1; }
}

/* This is where style.css puts the bar beside the picture. */
@media (pointer: coarse) and (height < 500px) and (orientation: landscape) {
  .board:not(.dusk) { grid-template-columns: minmax(0, 1fr); justify-items: center; height: 9.8em; }
  .board .coach, .board .bard { grid-column: 1; }
  .board .bard { width: auto; height: 30px; font-size: 12px; }
}
