.pause { color: var(--ink); background: var(--parchment); border: 3px solid var(--ink); border-radius: 20px; }
.pause::backdrop { background: #2b1d1a88; backdrop-filter: blur(12px); }
h2 { font-size: 24px; }
h2 + p { font-size: 16px; }
.market { margin-block: 12px; font-size: 14px; }

/* The line takes what room is left, so that the pause itself never has to scroll. */
.pause:has(.so-far) { display: flex; flex-direction: column; gap: 12px; }
.pause:has(.so-far) > :global(*) { margin-block: 0; }

/* A reversed column starts out scrolled to its end. */
.so-far { display: flex; flex-direction: column-reverse; box-sizing: content-box; min-height: 2.7em; padding: 0.2em 0.45em; overflow-y: auto; font-size: 18px; border: 2px solid var(--parchment-edge); border-radius: 10px; }
.utterance { margin-block: auto; }

/* On the smallest phones, either way up, the line and the orders take smaller type. */
@media (width < 400px) or (height < 340px) {
  .pause:has(.so-far) { gap: 8px; }
  .so-far { font-size: 14px; }
  .market { margin-block: 8px; font-size: 12px; }
}

/* On a phone on its side, the heading and the margins make room for the line, or for a notice. The
   orders by themselves need that room only on the shortest. */
@media (height < 400px) {
  .pause:has(.so-far, :global(.unsaved)) { gap: 7px; max-height: calc(100dvh - 12px); padding-block: 8px; }
  .pause:has(.so-far, :global(.unsaved)) h2 { font-size: 18px; }

  @media (height < 340px) {
    .pause:has(.market) { padding-block: 8px; }
  }
}
