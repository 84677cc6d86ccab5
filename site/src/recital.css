.recital {
  position: absolute;
  inset: 20px auto 20px 3%;
  display: grid;
  grid-template: auto minmax(0, 1fr) auto / minmax(0, 1fr);
  width: 50%;
  overflow: hidden;
  font-size: clamp(14px, 1.25cqw, 22px);
  background: var(--parchment);
  border: 3px solid var(--ink);
  border-radius: 20px;
  outline: none;
  box-shadow: 0 10px 40px #0007;
  animation: rise 500ms ease-out;
}

header { padding: 1.1em 1.5em 0.9em; border-bottom: 2px solid #e9d9b4; }
h1 { margin: 0 0 0.3em; font-size: 1.8em; font-weight: bold; line-height: 1.15; }

.tally { display: flex; flex-wrap: wrap; gap: 0.3em 1.1em; align-items: center; margin: 0; padding: 0; list-style: none; }
.tally li { margin: 0; }
.basket { display: flex; gap: 0.3em; align-items: center; padding: 0.15em 0.7em; font-weight: bold; background: var(--gold); border-radius: 1em; }

.market { margin-top: 0.5em; font-size: 0.85em; }
.standing { margin: 0.5em 0 0; font-size: 0.92em; color: var(--faded); }

/* A reversed column stays scrolled to its end as verses arrive, unless the reader has scrolled away. */
.scroll { display: flex; flex-direction: column-reverse; padding: 1em 1.5em; overflow-y: auto; outline-offset: -3px; }
.scroll > div { margin-bottom: auto; }

.utterance { margin: 0 0 0.8em; font-size: 1.3em; }

.verse { margin-block: 0 0.75em; padding-inline-start: 0.7em; font-style: italic; line-height: 1.4; border-inline-start: 4px solid; animation: rise 500ms ease-out; }
.verse span { display: block; padding-inline-start: 1em; text-indent: -1em; }

footer { display: flex; flex-wrap: wrap; gap: 0.6em; padding: 0.8em 1.5em; background: #f6e8c6; }

@keyframes rise { from { opacity: 0; translate: 0 12px; } }

/* Where there's room, the utterance stays in sight while the verses go by. */
@container (aspect-ratio > 1.25) and (height > 600px) {
  .scroll { padding-top: 0; }
  .utterance { position: sticky; top: 0; z-index: 1; max-height: 6.4em; margin: 0; padding-block: 0.7em; overflow-y: auto; background: var(--parchment); }
}

/* This is the shape at which Stage.campfire moves to the middle. */
@container (aspect-ratio <= 1.25) {
  .recital { inset: 4px 4px clamp(4px, 100cqh - 430px, min(28cqh, 42cqw)); width: auto; font-size: clamp(14px, 2.2cqw, 20px); }
  header, .scroll, footer { padding-inline: 1em; }
  .recital:has(.market) { bottom: clamp(4px, 100cqh - 520px, min(28cqh, 42cqw)); }
  .market { font-size: 0.78em; }
  h1 { margin-inline-end: 30px; font-size: 1.3em; }
  .tally { column-gap: 0.7em; font-size: 0.9em; }
  footer { gap: 6px; }
  footer button { flex: auto; padding-inline: 8px; font-size: 14px; }
}

/* On a phone on its side, the verdict and the buttons make room for the verses. */
@container (aspect-ratio > 1.25) and (height < 480px) {
  .recital { inset: 4px auto 4px 4px; width: max(60%, 410px); font-size: 14px; }
  header, .scroll, footer { padding: 0.4em 1em; }
  h1 { margin-bottom: 0.15em; font-size: 1.2em; }
  .tally, .standing { margin: 0; font-size: 0.85em; }
  .recital:has(.market) { width: max(60%, 510px); }
  .market { margin-top: 1px; font-size: 11px; }
  footer button { min-height: 34px; padding-block: 0; font-size: 14px; }
}

@container (height < 320px) {
  .recital:has(.market) .scroll { font-size: 12px; }
}

@media (prefers-reduced-motion: reduce) {
  .recital, .verse { animation: none; }
}
