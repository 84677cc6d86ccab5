.recital {
  position: absolute;
  inset: 20px auto 20px 3%;
  display: flex;
  flex-direction: column;
  width: 50%;
  overflow: hidden;
  font-size: clamp(14px, min(1.25cqw, 2.6cqh), 22px);
  background: var(--parchment);
  border: 3px solid var(--ink);
  border-radius: 20px;
  outline: none;
  box-shadow: 0 10px 40px #0007;
  animation: rise 500ms ease-out;
}

header { padding: 1.1em 1.5em 0.9em; border-bottom: 2px solid var(--parchment-edge); }
h1 { margin: 0 0 0.3em; font-size: 1.8em; font-weight: bold; line-height: 1.15; }

.tally { display: flex; flex-wrap: wrap; gap: 0.3em 1.1em; align-items: center; margin: 0; padding: 0; list-style: none; }
.tally li { margin: 0; }
.basket { display: flex; gap: 0.3em; align-items: center; padding: 0.15em 0.7em; font-weight: bold; background: var(--gold); border-radius: 1em; }

.market { margin-top: 0.5em; font-size: 0.85em; }
.standing { margin: 0.5em 0 0; font-size: 0.92em; color: var(--faded); }

.scroll { padding: 1em 1.5em; outline-offset: -3px; }
.utterance { margin: 0 0 0.8em; font-size: 1.3em; }

.verse, .twin { margin-block: 0 0.75em; padding-inline-start: 0.7em; font-style: italic; line-height: 1.4; border-inline-start: 4px solid; animation: rise 500ms ease-out; }
:is(.verse, .twin) span { display: block; padding-inline-start: 1em; text-indent: -1em; }

footer { display: flex; flex-wrap: wrap; gap: 0.6em; padding: 0.8em 1.5em; background: var(--straw); }

@keyframes rise { from { opacity: 0; translate: 0 12px; } }

/* The couplet that's being sung is kept whole and uncovered by four things, which work together.

   1. The scrolling box lies over .verses, and so adds nothing to its height. Its column is reversed,
      so it stays at its end as couplets arrive, unless the reader has scrolled away. */
.verses { position: relative; flex: auto; min-height: 0; }
.scroll { position: absolute; inset: 0; display: flex; flex-direction: column-reverse; overflow-y: auto; }
.scroll > div { margin-bottom: auto; }

/* 2. The height that .verses asks for comes from .room alone, which holds an unseen twin of the latest
      couplet. It has the box's side padding and a scroll bar, so that the twin wraps as the couplet does. */
.room { padding: 0.2em 1.5em 1em; overflow-y: scroll; visibility: hidden; }

/* 3. If the panel hasn't that much height to give, the verdict shrinks 1000 times as readily as
      .verses. So it gives way first, as far as its heading, and then scrolls. */
header { flex-shrink: 1000; min-height: 5.5em; overflow-y: auto; }

/* 4. In a large window the one-breath line is sticky, and stays in sight while the verses go by. What's
      sticky can't leave its parent, the inner div, and floating the latest couplet makes that div end
      above it. So the couplet pushes the line out of the way, and never slides under it. The outer div
      still holds the float, so the box scrolls as far as that. */
@container (aspect-ratio > 1.25) and (height > 600px) {
  .scroll { padding-top: 0; }
  .utterance { position: sticky; top: 0; z-index: 1; max-height: 6.4em; margin: 0; padding-block: 0.7em; overflow-y: auto; background: var(--parchment); }
  .verse:last-of-type, .link { float: left; clear: left; }
}

/* This is the shape at which Stage.campfire moves to the middle. */
@container (aspect-ratio <= 1.25) {
  .recital { inset: 4px 4px clamp(4px, 100cqh - 430px, min(28cqh, 42cqw)); width: auto; font-size: clamp(14px, 2.2cqw, 20px); }
  header, .room, .scroll, footer { padding-inline: 1em; }
  .recital:has(.market) { bottom: clamp(4px, 100cqh - 520px, min(28cqh, 42cqw)); }
  .market { font-size: 0.78em; }
  header { min-height: 4.4em; }
  h1 { margin-inline-end: 30px; font-size: 1.3em; }
  .tally { column-gap: 0.7em; font-size: 0.9em; }
  footer { gap: 6px; }
  footer button { flex: auto; padding-inline: 8px; font-size: 14px; }
}

/* On a phone on its side, or in a window that's as small, the verdict and the buttons make room for the verses. */
@container (aspect-ratio > 1.25) and ((height < 480px) or ((width < 820px) and (height <= 600px))) {
  .recital { inset: 4px auto 4px 4px; width: max(60%, 410px); font-size: 14px; }
  header, .room, .scroll, footer { padding: 0.4em 1em; }
  header { min-height: 2.1em; }
  h1 { margin-bottom: 0.15em; font-size: 1.2em; }
  .tally, .standing { margin: 0; font-size: 0.85em; }
  .recital:has(.market) { width: max(60%, 510px); }
  .market { margin-top: 1px; font-size: 11px; }
  footer button { min-height: 34px; padding-block: 0; font-size: 14px; }
}

/* In a small window, a couplet that names many hens takes smaller type. */
@container (width < 1100px) or (height < 560px) {
  .long { font-size: max(11px, 0.75em); }
}

/* On the smallest phone, the notice of a failed save takes room that a long couplet needs. */
@container (width < 360px) and (height < 520px) {
  .recital:has(:global(.unsaved)) .verses { font-size: 12.5px; }
}

@container (height < 320px) {
  .recital:has(.market) .verses { font-size: 12px; }
}

@media (prefers-reduced-motion: reduce) {
  .recital, .verse { animation: none; }
}
