/* The gap at the end is for the mute button, which is on every screen. Stage.ceiling keeps the words below these. */
header { position: absolute; inset: 12px 62px auto 12px; display: flex; gap: 8px; }

.chip {
  display: flex;
  gap: 6px;
  align-items: center;
  height: 42px;
  margin: 0;
  padding: 0 14px 0 11px;
  font-size: 19px;
  font-weight: bold;
  font-variant-numeric: lining-nums tabular-nums;
  white-space: nowrap;
  background: var(--parchment);
  border: 2.5px solid var(--ink);
  border-radius: 21px;
}

.daylight { margin-inline-start: auto; }
.late { color: white; background: var(--crimson); }

/* This hangs in the corner under the eggs, where the pile and the banner don't reach. */
.practice { position: absolute; inset: calc(100% + 3px) auto auto 0; margin: 0; padding: 0 0.5em; font-size: 14px; font-weight: bold; line-height: 1.4; color: var(--parchment); background: var(--ink); border-radius: 1em; }

@container (width < 520px) or (height < 400px) {
  header { inset: 8px 50px auto 8px; gap: 6px; }
  .chip { height: 36px; padding: 0 10px 0 8px; font-size: 15px; border-width: 2px; }
  .practice { font-size: 11px; }
}
