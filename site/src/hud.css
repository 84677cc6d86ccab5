header { position: absolute; inset: 12px 12px auto; display: flex; gap: 8px; }

.chip {
  display: flex;
  gap: 6px;
  align-items: center;
  height: 42px;
  margin: 0;
  padding: 0 14px 0 11px;
  font-size: 19px;
  font-weight: bold;
  font-variant-numeric: lining-nums tabular-nums;
  white-space: nowrap;
  background: var(--parchment);
  border: 2.5px solid var(--ink);
  border-radius: 21px;
}

header button { width: 42px; min-height: 0; height: 42px; background: var(--parchment); border-radius: 50%; box-shadow: none; }

.daylight { margin-inline-start: auto; }
.late { color: white; background: var(--crimson); }

@container (width < 520px) or (height < 400px) {
  header { inset: 8px 8px auto; gap: 6px; }
  header button { width: 36px; height: 36px; }
  .chip { height: 36px; padding: 0 10px 0 8px; font-size: 15px; border-width: 2px; }
}
