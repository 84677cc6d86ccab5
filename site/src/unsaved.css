/* All of the notice's style. A screen that has to make room for it looks for `.unsaved`. */
.unsaved { font-size: clamp(11px, min(2.3dvh, 3.4vw), 16px); font-weight: bold; line-height: 1.2; }

.on-title { grid-column: 1 / -1; margin: 0; color: var(--gold); text-align: center; }
.on-pause { margin-block: 6px; color: var(--crimson); }
.on-ballad { flex: 1 1 13em; margin: 0; align-self: center; color: var(--dark-crimson); }

@media (height < 560px) and (orientation: landscape) {
  .on-title { margin-block: -2px; }
}
