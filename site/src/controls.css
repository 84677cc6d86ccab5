footer { display: grid; grid-template-columns: minmax(0, 1fr) auto; gap: 8px 16px; align-items: center; padding: 8px 16px; }

/* On a wide screen the advice is centered, so that it's under the banner. */
@media (width >= 1100px) {
  footer { grid-template-columns: 1fr auto 1fr; }
  .coach { grid-column: 2; }
  .bard { justify-self: end; }
}

/* The height is fixed so that the picture doesn't jump when the advice changes. */
.coach { display: grid; align-items: center; height: 44px; margin: 0; font-size: clamp(13px, 1.5vw, 18px); line-height: 1.3; color: var(--parchment); }
.coach strong { color: #ffab8a; }

.bard:disabled { opacity: 0.35; }

@media (width < 620px) {
  footer { gap: 6px 8px; padding: 6px 8px; }
  .bard { width: 124px; padding: 2px 8px; font-size: 12px; line-height: 1.2; white-space: normal; }
  .coach { height: 52px; }
}
