.keyboard { display: none; grid-column: 1 / -1; gap: 5px; touch-action: none; user-select: none; -webkit-user-select: none; }
.keyboard div { display: flex; gap: 4px; justify-content: center; }

/* The four rows shrink to leave 100px for their gaps and the advice, and 330px for the picture. */
button { display: grid; place-items: center; width: calc((100% - 36px) / 10); min-width: 0; max-width: 72px; height: clamp(30px, (100dvh - var(--room-above-keys, 430px)) / 4, 44px); min-height: 0; padding: 0; font-size: 20px; font-weight: bold; color: var(--ink); background: var(--parchment); border-radius: 8px; }
button:active, button.lit { background: var(--gold); }
.space { width: 60%; max-width: 440px; font-size: 17px; }

@media (pointer: coarse) {
  .keyboard { display: grid; }
}
