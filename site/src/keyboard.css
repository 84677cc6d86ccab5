.keyboard { display: none; grid-column: 1 / -1; gap: 5px; touch-action: none; user-select: none; -webkit-user-select: none; }
.keyboard div { display: flex; gap: 4px; justify-content: center; }

button { display: grid; place-items: center; width: calc((100% - 36px) / 10); min-width: 0; max-width: 72px; height: 44px; padding: 0; font-size: 20px; font-weight: bold; color: var(--ink); background: var(--parchment); border-radius: 8px; }
button:active, button.lit { background: var(--gold); }
.space { width: 60%; max-width: 440px; font-size: 17px; }

@media (pointer: coarse) {
  .keyboard { display: grid; }
}
