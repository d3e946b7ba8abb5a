/* The height is fixed, so that the field doesn't move when the advice gets longer. */
.desk {
  grid-area: desk;
  display: flex;
  align-items: center;
  gap: 8px 20px;
  min-height: 6rem;
  padding: 8px 18px;
  border-radius: 14px;
  background: var(--slate);
}

[role="status"] { flex: 1; margin: 0; color: var(--paper); font-size: 1.05rem; line-height: 1.35; }

.tools { grid-area: tools; display: flex; gap: 8px; }

.tools button {
  flex: 1;
  flex-direction: column;
  height: auto;
  padding: 8px 4px;
  border-color: transparent;
  border-radius: 14px;
}

/* Hint keeps to the last third, where Replay takes its place. */
.tools.playing { display: grid; grid-template: ". . hint" 1fr "fork fork hint" 1fr / 1fr 1fr 1fr; }
.playing button { white-space: normal; }
.playing button:not(.hint) { flex-direction: row; gap: 6px; padding: 0 2px; }
.fork { grid-area: fork; }
.hint { grid-area: hint; }

.tools button:not(.primary) { background: var(--slate); }
.tools button:not(.primary):enabled:hover { background: #303c53; }

.keypad { display: grid; gap: 6px; width: 25rem; max-width: 100%; }
.keypad > div { display: flex; justify-content: center; gap: 4px; }
.keypad button { flex: 1; min-width: 0; padding: 0; white-space: nowrap; touch-action: manipulation; }
.smudge { max-width: 5rem; height: 30px; min-height: 0; font-size: 0.85rem; }
.smudge[aria-pressed="true"] { background: #8fe3ff; color: #10222c; }
.digit { height: 40px; background: var(--paper); color: var(--ink); font-size: 1.1rem; font-weight: 700; }

.award { display: flex; align-items: center; gap: 8px; margin: 0; color: var(--ribbon); font-weight: 700; }
.award :global(svg) { width: 44px; height: 44px; }

@media (width < 1040px) {
  .desk { flex-direction: column; }
  [role="status"] { align-content: center; min-height: 3lh; }
}

@media (width < 760px) {
  .desk { min-height: 0; padding: 8px 10px; }
  [role="status"] { font-size: 0.9rem; text-align: center; }
  .tools button { flex-direction: row; min-height: 44px; }

  /* Four buttons have to share one row, since a second would push the page off a phone. */
  .tools.playing { grid-template: ". . fork hint" / auto auto auto auto; gap: 6px; }
  .tools.playing button { flex-direction: column; gap: 2px; min-width: 48px; padding: 2px; font-size: 0.8rem; }
}
