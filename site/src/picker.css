.fields { display: grid; grid-template-columns: repeat(auto-fill, minmax(8.5rem, 1fr)); gap: 6px; }

/* These go two to a row, or one if that would leave too little room for their words. */
.pairs { grid-template-columns: repeat(auto-fill, minmax(max(8.75rem, 40%), 1fr)); }

.field { flex-direction: column; align-items: start; gap: 2px; height: auto; padding: 9px; }
.field b { font-size: 0.82rem; }
.field[aria-current] { border-color: var(--wheat); }
.won { display: flex; align-items: center; gap: 4px; color: var(--ribbon); }

/* The look exempts this from forced colors, which would leave the theme's ink on the page's slate. */
@media (forced-colors: active) {
  .fields .field[aria-current] { background: CanvasText; color: Canvas; }
  [aria-current] .won { color: inherit; }
}
