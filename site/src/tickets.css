.tickets {
  grid-area: tickets;
  padding: 12px 14px;
  overflow-y: auto;
  border-radius: 14px;
  background: var(--slate);
}

h2 { margin-bottom: 10px; color: var(--paper); font-size: 1.2rem; }
ol { display: grid; gap: 5px; margin: 0; padding: 0; list-style: none; }
li { margin: 0; }

.ticket {
  display: grid;
  grid-template-columns: 2.2rem 2.6rem 1fr auto;
  align-items: center;
  gap: 8px;
  width: 100%;
  min-height: 38px;
  padding: 0 12px 0 0;
  border-radius: 5px;
  background: var(--paper);
  color: var(--ink);
  opacity: 1;
  cursor: default;
  transition: background-color 0.2s;
}

.ticket.drawn { background: #cfd8b4; cursor: pointer; }
.ticket.wrong { background: #f6b9a8; }
.ticket[aria-current] { background: var(--wheat); box-shadow: 0 0 0 2px var(--slate), 0 0 0 4px var(--wheat); }
.ticket:enabled:is(:hover, :focus-visible) .strip { text-decoration: line-through; }

.turn {
  align-content: center;
  align-self: stretch;
  border-right: 2px dotted rgb(61 39 8 / 0.35);
  font-size: 0.85rem;
  text-align: center;
}

/* The color of the paper is left to the total, which may be wrong as well. */
.ticket.dead { background-image: repeating-linear-gradient(135deg, rgb(61 39 8 / 0.14) 0 3px, transparent 3px 8px); }

.dead .turn {
  display: flex;
  align-items: center;
  justify-content: center;
  gap: 2px;
  border-radius: 5px 0 0 5px;
  background: #7a2418;
  color: var(--paper);
}

.mark :global(svg) { display: block; width: 1em; height: 1em; stroke-width: 3; }

.load { font-size: 1.35rem; font-weight: 700; text-align: center; }

.washed {
  background: radial-gradient(closest-side, rgb(96 140 196 / 0.6) 45%, transparent);
  color: #23446e;
}

.strip, .tally { font-size: 0.9rem; text-align: left; }

.rain {
  display: flex;
  align-items: center;
  justify-content: center;
  gap: 6px;
  margin: 5px 0 0;
  color: var(--rain);
  font-size: 0.8rem;
}

.lesson {
  margin: 18px 0 0;
  padding-left: 12px;
  border-left: 3px solid var(--wheat);
  color: var(--paper);
  font-size: 0.95rem;
}

@media (width < 760px) {
  .lesson { margin-top: 10px; font-size: 0.8rem; }
  .tickets { padding: 8px; overflow: visible; }
  h2, .long { position: absolute; width: 1px; height: 1px; overflow: hidden; clip-path: inset(50%); }
  ol { display: flex; flex-wrap: wrap; justify-content: center; gap: 6px; }
  li { display: flex; gap: 6px; }
  .ticket { grid-template-columns: 1fr; gap: 0; width: 38px; padding: 0; }
  .turn { border-right: 0; border-bottom: 1px dotted; font-size: 0.65rem; }
  .dead .turn { border-radius: 5px 5px 0 0; }
  .load { font-size: 1.1rem; }
  .rain { flex-direction: column; gap: 0; margin: 0; }
}

/* The look exempts just the current ticket from forced colors, and Chromium doesn't repaint text
   when that changes. So every ticket is exempt, and takes the theme's colors by name. */
@media (forced-colors: active) {
  .tickets .ticket {
    --ground: Canvas;
    --lettering: CanvasText;
    forced-color-adjust: none;
    border-color: CanvasText;
    outline-color: CanvasText;
    background: var(--ground);
    box-shadow: none;
    color: var(--lettering);
    transition: none;
  }

  .tickets .ticket[aria-current] { --ground: CanvasText; --lettering: Canvas; }
  .ticket:not(.drawn) { border-style: dashed; }
  .turn { border-color: currentColor; }
  .dead .turn { background: var(--lettering); color: var(--ground); }
  .washed { background: none; color: inherit; }
}
