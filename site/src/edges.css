.edge {
  --face: #1d2534;
  position: absolute;
  display: flex;
  align-items: center;
  gap: 0 8px;
  height: auto;
  min-height: 34px;
  padding: 2px 12px;
  border: 1px solid rgb(255 255 255 / 0.3);
  border-radius: 10px;
  background: var(--face);
  box-shadow: 0 2px 6px rgb(0 0 0 / 0.35);
  color: var(--wheat);
  touch-action: manipulation;
}

@media (hover: hover) {
  .edge:hover { --face: var(--paper); color: var(--ink); }
}

small { color: inherit; font-size: 0.68rem; letter-spacing: 0.06em; text-transform: uppercase; }
b { font-size: 1.2rem; }

/* The cross passes behind the words, so that the sum can still be read. */
.cross { position: absolute; top: 4px; left: 4px; width: calc(100% - 8px); height: calc(100% - 8px); }
.cross path { stroke: #f0553f; stroke-width: 3px; stroke-linecap: round; vector-effect: non-scaling-stroke; }
.crossed { border-color: #f0553f; }
.crossed :is(small, b) { position: relative; -webkit-text-stroke: 4px var(--face); paint-order: stroke; }

.north { translate: -50% calc(-100% - 26px); }
.south { translate: -50% 28px; }
.east { --gap: 16px; translate: var(--gap) -50%; }
.west { --gap: 26px; translate: calc(-100% - var(--gap)) -50%; }

/* These have to fit the margin beside the field, so a long sum goes on to a second line. */
.east, .west {
  flex-direction: column;
  width: max-content;
  max-width: calc(var(--margin) - var(--gap) - 1px);
  padding: 8px 10px;
  overflow-wrap: anywhere;
  white-space: normal;
}

/* The margin goes by the picture's width, which on a tablet is no more than on a phone. */
@container (width < 750px) {
  .east, .west { min-width: 36px; padding: 12px 2px; }
  .east { --gap: 8px; }
  .west { --gap: 17px; }
  .east b, .west b { font-size: 0.85rem; letter-spacing: -0.04em; }
  .east small, .west small { font-size: 0.56rem; letter-spacing: 0; }
}

/* Forced colors would paint the outline round a crossed word in the word's own color. */
@media (forced-colors: active) {
  .edge, .edge:hover {
    --face: ButtonFace;
    forced-color-adjust: none;
    outline-color: ButtonText;
    color: ButtonText;
    transition: none;
  }

  .edge:not(.crossed) { border-color: ButtonText; }
  .edge:not(.crossed):hover { border-color: Highlight; }
}
