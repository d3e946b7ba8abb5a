.edge {
  position: absolute;
  display: flex;
  align-items: center;
  gap: 0 8px;
  height: auto;
  min-height: 34px;
  padding: 2px 12px;
  border: 1px solid rgb(255 255 255 / 0.3);
  border-radius: 10px;
  background: #1d2534;
  box-shadow: 0 2px 6px rgb(0 0 0 / 0.35);
  color: var(--wheat);
  touch-action: manipulation;
}

@media (hover: hover) {
  .edge:hover { background: var(--paper); color: var(--ink); }
}

small { color: inherit; font-size: 0.68rem; letter-spacing: 0.06em; text-transform: uppercase; }
b { font-size: 1.2rem; }

.north { translate: -50% calc(-100% - 26px); }
.south { translate: -50% 28px; }
.east { translate: 16px -50%; }
.west { translate: calc(-100% - 26px) -50%; }
.east, .west { flex-direction: column; padding: 8px 10px; }

@media (width < 760px) {
  .east, .west { min-width: 36px; padding: 12px 2px; }
  .east { translate: 8px -50%; }
  .west { translate: calc(-100% - 17px) -50%; }
  .east b, .west b { font-size: 0.85rem; letter-spacing: -0.04em; }
  .east small, .west small { font-size: 0.56rem; letter-spacing: 0; }
}
