/* The height is fixed, so that the field doesn't move when the advice gets longer. */
.desk {
  grid-area: desk;
  display: flex;
  align-items: center;
  gap: 8px 20px;
  min-height: 6rem;
  padding: 8px 18px;
  border-radius: 14px;
  background: var(--slate);
}

[role="status"] { flex: 1; margin: 0; color: var(--paper); font-size: 1.05rem; line-height: 1.35; }

.tools { grid-area: tools; display: flex; gap: 8px; }

.tools button {
  flex: 1;
  flex-direction: column;
  height: auto;
  padding: 8px 4px;
  border-color: transparent;
  border-radius: 14px;
}

.tools button:not(.primary) { background: var(--slate); }
.tools button:not(.primary):enabled:hover { background: #303c53; }

@media (width < 760px) {
  .desk { flex-direction: column; min-height: 0; padding: 8px 10px; }
  [role="status"] { align-content: center; min-height: 3lh; font-size: 0.9rem; text-align: center; }
  .tools button { flex-direction: row; min-height: 44px; }
}
