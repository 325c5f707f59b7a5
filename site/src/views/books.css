/* The open book reaches the foot of the van, and scrolls within that. */
.books { grid-area: book; display: flex; flex-direction: column; contain: size; }

.books :global([role="tablist"]) { flex: none; gap: 3px; margin: 0; padding: 0 10px; overflow: visible; border: 0; box-shadow: none; }

.books :global([role="tab"]) {
  flex: 1;
  justify-content: center;
  height: 34px;
  min-height: 0;
  padding: 0 8px;
  border: 0;
  border-radius: 7px 7px 0 0;
  color: var(--paper);
  background: #6e2a24;
  box-shadow: none;
  font-size: 0.95rem;
}

.books :global([role="tab"][aria-selected="true"]) { color: var(--ink); background: var(--paper); }

.page {
  --background: var(--paper);
  --card: var(--paper);
  --border: #dfd0ab;
  flex: 1;
  margin: 0;
  padding: 12px 12px 8px 16px;
  overflow: auto;
  scrollbar-width: thin;
  border-radius: 3px 8px 8px 3px;
  color: var(--ink);
  background: var(--paper);
  box-shadow: inset 8px 0 8px -6px #5b3a2577, 2px 2px 0 var(--rule), 4px 4px 0 #6e2a24, var(--shadow);
}

@media (max-width: 1080px) {
  .books { margin-top: 16px; contain: none; }
}
