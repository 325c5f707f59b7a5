section { margin: 14px 0 0; padding-top: 12px; border-top: 1px solid var(--rule); }
h3 { margin: 0; }

.sighting { --portrait-size: 36px; display: flex; align-items: center; gap: 10px; margin: 6px 0 0; line-height: 1.2; }
.sighting i { color: var(--blue-ink); }

/* A full pouch scrolls, and the way on stays in sight below it. */
dialog.paper.pouch { display: flex; flex-direction: column; gap: 0; padding: 0; }
.news { margin: 0; padding: var(--paper-margin) var(--paper-margin) 14px; overflow: auto; border-bottom: 1px solid var(--rule); outline-offset: -2px; }

.onward {
  flex: none;
  height: 42px;
  margin: 12px var(--paper-margin) 12px auto;
  padding-inline: 28px;
  font-size: 1.1rem;
}
