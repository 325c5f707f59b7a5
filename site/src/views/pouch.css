section { margin: 14px 0 0; padding-top: 12px; border-top: 1px solid var(--rule); }
h3 { margin: 0; }

.sighting { --portrait-size: 36px; display: flex; align-items: center; gap: 10px; margin: 6px 0 0; line-height: 1.2; }
.sighting i { color: var(--blue-ink); }

/* A full pouch scrolls, and the way on stays in sight. */
.onward {
  position: sticky;
  bottom: 0;
  display: flex;
  height: 42px;
  margin: 18px 0 0 auto;
  padding-inline: 28px;
  box-shadow: var(--shadow);
  font-size: 1.1rem;
}
