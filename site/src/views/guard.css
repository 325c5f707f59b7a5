.guard {
  grid-area: guard;
  display: flex;
  gap: 12px;
  margin-bottom: 8px;
  padding: 10px 12px;
  border: 1px solid #dcb56755;
  border-radius: 6px;
  color: var(--paper);
  background: #0004;
}

h2 { color: var(--brass); }
p { margin: 3px 0 0; line-height: 1.25; }
