.bags {
  display: grid;
  grid-template-columns: repeat(3, minmax(0, 1fr)) 180px;
  gap: 8px;
  min-height: 104px;
  border-top: 5px solid #a98440;
  outline: none;
}

.bag { display: flex; gap: 8px; color: #bfc2ae; }
.bag.next { color: var(--paper); }

/* Where there's little room the sack gives way, so that a label never runs under its neighbor. */
.sack { width: 62px; min-width: 0; opacity: 0.55; transform-origin: top; animation: swing 0.9s ease-out; }
.sack + div { flex: none; max-width: 100%; }
.next .sack { opacity: 1; }

@keyframes swing {
  20% { rotate: -12deg; }
  55% { rotate: 7deg; }
  80% { rotate: -3deg; }
}

h2 { margin: 7px 0 0; color: inherit; font-size: 1rem; line-height: 1.1; }
p { margin: 0 0 3px; font-size: 0.85rem; font-style: italic; line-height: 1.2; }
.next p { color: var(--brass); }
ul { display: grid; gap: 3px; margin: 0; padding: 0; list-style: none; }
li { display: flex; margin: 0; }

.tag {
  display: flex;
  align-items: center;
  gap: 5px;
  height: 24px;
  padding: 0 5px 0 9px;
  border-radius: 12px 2px 2px 12px;
  color: var(--ink);
  background: var(--old-paper);
  font-size: 0.84rem;
  white-space: nowrap;
  cursor: pointer;
}

.tag:hover { background: #fff; }

.fling { flex-direction: column; gap: 0; height: 72px; margin-top: 14px; line-height: 1.25; }
.fling strong { font-size: 1.3rem; }
.bags .fling.ready { color: #fff; background: var(--post-red); box-shadow: 0 0 22px #f0c06a66; }

@media (max-width: 720px) {
  .bags { grid-template-columns: repeat(3, minmax(0, 1fr)); gap: 2px; }
  .bag { flex-direction: column; align-items: center; gap: 0; text-align: center; }
  .sack { width: 42px; }
  .tag { flex: initial; height: auto; min-height: 24px; line-height: 1.1; white-space: normal; }
  .fling { grid-column: 1 / -1; height: 60px; margin-top: 8px; }
}
