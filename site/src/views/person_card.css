.person-card {
  display: flex;
  flex-direction: column;
  align-self: center;
  gap: 6px;
  min-height: 240px;
  padding: 10px 12px;
  border-radius: 3px;
  outline: none;
  color: var(--ink);
  background: #fbf6e8;
  box-shadow: var(--shadow);
  animation: deal 0.2s ease-out;
}

@keyframes deal { from { translate: 0 -10px; opacity: 0; } }

header { display: flex; align-items: center; gap: 10px; padding-bottom: 7px; border-bottom: 3px double #c5766c; }
h2 { margin: 0; font-size: 1.08rem; line-height: 1.2; }
p { margin: 0; color: var(--faded-ink); font-size: 0.86rem; line-height: 1.2; }
ul { margin: 0; padding: 0; list-style: none; }

.known { flex: 1; }
.notes li { margin: 0 0 4px; color: var(--blue-ink); font-size: 0.94rem; font-style: italic; line-height: 1.15; }
.notes .earlier { color: var(--faded-ink); }

/* Two weeks' notes would push the bags out of the window, so they scroll. */
.notes:has(.earlier) { max-height: 7.4rem; overflow: auto; scrollbar-width: thin; }

input {
  width: 100%;
  height: 26px;
  min-height: 0;
  padding: 0;
  border: 0;
  border-bottom: 1px dotted var(--faded-ink);
  border-radius: 0;
  background: none;
  box-shadow: none;
  font-style: italic;
}

details { margin: 4px 0 0; padding: 0; border: 0; font-size: 0.86rem; }
summary { padding: 2px 0; color: var(--faded-ink); font-weight: 400; }
.comparison li { display: flex; align-items: center; gap: 5px; margin: 0; line-height: 1.25; }
.verdict-fits { color: var(--stamp-green); }
.verdict-unknown { color: var(--faded-ink); }
.verdict-ruled_out { color: var(--post-red); }
