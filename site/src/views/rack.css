.rack { display: grid; grid-template-rows: auto 1fr; gap: 6px; min-width: 0; }
h2 { color: var(--brass); }

/* However many letters pile up, the rack scrolls and the desk keeps its height. */
ul {
  display: grid;
  grid-auto-rows: minmax(min-content, 1fr);
  gap: 5px;
  margin: 0;
  padding: 5px;
  contain: size;
  overflow: auto;
  scrollbar-width: thin;
  list-style: none;
  border-radius: 3px;
  background: #7c5335;
  box-shadow: var(--shadow);
}

li { display: flex; align-items: end; min-width: 0; min-height: 50px; padding: 8px 4px 0; background: #20130c; box-shadow: inset 0 6px 8px #000a; }

/* A slot is as tall as its address needs. */
.slotted {
  display: block;
  width: 100%;
  height: auto;
  min-height: 42px;
  padding: 3px 4px 3px 6px;
  border-radius: 2px 2px 0 0;
  color: var(--blue-ink);
  background: #cdbf9f;
  font-size: 0.8rem;
  font-style: italic;
  line-height: 1.05;
  text-align: left;
  white-space: normal;
  cursor: pointer;
}

/* The words run round the stamp. */
.slotted::before { content: ""; float: right; width: 9px; height: 11px; margin-left: 2px; background: #c23b3b; }

.slotted:hover, .slotted[aria-pressed="true"] { background: var(--paper); }
.slotted[aria-pressed="true"] { box-shadow: 0 0 0 2px var(--brass); }

@media (max-width: 720px) {
  ul { grid-auto-flow: column; grid-auto-columns: minmax(150px, 1fr); height: 76px; }
}
