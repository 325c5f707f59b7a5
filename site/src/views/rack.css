.rack { display: grid; grid-template-rows: auto 1fr; gap: 6px; min-width: 0; }
h2 { color: var(--brass); }

/* However many letters pile up, the rack scrolls and the desk keeps its height. */
ul {
  display: grid;
  grid-auto-rows: minmax(50px, 1fr);
  gap: 5px;
  margin: 0;
  padding: 5px;
  contain: size;
  overflow: auto;
  scrollbar-width: thin;
  list-style: none;
  border-radius: 3px;
  background: #7c5335;
  box-shadow: var(--shadow);
}

li { display: flex; align-items: end; min-width: 0; padding: 0 5px; background: #20130c; box-shadow: inset 0 6px 8px #000a; }

.slotted {
  width: 100%;
  height: clamp(40px, 70%, 60px);
  padding: 2px 17px 2px 6px;
  overflow: hidden;
  border-radius: 2px 2px 0 0;
  color: var(--blue-ink);
  background: linear-gradient(#c23b3b 0 0) right 4px top 4px / 10px 12px no-repeat, #cdbf9f;
  font-size: 0.8rem;
  font-style: italic;
  line-height: 1.05;
  white-space: normal;
  cursor: pointer;
  transition: height 0.15s;
}

.slotted:hover, .slotted[aria-pressed="true"] { height: clamp(45px, 80%, 68px); background-color: var(--paper); }
.slotted[aria-pressed="true"] { box-shadow: 0 0 0 2px var(--brass); }

@media (max-width: 720px) {
  ul { grid-auto-flow: column; grid-auto-columns: minmax(112px, 1fr); height: 62px; }
}
