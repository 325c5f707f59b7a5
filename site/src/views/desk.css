.desk {
  display: grid;
  grid-template-columns: 128px minmax(0, 1.25fr) minmax(0, 1fr);
  gap: 20px;
  flex: 1;
  min-height: 292px;
  padding: 12px 16px;
  outline: none;
  background:
    radial-gradient(ellipse at 40% 30%, #ffcf7a33, transparent 65%),
    repeating-linear-gradient(#0000 0 17px, #0000000f 17px 19px, #0000 19px 48px, #0002 48px 49px),
    var(--wood);
  box-shadow: inset 0 8px 12px -6px #000a, 0 0 0 1px var(--dark-wood);
}

.in-hand { display: grid; gap: 14px; align-content: center; justify-items: center; }

.vacant {
  align-content: center;
  margin: 18px 0;
  padding: 16px;
  border: 1px dashed #f6ecd455;
  border-radius: 4px;
  font-size: 1.1rem;
  font-style: italic;
  text-align: center;
}

@media (max-width: 720px) {
  .desk { grid-template-columns: minmax(0, 1fr); gap: 14px; }
}
