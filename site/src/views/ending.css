.ending {
  margin-top: 10px;
  overflow: hidden;
  border: 7px solid var(--wood);
  border-radius: 18px;
  color: var(--ink);
  background: var(--paper);
  box-shadow: var(--shadow);
}

.sheet { display: grid; gap: 12px; justify-items: center; padding: 16px 20px 20px; text-align: center; }
h2 { margin: 0; font-size: 2.1rem; font-style: italic; font-weight: 400; line-height: 1.1; }
h3 { color: var(--post-red); }
p { max-width: 44rem; margin: 0; font-size: 1.05rem; line-height: 1.35; }
.choices { display: flex; flex-wrap: wrap; justify-content: center; gap: 8px 12px; }

dl, ul { display: grid; grid-template-columns: repeat(4, 1fr); gap: 6px; width: 100%; margin: 0; padding: 0; }
dl { padding: 8px 0; border-block: 3px double var(--rule); }
dl div { display: flex; flex-direction: column-reverse; }
dt { color: var(--faded-ink); font-weight: 400; }
dd { margin: 0; font-size: 1.8rem; line-height: 1.1; }

li {
  --portrait-size: 36px;
  display: flex;
  align-items: center;
  gap: 8px;
  min-height: 44px;
  margin: 0;
  padding: 3px 8px;
  border-radius: 3px;
  font-size: 0.88rem;
  line-height: 1.1;
  text-align: left;
}

.found { background: #fffbf0; box-shadow: 0 1px 2px #0005; font-weight: 600; }
.unfound { border: 1px dashed var(--rule); color: var(--faded-ink); font-style: italic; }

@media (max-width: 720px) {
  dl, ul { grid-template-columns: repeat(2, 1fr); }
}
