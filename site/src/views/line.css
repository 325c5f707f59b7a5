.line { display: flex; flex-wrap: wrap; align-items: end; gap: 0 24px; padding-bottom: 6px; }
.date { min-width: 13.5rem; margin: 0; }
.date strong { color: var(--brass); font-size: 1.2rem; }
.outlook { margin: 0; padding: 0; }

.line :global([role="tablist"]) {
  flex: 1 1 330px;
  justify-content: space-around;
  gap: 4px;
  margin: 0;
  padding: 22px 0 0;
  overflow: visible;
  border: 0;
  box-shadow: none;
  background:
    linear-gradient(#dcb56799 0 0) 0 35px / 100% 2px no-repeat,
    repeating-linear-gradient(90deg, #dcb56766 0 2px, #0000 2px 10px) 0 32px / 100% 8px no-repeat;
}

.line :global([role="tab"]) {
  position: relative;
  min-height: 28px;
  height: 28px;
  padding: 0 min(12px, 2vw);
  border: 1px solid var(--brass);
  border-radius: 14px;
  color: var(--paper);
  background: var(--van);
  box-shadow: none;
  font-size: 0.92rem;
}

.line :global([role="tab"][aria-selected="true"]) { color: var(--ink); background: var(--brass); }

.train { position: absolute; bottom: 100%; left: calc(50% - 27px); display: flex; animation: steam-in 1s ease-out; }

@keyframes steam-in { from { translate: -110px 0; opacity: 0; } }
