.heading { display: flex; flex: 1; align-items: center; justify-content: space-between; gap: 4px 10px; }
.thread-title { font-size: 1.08em; line-height: 1.15; }

.outcome { flex: none; padding: 0 6px; border: 2px solid; border-radius: 3px; font-size: 0.66rem; line-height: 1.6; rotate: -2deg; }
.outcome-as_addressed { color: var(--stamp-green); }
.outcome-passed_on { color: var(--blue-ink); }
.outcome-returned { color: var(--faded-ink); }
.outcome-stranger_answered { color: var(--post-red); }

.cards { display: grid; gap: 10px; margin-top: 8px; container-type: inline-size; }
p { margin: 0; }
.letter { color: var(--faded-ink); font-size: 0.95rem; line-height: 1.3; }
.sequel { color: var(--post-red); font-size: 0.92rem; font-style: italic; text-align: right; }

.postcard {
  --portrait-size: 44px;
  --stamp: #4c8a5c;
  display: grid;
  grid-template-columns: 1fr 150px;
  gap: 14px;
  padding: 12px 12px 12px 18px;
  border-radius: 3px;
  background: #fffbf0;
  box-shadow: 0 1px 2px #0005, 0 4px 10px #0002;
  rotate: -0.5deg;
}

.from-sender { background: #f1f3f0; rotate: 0.5deg; }
.words { align-self: center; color: var(--blue-ink); font-size: 1.16rem; font-style: italic; line-height: 1.3; }
.from-sender .words { color: #4b2552; }

footer { display: flex; flex-wrap: wrap; align-items: center; gap: 2px 8px; padding-left: 12px; border-left: 1px solid var(--rule); }
.postage { width: 96px; margin-left: calc(100% - 96px); }
cite { flex: 1; font-size: 0.88rem; font-style: normal; font-weight: 600; line-height: 1.1; }

@container (width < 440px) {
  .postcard { grid-template-columns: 1fr; gap: 6px; padding: 8px 12px 10px; }
  .words { font-size: 1.02rem; }
  footer { order: -1; padding: 0 0 5px; border: 0; border-bottom: 1px solid var(--rule); }
  .postage { order: 1; width: 72px; margin: 0; }
}
