/* The van's width follows the window's height, so that on a laptop the work needs no scrolling. */
.van {
  --van-height: min(100dvh, 62vw, 1020px);
  /* About what the window, the desk and the bags need with no card up, with the van's padding. */
  --least-work-height: 700px;
  display: grid;
  grid-template: "work title" 56px "work guard" auto "work book" 1fr / minmax(0, 1fr) clamp(376px, 30%, 440px);
  gap: 0 20px;
  max-width: clamp(1180px, 160vh, 1640px);
  min-height: var(--van-height);
  margin: 0 auto;
  padding: 6px 20px 12px;
  color: var(--ink);
  background: none;
}

header { grid-area: title; display: flex; align-items: center; gap: 8px; }
main { grid-area: work; display: flex; flex-direction: column; outline: none; color: var(--paper); }
h1 { flex: 1; margin: 0; color: var(--brass); font-size: min(1.65rem, 6.2vw); font-style: italic; font-weight: 400; white-space: nowrap; }

/* A long index card makes the desk taller. If the book beside it grew and shrank too, the name that
   brought up the card would move. So until the ending, the work runs on past the foot of the van. */
@media (width > 1080px) {
  .van:has(:global(.desk)) { grid-template-rows: 56px auto minmax(0, 1fr); height: max(var(--van-height), var(--least-work-height)); }
  main { align-self: start; min-height: 100%; }
}

@media (max-width: 1080px) {
  .van { grid-template: "title" 44px "guard" "work" "book" / minmax(0, 1fr); padding-inline: 10px; }
}
