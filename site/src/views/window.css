.frame {
  overflow: auto hidden;
  border: 7px solid var(--wood);
  border-radius: 18px 18px 0 0;
  box-shadow: 0 0 0 1px var(--dark-wood), var(--shadow);
}

/* On a phone the village keeps a size that can be read, and scrolls sideways in its frame. */
.scene {
  position: relative;
  min-width: 660px;
  aspect-ratio: 10 / 3;
  overflow: clip;
  container-type: inline-size;
  background: linear-gradient(var(--sky), var(--horizon) 55%);
}

.swipe-hint { display: none; margin: 0; background: var(--wood); font-size: 0.85rem; font-style: italic; text-align: center; }

@media (max-width: 690px) {
  .swipe-hint { display: block; }
}

/* The train passes Nether Sallow in the morning, Cold Ambry after lunch and Wendmouth at dusk. */
.scene-sallow {
  --sky: #a5cbd6; --horizon: #fbe8bf; --cloud: #fffaf0c0; --sun: #fff6d6; --sun-at: 372px 78px;
  --far: #b4c6ae; --near: #9db77f; --grass: #8aa65c; --glass: #55707e;
}

.scene-ambry {
  --sky: #6ba6d1; --horizon: #dcebe6; --cloud: #ffffffe0; --sun: #fffbe6; --sun-at: 560px 44px;
  --far: #9fb0b8; --near: #b9b26f; --grass: #9aa053; --glass: #4c6578;
}

.scene-wendmouth {
  --sky: #4b4a80; --horizon: #f7ab76; --cloud: #f3b3a080; --sun: #ffdf9e; --sun-at: 500px 140px;
  --far: #5d6b96; --grass: #8b8468; --glass: #f5b84f;
}

/* At Christmas the ground is white, and the lamps are lit all day. */
.snowy { --far: #c5d2e2; --near: #dde6f0; --grass: #f1f5fa; --lane: #bcc7d8; --shrub: #d3deea; --willow: #9a9a78; --glass: #e9b253; }
.snowy.scene-sallow { --sky: #8fa6bf; --horizon: #ecd9d0; }
.snowy.scene-ambry { --sky: #7c98b8; --horizon: #cdd8e4; }
.snowy.scene-wendmouth { --sky: #2c3160; --horizon: #b98a94; --cloud: #c9b4c866; --far: #46527e; --grass: #c9cde4; --lane: #9ea4c6; }

.village { position: absolute; inset: 0; animation: arrive 0.7s ease-out; }

@keyframes arrive { from { translate: 12% 0; opacity: 0; } }

.landmark { position: absolute; bottom: 21.5%; width: 14%; translate: -50% 0; pointer-events: none; }
.west { left: 18%; }
.east { left: 82%; }

.house {
  position: absolute;
  top: 25%;
  display: flex;
  flex-direction: column;
  align-items: center;
  gap: 1.4cqw;
  width: 11.2%;
  padding: 0;
  translate: -50% 0;
  background: none;
  cursor: pointer;
}

.house > :global(svg) { transform-origin: bottom; transition: scale 0.15s, filter 0.15s; }
.house:hover > :global(svg) { scale: 1.05; }

.nameplate {
  padding: 0.1em 0.5em;
  border-radius: 3px;
  color: var(--ink);
  background: var(--paper);
  box-shadow: 0 1px 3px #0007;
  font-size: max(12px, 1.6cqw);
  white-space: nowrap;
}

.house:is(.aimed-at, [aria-pressed="true"]) > :global(svg) { scale: 1.05; filter: drop-shadow(0 0 2px #fff) drop-shadow(0 0 7px #fff2b8); }
.house:is(.aimed-at, [aria-pressed="true"]) .nameplate { color: #fff; background: var(--post-red); }

/* The letters that a house has kept are stacked by its doorstep. */
.kept { position: absolute; top: 14.4cqw; left: 62%; display: flex; }

.kept-letter {
  width: 2cqw;
  height: 1.4cqw;
  margin-right: -1.1cqw;
  background: conic-gradient(from -55deg at 50% 60%, #dccba0 110deg, #fffaeb 0);
  box-shadow: 0 0 0 1px #5b3a25;
  rotate: -10deg;
}

.flinging .village { animation: leave 0.4s 0.7s ease-in forwards; }
.flying { position: absolute; top: 48%; left: 46%; width: 8%; animation: fly 1.1s forwards; }

@keyframes leave { to { translate: -30% 0; opacity: 0; } }

@keyframes fly {
  from { translate: 26cqw 22cqw; scale: 3; rotate: 40deg; animation-timing-function: ease-out; }
  35% { translate: 8cqw -9cqw; scale: 1.1; rotate: -200deg; animation-timing-function: ease-in; }
  64% { translate: 0 3cqw; scale: 0.45; rotate: -360deg; opacity: 1; animation-timing-function: ease-in; }
  to { translate: -30cqw 3cqw; scale: 0.45; rotate: -360deg; opacity: 0; }
}
