svg { display: block; width: 100%; }

.margin { fill: #fffdf5; stroke: #fffdf5; stroke-width: 4; stroke-dasharray: 3.5; filter: drop-shadow(0 0 0.6px #0008); }
.dye { fill: var(--stamp, #c23b3b); }
.oval { fill: #0002; stroke: #fff3e6; stroke-width: 1.5; }
.king { fill: #fff3e6; }
.cancel { fill: none; stroke: #2b2530; stroke-width: 1.6; opacity: 0.8; }
.cancel text { fill: #2b2530; stroke: none; font: 700 13px Arial, sans-serif; text-anchor: middle; }
.cancel .town { font-size: 15px; }

/* High contrast changes the paper under the postmark, but leaves a picture's own colours alone. */
@media (forced-colors: active) {
  .cancel { stroke: CanvasText; opacity: 1; }
  .cancel text { fill: CanvasText; }
}
