.layer { position: absolute; inset: 0; width: 100%; height: 100%; pointer-events: none; }
.moving { width: 200%; max-width: none; animation: pass linear infinite; }
.clouds { animation-duration: 220s; }
.hills { animation-duration: 110s; }
.lineside { animation-duration: 14s; stroke: #3b2c20; }

@keyframes pass { to { translate: -50% 0; } }

.sun { fill: var(--sun); translate: var(--sun-at); }
.cloud { fill: var(--cloud); }
.far { fill: var(--far); }
.near { fill: var(--near); }
.copse { fill: color-mix(in srgb, var(--near) 70%, #2c4a30); }
.grass { fill: var(--grass); }
.lane { fill: color-mix(in srgb, var(--grass) 40%, var(--lane, #ecd9a8)); }
.glint { stroke: #fbd9a3; stroke-width: 1.5; stroke-linecap: round; opacity: 0.6; }
.boat { fill: #3f3551; }
.rails { stroke-width: 2; }
.posts { stroke-width: 18; stroke-dasharray: 4 46; }
.flakes { stroke: #fffd; stroke-width: 4; stroke-linecap: round; animation: fall 12s linear infinite; }

@keyframes fall { to { translate: 0 300px; } }
