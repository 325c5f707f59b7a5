svg { display: block; width: 100%; height: auto; }

.figure { fill: #2a2236; }
.railing { fill: none; stroke: #2a2236; stroke-width: 3; stroke-linecap: round; }
.arm { fill: none; stroke: #2a2236; stroke-width: 7; stroke-linecap: round; stroke-linejoin: round; }
.glint { stroke: #fbe3c0; stroke-width: 2; stroke-linecap: round; opacity: 0.6; }
.umbrella { fill: #8e2a26; }
.veil { fill: #fffd; }
.downs { fill: #b4bbd2; }
.drift { fill: #eef1f9; }
.lit { fill: #ffd573; }
.lamp { stroke: #2a2236; stroke-width: 4; }
.rain { stroke: #ffffff70; animation: fall 1.6s linear infinite; }

@keyframes fall { to { translate: 0 300px; } }
