svg { display: block; width: 100%; overflow: visible; }

.white { fill: #f8f1de; }
.canvas { fill: #fffaebcc; }
.shade { fill: #3a2a4022; }
.timber { fill: #59402e; }
.stone { fill: #bdb29a; }
.slate { fill: #4d5264; }
.red { fill: #b2402f; }
.gold { fill: #e0a53c; }
.amber { fill: #cc8232; }
.russet { fill: #a85c2a; }
.willow { fill: var(--willow, #6f9150); }
.bank { fill: var(--shrub, #6b8547); }
.water { fill: #7fb5c9; }
.snow { fill: #fbfdff; stroke: #b9c8da; stroke-width: 1; }
.bough, .twig, .rime { fill: none; stroke: #59402e; stroke-width: 11; stroke-linecap: round; }
.twig { stroke-width: 4; }
.rime { stroke: #fbfdff; stroke-width: 3; }
.lamp { fill: #ffe9a0; }
.beam { fill: none; stroke: #59402e; stroke-width: 2; }
.reeds { stroke: #4b6636; stroke-width: 2; stroke-linecap: round; }
.ironwork { fill: none; stroke: #f8f1de; stroke-width: 3; }

.sails { animation: turn 24s linear infinite; }
.duck { animation: paddle 5s ease-in-out infinite alternate; }
.light { fill: #ffe9a04d; animation: sweep 4s ease-in-out infinite alternate; }

@keyframes turn { to { rotate: 360deg; } }
@keyframes paddle { to { translate: 12px 0; } }
@keyframes sweep { to { scale: 0.05 1; } }
