svg { display: block; width: 100%; height: auto; overflow: visible; }

.shadow { fill: #0002; }
.door { stroke: #fffaeb; stroke-width: 2; }
.knob { fill: #fff3c9; }
.shrub { fill: var(--shrub, #58733f); }
.snow { fill: #fbfdff; stroke: #b9c8da; stroke-width: 1; }
.thatch { fill: #ab8548; }
.ridge { fill: none; stroke: #84632f; stroke-width: 2; }
.eaves { fill: none; stroke: #7d4434; stroke-width: 8; stroke-linecap: round; stroke-linejoin: round; }
.slates { fill: #575b6c; }
.brick { fill: #94553f; }
.casement { fill: var(--glass); stroke: #fffaeb; stroke-width: 1.5; }
.smoke { fill: #fff; opacity: 0; animation: rise 4s ease-out infinite; }

@keyframes rise {
  20% { opacity: 0.6; }
  to { translate: -12px -28px; }
}
