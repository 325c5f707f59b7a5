.grip { width: 100%; max-width: 460px; cursor: grab; user-select: none; animation: slide-out 0.3s ease-out; }
.lifted { opacity: 0.25; cursor: grabbing; }
.carried { position: fixed; z-index: 10; width: 150px; translate: -50% -100%; rotate: -6deg; pointer-events: none; }

@keyframes slide-out { from { translate: -60px 0; scale: 0.7; opacity: 0; } }
