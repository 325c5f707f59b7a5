@import "stet/look";

@palette { color: #a5302a; gray: warm }

/* The van is dark at any hour, and most that's read in it is on light paper. So words are in ink
   unless they're written on the van itself, and a widget with a light background needs no styles. */
:root {
  --font-sans: "Iowan Old Style", "Palatino Linotype", Palatino, "Liberation Serif", Georgia, serif;
  --font-heading: var(--font-sans);
  --font-size: 16px;
  --radius: 4px;

  --van: #1d2e2a;
  --wood: #5b3a25;
  --dark-wood: #2e1c12;
  --brass: #dcb567;
  --paper: #f6ecd4;
  --old-paper: #e8d9b5;
  --rule: #cdbb92;
  --ink: #2f2620;
  --faded-ink: #66573f;
  --blue-ink: #27386b;
  --post-red: #a5302a;
  --stamp-green: #2f6647;
  --paper-margin: clamp(14px, 4vw, 26px);
  --shadow: 0 1px 2px #0006, 0 6px 16px #0004;
}

/* The van's boards go on the root, so that they're still behind work that runs past its foot. */
body { background: none; }

html {
  min-height: 100dvh;
  background:
    radial-gradient(ellipse at 35% 55%, #f0c06a22, transparent 60%),
    repeating-linear-gradient(90deg, transparent 0 78px, #0004 78px 80px),
    var(--van);
}

:focus-visible { outline: 2px solid #e58a1f; outline-offset: 2px; }

button.brass { border: 1px solid var(--brass); color: var(--brass); background: #0005; }
button.brass:hover { color: var(--ink); background: var(--brass); }

dialog.paper { display: block; width: min(660px, 100vw - 16px); max-width: none; padding: var(--paper-margin); color: var(--ink); background: var(--old-paper); }
dialog.paper header { display: block; outline: none; text-align: center; }
dialog.paper header .caption { color: var(--post-red); }
dialog.paper header h2 { margin: 2px 0 0; font-size: 1.9rem; font-style: italic; font-weight: 400; }

.caption {
  margin: 0;
  font-size: 0.75rem;
  font-weight: 600;
  letter-spacing: 0.1em;
  text-transform: uppercase;
}

@media (prefers-reduced-motion: reduce) {
  *, ::before, ::after { animation: none !important; transition: none !important; }
}
