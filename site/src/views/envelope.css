.envelope {
  position: relative;
  aspect-ratio: 17 / 10;
  container-type: inline-size;
  border-radius: 3px;
  background: linear-gradient(155deg, #fff5, transparent 40%, #7a5a2a1c), var(--stock);
  box-shadow: var(--shadow);
  rotate: -1.2deg;
  transition: rotate 0.3s, box-shadow 0.3s;
}

.envelope p { margin: 0; }

.paper-0 { --stock: #f5ead0; }
.paper-1 { --stock: #dde4e6; }
.paper-2 { --stock: #e3c99a; }
.paper-3 { --stock: #f1dfd6; }

.hand-copperplate { color: var(--blue-ink); font-style: italic; --size: 8.4cqw; }
.hand-scrawl { color: #4b2552; font-style: italic; font-weight: 600; --size: 7.6cqw; }
.hand-capitals { color: #45423f; font-variant: small-caps; letter-spacing: 0.04em; --size: 7.8cqw; }
.hand-typed { color: #24242c; font-family: "Courier New", monospace; letter-spacing: -0.04em; --size: 5.6cqw; }

.postage { position: absolute; top: 2.5cqw; right: 3cqw; width: 39cqw; }

.address { position: absolute; inset: 24cqw 2cqw 3cqw 8cqw; align-content: center; font-size: var(--size); line-height: 9.6cqw; }
.address p { width: fit-content; white-space: nowrap; }
.address p:nth-child(2) { margin-left: 8cqw; }
.address p:nth-child(3) { margin-left: 22cqw; text-decoration: underline 1px; text-underline-offset: 0.2em; }
.hand-typed .address p { margin-left: 0; }
.hand-scrawl .address p { transform: rotate(-3deg) skewX(-8deg); }
.hand-capitals .address p:nth-child(odd) { rotate: -2deg; }
.hand-capitals .address p:nth-child(even) { rotate: 1.5deg; }

.endorsement {
  position: absolute;
  top: 4cqw;
  left: 4cqw;
  max-width: 52cqw;
  padding: 0.5cqw 2cqw;
  border: 2px solid;
  color: var(--post-red);
  font: 700 3.6cqw / 1.25 var(--font-sans);
  letter-spacing: 0;
  rotate: -4deg;
}

/* Against the lamp the paper glows, and the seams of its flap show through. */
.lit {
  background:
    conic-gradient(from -62deg at 50% 48%, #a8641c1f 124deg, transparent 0),
    radial-gradient(circle, #fff8d8, #f7d88c 60%, #dfa552);
  box-shadow: 0 0 46px 6px #ffc85e88;
  rotate: 0.8deg;
}

.message {
  position: absolute;
  inset: 0;
  align-content: center;
  margin: 0;
  padding: 3cqw 7cqw;
  border: 0;
  color: #452709;
  font-size: 5.1cqw;
  line-height: 1.32;
  animation: show-through 0.5s;
}

.hand-typed .message { font-size: 4.6cqw; }
.message footer { margin-top: 2cqw; text-align: right; }

@keyframes show-through { from { opacity: 0; filter: blur(4px); } }
