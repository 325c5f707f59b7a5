svg {
  flex: none;
  width: var(--portrait-size, 58px);
  height: var(--portrait-size, 58px);
  border: 2px solid #a98440;
  border-radius: 50%;
  background: #c9cfb8;
}

.skin { fill: #eec5a2; }
.cheek { fill: #dd7a6655; }
.dark { fill: #261f1d; }
.linen { fill: #fffaf0; }
.straw { fill: #e6c06a; }
.stroke { fill: none; stroke: #5a3a2c; stroke-width: 1; stroke-linecap: round; }
