p { margin: 32px 12px; color: var(--faded-ink); font-style: italic; text-align: center; }
details { margin: 0; padding: 8px 0; border: 0; border-bottom: 1px solid var(--rule); }
summary { padding: 0; font-size: 0.9rem; }
summary, details :global(.letter) { scroll-margin-block: 8px; }

h2.caption { margin: 16px 0 0; padding-bottom: 3px; border-bottom: 3px double #c5766c; color: var(--post-red); }
h2.caption:first-child { margin-top: 2px; }
