.link { color: var(--ink); font-size: inherit; font-weight: 600; text-decoration-color: var(--rule); white-space: nowrap; }
.link:hover { color: var(--post-red); }
