.directory { display: grid; grid-template-columns: minmax(0, 1fr); gap: 6px; }
.directory :global(input) { width: 100%; max-width: none; }
.directory :global(table) { font-size: 0.86rem; }
.directory :global(th), .directory :global(td) { height: 25px; padding: 0 4px; line-height: 1.1; }
.directory :global(th) { background: var(--paper); }
.directory :global(tr) { --row-background: var(--paper); }
.directory :global(tr:has([aria-pressed="true"])) { --row-background: #ecd28f; }
