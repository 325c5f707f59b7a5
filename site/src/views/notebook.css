h2 { margin: 16px 0 6px; padding-bottom: 3px; border-bottom: 3px double #c5766c; color: var(--post-red); }
h2:first-child { margin-top: 2px; }

.entry { margin-bottom: 7px; }
ul { margin: 0; padding-left: 18px; list-style: "– "; }
li { margin: 0; color: var(--blue-ink); font-style: italic; line-height: 1.25; overflow-wrap: anywhere; }
mark { padding: 0; color: inherit; background: #f1d47f99; }
.pencil { color: #55514d; }
.earlier { color: var(--faded-ink); }
