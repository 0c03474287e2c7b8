.cut-list { display: flex; flex: 1; flex-direction: column; gap: 0.7rem; min-height: 0; padding: 0 1rem 1rem }
h2 small { margin-left: 0.3rem; font-weight: 400; color: var(--muted-foreground) }
.stock { display: grid; grid-template-columns: repeat(auto-fill, minmax(14rem, 1fr)); gap: 0.3rem 1rem; margin: 0; padding: 0 }
.stock li { display: flex; align-items: center; gap: 0.45rem; margin: 0 }
.stock span { color: var(--muted-foreground) }
.pieces { flex: 1; min-height: 0 }
.pieces :global(td), .pieces :global(th) { padding-inline: 0.5rem }
