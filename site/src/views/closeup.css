svg[role="img"] { width: 100%; height: 8.5rem; border-radius: 6px; background: var(--paper) }
.lead-line { fill: var(--ink) }
.flaw b { color: #ff8f86 }
.rivals { display: flex; flex-wrap: wrap; gap: 2px; max-height: 4rem; overflow-y: auto }
.rivals button { padding-inline: 0.4rem }

/* However long the panel is, what's been picked stays in sight. */
.open { position: sticky; bottom: 0; background: #241e1c; box-shadow: 0 -8px 20px #0007 }

@media (width < 680px) {
  .open { position: fixed; inset: auto 0 0; z-index: 3; max-height: 45svh; overflow-y: auto }
}
