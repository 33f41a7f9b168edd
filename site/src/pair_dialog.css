.half { display: flex; gap: 0.6rem; align-items: center; width: 100%; margin: 0; padding: 0.4rem 0.75rem 0.4rem 0.4rem; border: 1px solid var(--border); border-radius: var(--radius); font-weight: 400 }
.half:has(:checked), div.half { border-color: var(--primary); background: color-mix(in srgb, var(--primary) 6%, var(--card)) }
.half:has(:disabled) { opacity: 0.6 }
.about { flex: 1; min-width: 0; overflow-wrap: anywhere }

/* A long list scrolls by itself, so that the terms and the total stay in sight. */
.pair fieldset { display: grid; gap: 0.4rem; min-width: 0; max-height: max(11rem, 100dvh - 26rem); overflow-y: auto }
.terms { margin: 0; font-size: 0.85rem }
