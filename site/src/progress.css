.progress { display: grid; gap: 0.5rem }
.needs { font-size: var(--needs-size, 1rem); line-height: 1.3; overflow-wrap: anywhere }
.needs b { color: var(--primary-text) }
.meter { display: flex; gap: 3px }
.meter span { flex: 1; height: 0.5rem; border-radius: 1rem; background: color-mix(in srgb, var(--primary) 16%, transparent); transition: background 0.3s }
.meter .taken { background: var(--primary) }
.tally { font-size: 0.85rem }
