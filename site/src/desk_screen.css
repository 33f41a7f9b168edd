.ready { border: 2px solid var(--success); background: color-mix(in srgb, var(--success) 6%, var(--card)) }
.ready h2 { font-size: 1.3rem }
