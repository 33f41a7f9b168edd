.holdups { display: grid; gap: 0.4rem; margin: 0; padding: 0; list-style: none }
.holdup { display: grid; grid-template-columns: auto 1fr 1fr 15rem; gap: 0.5rem 1rem; align-items: center; margin: 0; padding: 0.5rem 0.75rem; border-radius: var(--radius) }
.holdup h3 { margin: 0; font-size: 0.95rem; overflow-wrap: anywhere }
.missing { margin: 0; color: var(--muted-foreground); font-size: 0.85rem }
.worst { border-color: color-mix(in srgb, var(--primary) 55%, transparent); background: color-mix(in srgb, var(--primary) 5%, var(--card)) }
.worst .missing { color: var(--primary-text); font-weight: 600 }
.bar { height: 0.4rem; margin-block: 0.3rem 0.15rem; overflow: hidden; border-radius: 1rem; background: color-mix(in srgb, var(--primary) 16%, transparent) }
.bar span { display: block; height: 100%; background: var(--primary); transition: width 0.3s }
.actions { --gap: 0.4rem; justify-content: end }

@media (max-width: 40rem) {
  .holdup { grid-template-columns: auto 1fr; gap: 0.3rem 0.6rem }
  .demand, .actions { grid-column: 1 / -1 }
}
