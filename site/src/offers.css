.offers { display: grid; grid-template-columns: repeat(auto-fill, minmax(9.5rem, 1fr)); gap: 0.75rem; margin: 0; padding: 0; list-style: none }
.offer { position: relative; display: grid; grid-template: auto 1fr auto / minmax(0, 1fr); gap: 0.6rem; margin: 0; padding: 0.6rem }
.offer > :global(.portrait) { border-radius: var(--radius) }
.offer.needed { border-color: var(--primary) }
.offer button { width: 100%; padding-inline: 0.25rem }
.ribbon { position: absolute; inset: 1rem auto auto 0; padding: 0.1rem 0.6rem; border-radius: 0 1rem 1rem 0; background: var(--primary); color: var(--primary-foreground); font-size: 0.75rem; font-weight: 600 }
.tag { padding-inline: 0.2rem }
.tag h3 { font-size: 0.95rem; overflow-wrap: anywhere }
.price { color: var(--primary-text); font-size: 1.1rem; font-weight: 700 }
.price del { color: var(--muted-foreground); font-size: 0.85rem; font-weight: 400 }
.comes-with { color: var(--muted-foreground); font-size: 0.8rem; line-height: 1.3; overflow-wrap: anywhere }

.spotlight { display: grid; grid-template-columns: 5.5rem minmax(0, 1fr) auto; gap: 0.75rem 1.1rem; align-items: center; padding: 0.75rem 1.25rem 0.75rem 0.75rem; border: 2px solid var(--primary) }
.kicker { display: flex; gap: 0.4rem; align-items: center; color: var(--primary-text); font-size: 0.85rem; font-weight: 600 }
.pitch { font-size: 1.1rem; font-weight: 600; overflow-wrap: anywhere }

@media (max-width: 40rem) {
  .spotlight { grid-template-columns: 4.5rem minmax(0, 1fr); padding: 0.75rem }
  .spotlight button { grid-column: 1 / -1 }
  .offers { grid-template-columns: repeat(3, minmax(0, 1fr)); gap: 0.4rem }
  .offer { gap: 0.35rem; padding: 0.35rem }
  .offer button { padding-inline: 0; font-size: 0.78rem }
  .tag h3 { font-size: 0.85rem }
}
