.board { min-height: 18rem }
.tray { display: grid; grid-template-columns: 6rem minmax(0, 1fr); gap: 0.75rem; align-items: center; padding: 0.8rem 1rem }
.heading { display: grid; justify-items: start; gap: 0.3rem }
.heading h3 { margin: 0 }
.slots { display: grid; grid-template-columns: repeat(auto-fit, minmax(4.2rem, 1fr)); gap: 0.6rem 0.4rem; margin: 0; padding: 0; list-style: none }
.slot { position: relative; display: grid; grid-template: auto 1fr auto / minmax(0, 1fr); margin: 0; text-align: center; font-size: 0.75rem; line-height: 1.3 }
.slot :global(.portrait) { width: 3.25rem; margin: 0 auto 0.25rem }
.taker { overflow: hidden; text-overflow: ellipsis; white-space: nowrap }
.name { overflow-wrap: anywhere; color: var(--muted-foreground) }
.taker { font-weight: 600 }
.slots:has(.code) .slot { grid-template-rows: none; align-content: start }
.slot .code { justify-self: center; width: 7.5ch }
.slot .badge { justify-self: center; margin-block-start: 0.15rem; padding-inline: 0.35rem }
.other-half { margin-block-start: 0.15rem; overflow-wrap: anywhere; text-wrap: balance; color: var(--primary-text) }
.studio { border-radius: 1rem; background: var(--foreground); color: var(--background) }

.release { position: absolute; inset: -0.4rem auto auto calc(50% + 0.7rem); display: grid; place-items: center; width: 1.5rem; height: 1.5rem; min-height: 0; padding: 0; border: 1px solid var(--border); border-radius: 50%; background: var(--card); color: var(--muted-foreground) }
.release:hover { color: var(--destructive) }
@media (hover: hover) { .tray:not(:hover, :focus-within) .release { opacity: 0 } }

.own :global(.portrait) { outline: 2px solid var(--primary); outline-offset: 1px }
.own .taker { color: var(--primary-text) }
.gap :global(.portrait) { background: none; outline: 1.5px dashed var(--input); outline-offset: -1.5px }
.gap :global(.portrait > *) { filter: grayscale(1); opacity: 0.25 }
.gap .taker { color: var(--muted-foreground); font-weight: 400 }

@media (max-width: 40rem) {
  .tray { grid-template-columns: minmax(0, 1fr) }
  .heading { display: flex; align-items: center; gap: 0.5rem }
}
