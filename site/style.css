@import "stet/look";

@palette { color: #d6336c }

:root {
  --radius: 0.75rem;
  --sunset: linear-gradient(105deg, color-mix(in srgb, var(--primary) 11%, var(--card)), color-mix(in srgb, #ffb347 17%, var(--card)));
}

h1, h2, hgroup p { overflow-wrap: anywhere }
main.flow > section { border-color: var(--border) }
.me { color: inherit; text-decoration: none; flex-wrap: nowrap }

.banner { --needs-size: 1.3rem; padding: 1.1rem 1.25rem; border-radius: 1rem; background: var(--sunset) }
.code { font-family: ui-monospace, monospace; white-space: normal; overflow-wrap: anywhere }
.thumb { flex: none; width: 2.75rem }
.list > li:has(> .thumb) { flex-wrap: nowrap }
.list > li > .thumb + div { flex: 1; min-width: 0; overflow-wrap: anywhere }
.list > li > .thumb + div small { white-space: normal }
.list small.success { color: var(--success) }

.with-aside { display: grid; grid-template-columns: minmax(0, 1fr); gap: 1.25rem; align-items: start }
@media (min-width: 60rem) { .with-aside { grid-template-columns: minmax(0, 1fr) 23rem } }

.alone { padding: clamp(1rem, 8vh, 5rem) 1rem }
.sign-in { width: 100%; max-width: 24rem; margin-inline: auto }
.parade { display: grid; grid-template-columns: repeat(5, 1fr); padding: 0.75rem 0.5rem 0.5rem; border-radius: var(--radius); background: var(--sunset) }
.signed-out { visibility: hidden }
.sign-in-again { width: 26rem; border: 0; background: none; box-shadow: none }
.sign-in-again[open] { display: grid; gap: 1rem }
.sign-in-again > .row { order: -1 }
.sign-in-again::backdrop { background: var(--background) }
fieldset[name=code] { display: contents }
