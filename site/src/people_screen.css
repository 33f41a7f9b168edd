.person > .actions { display: flex; flex: none; gap: 0.5rem }

@media (max-width: 40rem) {
  .person > div { flex-basis: 100%; overflow-wrap: anywhere }
  .person > .actions { flex-basis: 100%; flex-wrap: wrap; gap: 0.25rem }
  .actions button { padding-inline: 0.4rem; font-size: 0.78rem }
}
