.sale { --gap: 0.5rem; display: grid; grid-template-columns: 2fr 3fr 9rem; gap: 0.75rem 1.5rem; align-items: center; color: inherit; text-decoration: none }
.sale:hover { border-color: var(--primary) }
.faces { display: flex; gap: 0.35rem; justify-content: end }

@media (max-width: 48rem) {
  .sale { grid-template-columns: minmax(0, 1fr) }
  .faces { display: none }
}
