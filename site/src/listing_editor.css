.editor { max-width: 50rem }
.editor form { max-width: none }
.figure-fields { display: grid; grid-template-columns: 2.5rem 1fr 8rem 7.5rem 2.25rem; gap: 0.5rem; align-items: start }
.figure-fields input, .figure-fields select { width: 100%; min-width: 0 }
.figure-fields > :global(svg) { height: 2.5rem }

@media (max-width: 40rem) {
  .figure-fields { grid-template-columns: 2.5rem 1fr 1fr 2.25rem; padding-block-end: 0.5rem }
  .figure-fields > :global(svg) { grid-row: span 2 }
  .figure-fields > div:first-of-type { grid-column: span 3 }
}
