.sales { display: grid; grid-template-columns: repeat(auto-fill, minmax(min(21rem, 100%), 1fr)); gap: 1.25rem }
.sale { display: grid; grid-template-rows: subgrid; grid-row: span 3; gap: 1rem; color: inherit; text-decoration: none; transition: border-color 0.15s }
.sale:hover { border-color: var(--primary) }
.sale .row { justify-content: space-between; flex-wrap: nowrap }
.lineup { display: grid; grid-template-columns: repeat(auto-fit, minmax(14.5%, 1fr)); gap: 0.35rem; align-content: center }
