.owed h2 { color: var(--primary-text); font-size: 1.4rem }
.owed p { margin-block-start: 0.25rem }
.order ul { display: flex; flex-wrap: wrap; gap: 0.6rem 1.5rem; margin: 0.75rem 0 0; padding: 0; list-style: none }
.order li { display: flex; gap: 0.5rem; align-items: center; margin: 0 }
.order h3, .order p, .other-half { margin: 0; overflow-wrap: anywhere }
.sent-to { margin-block-start: 0.75rem; overflow-wrap: anywhere; white-space: pre-line }
