.lineup { display: grid; grid-template-columns: repeat(auto-fill, minmax(min(9.5rem, 30%), 1fr)); gap: 1.25rem 0.75rem; margin: 0; padding: 0; list-style: none }
.lineup li { display: grid; grid-template: auto 1fr auto / minmax(0, 1fr); gap: 0.4rem; margin: 0; text-align: center }
.lineup p { margin: 0; overflow-wrap: anywhere }
