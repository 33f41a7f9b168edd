.figures p, .address { margin: 0; overflow-wrap: anywhere }
.address { white-space: pre-line }
.orders :global(tbody tr:has(:checked)) { --row-background: color-mix(in srgb, var(--primary) 10%, var(--background)) }
