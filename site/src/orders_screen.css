.figures p, .address { margin: 0; overflow-wrap: anywhere }
.address { white-space: pre-line }
