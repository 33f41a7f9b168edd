address { display: grid; font-style: normal; overflow-wrap: anywhere; white-space: pre-line }
