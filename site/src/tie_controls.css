.new-tie { display: grid; grid-template-columns: minmax(0, 16rem) auto; gap: 0.5rem; justify-content: start; align-items: center }
.new-tie select { width: 100% }
fieldset { min-width: 0; max-height: max(11rem, 100dvh - 22rem); overflow-y: auto; overflow-wrap: anywhere }
fieldset label { padding: 0.25rem }
