.new-tie { display: grid; grid-template-columns: minmax(0, 16rem) auto; gap: 0.5rem; justify-content: start; align-items: center }
.new-tie select { width: 100% }
