.releases { display: grid; gap: 0.5rem }
.releases:empty { display: none }
.release { display: flex; gap: 1rem; align-items: center; justify-content: space-between }
.release button { flex: none }
