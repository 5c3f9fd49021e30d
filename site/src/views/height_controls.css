.height-controls { display: grid; flex: 0 1 20rem; grid-template-columns: 1fr auto; gap: 0.5rem; align-items: end }
.slider { display: flex; grid-column: 1 / -1; gap: 0.5rem; align-items: center; white-space: nowrap }
.slider input { flex: 1; min-width: 0 }

@media (max-width: 40rem) { .height-controls { flex-grow: 1 } }
@media print { .height-controls { display: none } }
