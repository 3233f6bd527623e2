.line { display: grid; grid-template-columns: minmax(0, 1fr) 5.5rem auto; align-items: end; gap: 0.5rem }
