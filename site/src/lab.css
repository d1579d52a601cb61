.lab { display: grid; grid-template-columns: 1fr 1fr; gap: 0.4rem; }
p { grid-column: 1 / -1; margin-top: 0.2rem; }
