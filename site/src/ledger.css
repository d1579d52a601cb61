.ledger { display: grid; gap: 0.15rem; font-variant-numeric: tabular-nums; }
p { display: flex; justify-content: space-between; }

.carbon { color: var(--paper); }
.oxygen { color: var(--oxygen); }
.nitrogen { color: var(--nitrogen); }
.carrier { color: var(--charge); }

figure { margin: 0.4rem 0 0; }
svg { display: block; width: 100%; height: 4.5rem; border-radius: 0.4rem; background: #10243a; }
polygon { fill: #4f93ad38; }
polyline { fill: none; stroke: var(--charge); stroke-width: 2; vector-effect: non-scaling-stroke; }
figcaption { font-size: 0.75rem; color: #7f9cba; }
