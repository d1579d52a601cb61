.ledger { display: grid; gap: 0.15rem; font-variant-numeric: tabular-nums; }
p { display: flex; justify-content: space-between; }

.carbon { color: var(--paper); }
.oxygen { color: var(--oxygen); }
.nitrogen { color: var(--nitrogen); }
.carrier { color: var(--charge); }

figure { margin: 0.4rem 0 0; }
svg { display: block; width: 100%; height: 4.5rem; border-radius: 0.4rem; background: var(--cytoplasm); forced-color-adjust: none; }
polygon { fill: #4f93ad38; }
polyline { fill: none; stroke: var(--charge); stroke-width: 2; vector-effect: non-scaling-stroke; }
figcaption { font-size: 0.75rem; color: var(--caption); }

/* The control's line is thin and dashed, so both can be seen where they coincide. */
polyline.control { stroke: var(--control); stroke-width: 1.5; stroke-dasharray: 4 3; }
.legend { display: flex; gap: 1rem; color: var(--prose); }
.legend span::before { content: ""; display: inline-block; width: 1.6em; margin-right: 0.4em; vertical-align: middle; }
.legend .yours::before { border-top: 2px solid var(--charge); }
.legend .control::before { border-top: 2px dashed var(--control); }
