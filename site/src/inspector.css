.inspector { display: grid; align-content: start; gap: 0.4rem; }
b { color: var(--paper); }
p small { display: block; font-size: 0.75rem; color: var(--caption); }
.closed { color: var(--closed); }
.carrier { color: var(--charge); }

/* Sweep shares the counts' row, since a short window has no room for another above the state. */
.activity { display: flex; align-items: center; justify-content: space-between; }

.recipe { padding: 0.1rem 0.6rem; border-radius: 0.5rem; background: var(--cytoplasm); }
.parts { display: flex; align-items: center; gap: 8px; }
.parts small { width: 2.5rem; flex: none; color: var(--caption); }

.carbon { fill: var(--paper); }
.oxygen { fill: var(--oxygen); }
.nitrogen { fill: var(--nitrogen); }
.charged { fill: var(--charge); }
.spent { fill: var(--ink); stroke: var(--spent); stroke-width: 1.6; }

/* What's below mustn't jump about as the station starts and stops. Blame takes two more lines. */
#state { min-height: 2.8em; }
.roomy #state { min-height: 5.6em; }

/* Longer blame moves the recipe, but even ten lines don't move the Dye buttons. */
.roomy { min-height: 25.5rem; }

/* A molecule keeps the colors that it has on the map, so it needs the map's dark behind it. */
@media (forced-colors: active) {
  .parts { margin-block: 1px; }
  .parts svg { forced-color-adjust: none; border-radius: 0.4rem; background: var(--cytoplasm); }
}
