aside {
  display: flex;
  flex-direction: column;
  gap: 0.9rem;
  padding: 1rem 1.1rem;
  overflow-y: auto;
  background: #0b1727;
  border-left: 1px solid #1d3350;
}

h1 { font-size: 1.4rem; color: var(--paper); }
header p { margin-top: 0.25rem; }
section { display: grid; gap: 0.45rem; }

/* The four tabs have to fit beside a scroll bar. */
section :global([role="tablist"]) { justify-content: space-between; gap: 0; }

.key { display: flex; justify-content: space-between; margin: 0.45rem 0 0; padding: 0; font-size: 0.75rem; }
.key li { display: flex; align-items: center; gap: 0.3em; margin: 0; }
.key li::before { content: ""; width: 0.75em; height: 0.75em; border-radius: 50%; background: var(--paper); }
.key .key-oxygen::before { background: var(--oxygen); }
.key .key-nitrogen::before { background: var(--nitrogen); }
.key .key-charged::before { background: var(--charge); }
.key .key-spent::before { background: none; box-shadow: inset 0 0 0 1.5px var(--spent); }
.key :is(.key-charged, .key-spent)::before { border-radius: 1px; rotate: 45deg; }

.pacing { display: flex; align-items: center; gap: 0.8rem; }
.pacing time { flex: 1; font-variant-numeric: tabular-nums; color: var(--prose); }

.setting { display: grid; grid-template-columns: 3.4rem 1fr; align-items: center; }
.setting b { color: var(--line); }

.pair { display: grid; grid-template-columns: 1fr 1fr; gap: 0.5rem; }
.dye { color: var(--dye); background: #5dff7a14; border: 1px solid #5dff7a70; font-weight: 600; }
.dye:hover { background: #5dff7a2b; }
.dye[aria-disabled="true"] { color: var(--faint); background: none; border-color: var(--unavailable); cursor: default; }

/* Where there's room to spare, the meal stays put as the tabs above it change. */
.meal { margin-top: auto; }
#meal b { color: var(--dye); }

/* There's room for a whole meal of 24 beads. */
.beads { display: grid; flex: 1; max-width: 20rem; grid-template-columns: repeat(24, 1fr); gap: 1px; }
.beads i { aspect-ratio: 1; border-radius: 50%; background: var(--dye); }
.beads .nitrogen { background: #2f7fe0; box-shadow: inset 0 0 0 1.5px var(--dye); }

/* In a window that's 650 pixels high, this leaves room for ten lines of a station's state. */
@media (max-height: 760px) {
  aside { gap: 0.6rem; padding-block: 0.5rem; }
  h1 { font-size: 1.2rem; }
  header p { margin-top: 0; line-height: 1.25; }
  section { gap: 0.25rem; }
}

/* These keep the colors that they have on the map, and a dark rim sets them off from a light theme. */
@media (forced-colors: active) {
  .key li::before, .beads i { forced-color-adjust: none; outline: 1.5px solid var(--ink); }
  .key .key-spent::before { background: var(--ink); }
  .key li { gap: 0.45em; }
}
