@import "stet/look";

@palette { color: #4f93ad }

:root {
  /* These match the picture's, in src/colors.stet. */
  --ink: #081220;
  --cytoplasm: #10243a;
  --paper: #f1ede2;
  --oxygen: #ff5a5f;
  --nitrogen: #5fb4ff;
  --charge: #ffcf3d;
  --spent: #8d8468;
  --closed: #ff6b63;
  --dye: #5dff7a;

  /* These are only for the panel and the labels. */
  --prose: #b4c3d6;
  --faint: #9fb1c6;
  --caption: #7f9cba;
  --unavailable: #4b5a6e;
  --sheen: #ffffff0d;
  --control: #8fb0cf;
  --behind: #ff7ad9;
}

html, body { margin: 0; height: 100%; background: #060d18; }
main { display: grid; grid-template-columns: minmax(0, 1fr) 21rem; grid-template-rows: minmax(0, 1fr); height: 100dvh; font-size: 0.875rem; line-height: 1.4; }
h2 { font-size: 0.75rem; letter-spacing: 0.07em; text-transform: uppercase; color: var(--caption); }
p { margin: 0; color: var(--prose); }

/* The panel's plain button, and a row of buttons that are joined. */
.filled, .segmented { background: #16293f; }
.filled:hover { background: #21405f; }
.dial { display: grid; grid-template-columns: repeat(4, 1fr); width: 100%; }
.dial button { padding-inline: 0; }

/* A chosen button. */
:is(.filled, .segmented button)[aria-pressed="true"] { color: var(--ink); background: var(--chosen, var(--paper)); }
.dial .closes { --chosen: var(--closed); }

/* A filled tag, so that it stands out by more than its color. */
strong.behind { padding: 0 0.45em; border-radius: 0.3em; font-weight: 700; color: var(--ink); background: var(--behind); }

/* The map is as large as fits the stage, and the canvas lies under both. */
.stage { position: relative; container-type: size; overflow: hidden; }
.stage canvas, .stage .zoomable { position: absolute; inset: 0; width: 100%; height: 100%; }
.stage .alert { position: absolute; inset: 1rem 1rem auto; }
#map { position: relative; width: min(100cqw, 100cqh * 14 / 9); aspect-ratio: 14 / 9; }
#map { --unit: calc(min(100cqw, 100cqh * 14 / 9) / 1400); user-select: none; }

/* A line's color is lighter here than in src/colors.stet, so that its words can be read. */
.line-sugar { --line: #f5a273; }
.line-amino { --line: #86b6f7; }
.line-fat { --line: #d0a0f0; }
.line-wheel { --line: #5fd6c8; }
.line-carbon { --line: #b0bccd; }
.line-air { --line: #f28b9a; }
.line-nitrogen { --line: #a9a8f5; }

/* On a tall screen the panel goes below the map. */
@media (max-aspect-ratio: 1 / 1) {
  main { grid-template: min(76vw, 60dvh) minmax(0, 1fr) / minmax(0, 1fr); }
}

/* The map is dark in any theme, so what lies on it keeps its own colors. */
@media (forced-colors: active) {
  .stage .zoomable-frame, strong.behind { forced-color-adjust: none; }
  :is(.filled, .segmented button)[aria-pressed="true"] { color: HighlightText; background: Highlight; }
}
