.compare { display: grid; gap: 0.4rem; }
small { color: var(--caption); }

.bars { position: relative; display: grid; flex: 1; gap: 1px; padding-block: 7px 1px; }
.bars i { height: 5px; border-radius: 0 2px 2px 0; }
.bars .yours { background: var(--paper); }
.bars .control { background: var(--control); opacity: 0.75; }

/* A station that's behind has at most half a bar, so this fits after it, and over the control's. */
.behind { position: absolute; right: 0; top: 0; font-size: 0.75rem; line-height: 1.05; }

/* A high-contrast theme has one color for both, so the control's bar is hollow. */
@media (forced-colors: active) {
  .bars i { forced-color-adjust: none; }
  .bars .yours { background: CanvasText; }
  .bars .control { background: none; box-shadow: inset 0 0 0 1px CanvasText; opacity: 1; }
}
