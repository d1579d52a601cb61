/* --unit is one of the map's units, so that labels grow and shrink with the picture. */
.stop, .platform, .pool { position: absolute; width: 0; height: 0; --reach: 34; line-height: 1.15; }
.platform { pointer-events: none; }

.words {
  position: absolute;
  display: grid;
  width: max-content;
  max-width: calc(132 * var(--unit));
  font-size: calc(17 * var(--unit));
  -webkit-text-stroke: 0.28em #0b1a2c;
  paint-order: stroke;
  pointer-events: none;
  --away: calc((var(--reach) + 3) * var(--unit));
  transition: transform 0.6s;
}

/* A station's name stays put when a line about it appears. */
.above .words { bottom: 0; transform: translate(-50%, calc(-1 * var(--away))); text-align: center; }
.above .words .behind { order: -1; }
.above .words small { order: -2; }
.below .words { top: 0; transform: translate(-50%, var(--away)); text-align: center; }
.left .words { right: 0; transform: translate(calc(-1 * var(--away)), -0.6em); text-align: right; }
.right .words { left: 0; transform: translate(var(--away), -0.6em); }

.pool { --reach: 92; color: var(--charge); }
.stop .words { color: var(--paper); }
.dropper .words { width: min-content; font-size: calc(15 * var(--unit)); }
.platform .words { display: block; font-size: calc(15 * var(--unit)); font-style: italic; color: var(--line); }
.platform b { font-style: normal; color: var(--paper); }

small { font-size: 0.82em; color: var(--faint); }
small.closed { color: var(--closed); font-weight: 600; }
small.carrier { color: var(--charge); font-weight: 600; }

/* A busy station is often idle for a moment, and its label would flicker. */
small.lack { animation: appear 0.4s 0.6s backwards; }
@keyframes appear { from { opacity: 0; } }

.ring, .nudge { position: absolute; translate: -50% -50%; padding: 0; min-height: 0; border-radius: 50%; cursor: pointer; }
.ring { width: calc(76 * var(--unit)); height: calc(76 * var(--unit)); }
.ring:hover, .ring[aria-pressed="true"] { background: var(--sheen); box-shadow: 0 0 0 1px #f1ede266; }

/* A station that's behind gets a tag and a thick, broken ring, which nothing else on the map has. */
.behind { justify-self: center; -webkit-text-stroke: 0; }
.left .behind { justify-self: end; }
.right .behind { justify-self: start; }
.stop:has(.behind) .ring { border: calc(5 * var(--unit)) dashed var(--behind); box-shadow: 0 0 calc(20 * var(--unit)) #ff7ad980; }

/* Each overlaps its ring, or it would vanish as the pointer crossed from one to the other. */
.nudge {
  display: grid;
  place-content: center;
  width: calc(30 * var(--unit));
  height: calc(30 * var(--unit));
  font-size: calc(22 * var(--unit));
  font-weight: 700;
  color: var(--ink);
  background: var(--paper);
  --out: calc(48 * var(--unit));
  opacity: 0;
  pointer-events: none;
  z-index: 1;
}

.stop:is(:hover, :focus-within, :has([aria-pressed="true"])) .nudge { opacity: 1; pointer-events: auto; }
.nudge:disabled { background: var(--unavailable); cursor: default; }
:is(.above, .below) .down { left: calc(-1 * var(--out)); }
:is(.above, .below) .up { left: var(--out); }
:is(.left, .right) .down { top: var(--out); }
:is(.left, .right) .up { top: calc(-1 * var(--out)); }
.stop.dropper .nudge { --out: calc(18 * var(--unit)); top: calc(-44 * var(--unit)); }

/* A high-contrast theme would outline every button, but here only the chosen station gets a ring. */
@media (forced-colors: active) {
  .ring, .nudge { border: 0; }
  .ring[aria-pressed="true"] { box-shadow: inset 0 0 0 max(2px, 5 * var(--unit)) var(--paper); }
  .stop:has(.behind) .ring[aria-pressed="true"] { box-shadow: 0 0 0 1px var(--ink), 0 0 0 3px var(--paper); }
}
