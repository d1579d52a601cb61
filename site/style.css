@import "stet/look";

@palette { color: #4f93ad }

html, body { margin: 0; height: 100%; background: #060d18; }
main { display: grid; height: 100dvh; }

/* The map is as large as fits the stage, and the canvas lies under both. */
.stage { position: relative; container-type: size; overflow: hidden; }
.stage canvas, .stage .zoomable { position: absolute; inset: 0; width: 100%; height: 100%; }
.stage .alert { position: absolute; inset: 1rem 1rem auto; }
#map { position: relative; width: min(100cqw, 100cqh * 14 / 9); aspect-ratio: 14 / 9; }
