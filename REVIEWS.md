# Reviews
The three bugs below have since been fixed, as have the paused sweep and the drag from a station.

## 2027-01-09, of 79f1060
One bug was found.

### Bug: a closure goes unblamed when the station it starves also lacks a carrier
- **Input.** Open the page, close the sugar drip at 0:00 and nothing else, click the Opener, and wait until 2:00.
- **Right answer.** The panel should name the sugar drip, as it does up to 1:40: "It waits on the sugar drip, which is closed." The Opener has no sugar, only that drip gives any, and no amount of charge would start it. README.md says that the panel traces a shortage back to whatever you closed, and that every closure that idle stations lead to is blamed.
- **What it did.** With an empty sugar platform and "Yours 0, control 18 behind", it says only "Short of charged carriers: it has 0 of 2." The Splitter, the Press and the Melter stop too. From 2:00 to 5:00, each of the four is idle and blames nothing for 96% of the time. So a student who cut off the sugar is told that the trouble is charge. This was seen in a test's tab, and in the built page in Chromium.
- **It also lets one closure hide another.** Close the sugar drip and the Furnace. From 1:00 to 5:00 the Opener has no sugar, yet it only ever says "It waits on the Furnace, which is closed. The Trimmer is open, and can also give charged carriers."

### For the owner to decide
- **A sweep while paused leaves the heap in the picture.** Close the Splitter, pause at 0:20, and sweep it. The label loses its count and the ledger has them out, but all nine open sugars are drawn on the platform until Play, with the label now on top of them. README.md says so, but it looks as if the button failed, and counting the beads disagrees with the ledger.
- **Sweep does nothing to a heap of rings.** In Lie still, at 1:00, five six-rings wait before the Trimmer. Sweep leaves them, and only its tooltip says why. This is README.md's open question.
- **Blame can contradict a lesson.** Close the Packer's lesson says that the other stations keep up, and they do. But for 4% of the first two minutes the Trimmer says "It waits on the Packer, which is closed." README.md allows it.
- **The map's − and + buttons drop the keyboard's focus** when they reach Closed or Fast. The next Tab carries on from the same place. Sweep and Dye keep theirs.

### What was tried, and held
- 120 random sessions of 150 turns, sweeps and meals, some on the same tick. The ledger balanced, the carriers and the fates made 24, and the control's platforms matched those of a separate, untouched cell. The 40 whose endings were read had a running Motor three minutes after every dial went back to Normal.
- Each of the 16 closures alone for five minutes, which showed the bug above.
- Sprint and Close the Packer for 30 minutes each: nothing was ever behind. Stop eating, with either food brought back at 48 different times: once the Motor has stopped, aminos restart it and sugar doesn't.
- 400 random steps on the page, pressing a map button six times quickly, a flooded cell, and pictures at 1280x650, 844x390 and 390x800. The GPU was a software one.

## 2027-01-09, of 6e9b854
Two more bugs were found, both in how the map is used and read, and none in the cell's rules. The bug above is still open.

### Bug: on a touch screen, tapping a station can turn its dial
- **Input.** Open the page on a touch screen at 1180x820. Tap the Opener once, just inside the left edge of its 46-pixel button, where no − button is showing. In a test's tab with `add_touch_screen()`, that's `finger_down(css("#stop-opener .ring"), 2.0, 23.0)` and then `finger_up()`.
- **Right answer.** The Opener is chosen, and Compare still says "Every dial is at Normal." Only the station could be seen under the finger. A student who has only looked at a station should still have the same cell as the control.
- **What it did.** Compare says "Changed: Opener Slow." Tap the Motor, and then the same spot again, and the Opener is Closed. Its right edge turns it up, and the top and bottom edges of the Packer and the Melter do likewise. So a look at a station can spoil an experiment. At 390x800 the button is only 21 pixels wide, and taps on 18 of its 353 pixels turned the dial. This was seen in a test's tab, and in the built page with Chromium's emulated touch.

### Bug: in a high-contrast theme, the map's labels can't be read
- **Input.** Open the built page at 1280x650 with `forced-colors: active`, which a contrast theme in Windows sets. It was emulated in Chromium, both light and dark.
- **Right answer.** The names, the counts and "short of …" can be read, as the panel's words can. The people who use such a theme are those who most need that.
- **What it did.** The letters run together into solid black or white blots, so that "aminos", "triplets", the counts and the shortages are lost, and most stations' names have to be guessed. The key's five colors and Compare's bars vanish too.

### For the owner to decide
- **A drag or a pinch does nothing if a finger starts on a station.** Zoom in, and drag from the Clipper, by mouse or by touch: the map stays still. A pinch with one finger on it doesn't zoom either, though the same pinch just beside it does.
- **Stop eating shows the earlier review's bug.** Both drips are closed, but at 2:00, 3:00, 5:00, 10:00 and 20:00 the Melter, which the experiment chooses, blames only the amino drip. That also gives away the lesson's question.

### What was tried, and held
- The four lessons that the earlier review didn't run for long, read at times up to 20:00, and each station alone at Slow and at Fast for three minutes.
- 30 random sessions of five minutes, half of them dyeing meals as fast as they're allowed. Each count matched a separate log of firings, the droppers kept their gap, nothing waited in one for over 7.5 seconds, and each sweep emptied just its own platforms.
- Two hours on the built page's clock, with 240 presses of Dye and no GPU. The ledger balanced, a frame's work stayed at about 1.3 ms, and the heap stayed under 6 MB.
- Going from each station's recipe to every other's. Tab and Shift+Tab through the map at full zoom, in three sizes of window down to 640x325. Space and Enter on a station, a click just after a drag, and a drip's buttons by touch.
- Pictures of three experiments, and of a trail as it fades. The GPU was a software one, and no real touch screen was used.
