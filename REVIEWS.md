# Reviews

## 2027-01-09, of 79f1060
One bug was found.

### Bug: a closure goes unblamed when the station it starves also lacks a carrier
- **Input.** Open the page, close the sugar drip at 0:00 and nothing else, click the Opener, and wait until 2:00.
- **Right answer.** The panel should name the sugar drip, as it does up to 1:40: "It waits on the sugar drip, which is closed." The Opener has no sugar, only that drip gives any, and no amount of charge would start it. README.md says that the panel traces a shortage back to whatever you closed, and that every closure that idle stations lead to is blamed.
- **What it did.** With an empty sugar platform and "Yours 0, control 18 behind", it says only "Short of charged carriers: it has 0 of 2." The Splitter, the Press and the Melter stop too. From 2:00 to 5:00, each of the four is idle and blames nothing for 96% of the time. So a student who cut off the sugar is told that the trouble is charge. This was seen in a test's tab, and in the built page in Chromium.
- **It also lets one closure hide another.** Close the sugar drip and the Furnace. From 1:00 to 5:00 the Opener has no sugar, yet it only ever says "It waits on the Furnace, which is closed. The Trimmer is open, and can also give charged carriers."

### For the owner to decide
- **A sweep while paused leaves the heap in the picture.** Close the Splitter, pause at 0:20, and sweep it. The label loses its count and the ledger has them out, but all nine open sugars are drawn on the platform until Play, with the label now on top of them. README.md says so, but it looks as if the button failed, and counting the beads disagrees with the ledger.
- **Sweep does nothing to a heap of rings.** In Lie still, at 1:00, five six-rings wait before the Trimmer. Sweep leaves them, and only its tooltip says why. This is README.md's open question.
- **Blame can contradict a lesson.** Close the Packer's lesson says that the other stations keep up, and they do. But for 4% of the first two minutes the Trimmer says "It waits on the Packer, which is closed." README.md allows it.
- **The map's − and + buttons drop the keyboard's focus** when they reach Closed or Fast. The next Tab carries on from the same place. Sweep and Dye keep theirs.

### What was tried, and held
- 120 random sessions of 150 turns, sweeps and meals, some on the same tick. The ledger balanced, the carriers and the fates made 24, and the control's platforms matched those of a separate, untouched cell. The 40 whose endings were read had a running Motor three minutes after every dial went back to Normal.
- Each of the 16 closures alone for five minutes, which showed the bug above.
- Sprint and Close the Packer for 30 minutes each: nothing was ever behind. Stop eating, with either food brought back at 48 different times: once the Motor has stopped, aminos restart it and sugar doesn't.
- 400 random steps on the page, pressing a map button six times quickly, a flooded cell, and pictures at 1280x650, 844x390 and 390x800. The GPU was a software one.
