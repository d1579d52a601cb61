# Where the Carbon Goes

This page lets a biology student experiment on an invented cell, which is drawn as a transit map. Molecules are strings of beads, one for each atom, and they ride between fourteen stations, the enzymes that cut and join them. Five stations spend charged carriers from a pool of 24, and two others recharge them. So closing one step can starve stations on the far side of the cell, and still the hairs that it swims with.

To start it, run this in the project's folder, and open http://127.0.0.1:8080 in a browser that has WebGPU.

    stet run

## A first experiment
1. Open the **Experiments** tab, and press **Close the Furnace**. You get a fresh cell whose Furnace is closed. A second cell, the control, runs unseen beside it with nothing changed.
2. Watch the carrier pool go dark, and press **Pause** while the clock reads 1:00. The heap before the Furnace is labeled "loose carbon 48". The Opener, the Splitter, the Press and the Motor are marked "behind", though you touched none of them.
3. Click the **Opener** on the map to ask why. The panel gives its reactions as "Yours 7, control 22", and says "Short of charged carriers: it has 1 of 2. It waits on the Furnace, which is closed. The Trimmer is open, and can also give charged carriers."
4. Look under **Follow one meal**, which tracks 24 atoms of sugar that were dyed green. The Exhaust row has 0 for your cell and 14 for the control, since only the Furnace makes exhaust.
5. Open the **Ledger**. No atom is lost, so in each element's line, "inside" and "out" add up to "in". The carriers still add up to 24.
6. Click the **Furnace**, press **Normal** under its name in the panel, and press **Play**. By 2:30 the cell has recovered, and nothing is behind.

You can also turn any drip or station up or down, dye a meal of your own, hurry the clock, or zoom in to count the beads.

## The rules
Each rule is either proved or only tested. A proved rule holds in both cells, however the dials are turned and whatever is swept, and for any order in which food comes and stations fire.

The proofs stop at the calls that the page makes: `Trial`'s and `Metabolism`'s methods, `Cell.carriers`, `accounts.of`, `fates.of_meal` and `causes.find`. That the page shows what the cell holds, with each figure in its place, is only tested. The proofs cover every call that returns, and running the cell, sweeping it and tracing a shortage always end. They don't show that a call can't panic, and they assume that replaying a cell's history doesn't. Indexes and sums that aren't proved safe are checked at run time. The platforms' sizes and the recipes are taken as given, beyond what these rules say of them.

### Atoms and carriers
These are proved:
- **Atoms are conserved.** A molecule has just the beads that its name says, and every reaction gives back as many of each kind as it took. For each element, with each meal's dye or none, what has come in equals what's inside plus what has left. The ledger's figures count those three for each element.
- **Charged and spent carriers always add up to 24,** counting those on their way. The wheel always has its eight rings.
- **Only the Furnace and the Trimmer recharge carriers,** and they spend none. While both are closed, none is recharged, except by a reaction that they'd already begun.
- **Apart from a sweep, only a full platform spills,** and none is overflowing after a tick. Only exhaust counts as exhaled.

### Stations and dials
These are proved:
- **A station fires only with all its ingredients waiting on their platforms,** and then takes just those. If one is missing, or the station is closed, it takes nothing.
- **No open station is passed over.** In each tick it fires, recovers further from its last firing, or is left short of something. Nothing but a firing sets it back.
- **A dial sets its own station or drip,** and no other. No dial moves as the cell runs, or when a meal is dyed.

These are only tested:
- Each button turns the dial that it's labeled with. Stations' and drips' dials set their rates, a station recovers from each firing, and journeys end. A station that's closed in mid-reaction finishes that one.
- A cell that's left alone breathes by itself and keeps running, and one that was flooded and blocked recovers. Each experiment does what its lesson says, by Compare's figures too.

### Food and dyed meals
These are proved:
- **Drops and meals queue in their dropper,** and count as inside the cell while they wait. No two molecules leave one dropper less than 32 ticks apart. They leave in the order that they fell due, each as soon as that gap allows. A closed drip starts no new drop.
- **A meal is served whole, from the press,** even if its drip is closed, and the other food's dropper isn't affected. It goes to both cells on the same tick, and each queues it in its own dropper. A press that's refused changes neither.
- **A dyed meal's six fates add up to 24,** since its dye is on no other atom. Each atom is under the fate of the molecule that it's in. Food is sugar, open or not, and aminos. Stores are what the Press and the Weaver make, and Exhaust is what the Furnace makes. Waste is what has no carbon, and the rest is Fuel. Exhaust and the Packer's waste keep their fates when they leave, and anything else that has left is Spilled, even ammonia.

These are only tested:
- A Dye button looks unavailable and does nothing until its last meal has left the dropper in both cells. The other food's button isn't affected.
- Only the latest meal's dye shows, and its trail is wiped when another is dyed or the cell starts over. The meal's heading names its food, and each fate has both cells' numbers.
- A drop that's waiting or leaving when its drip is closed still comes. A drip gives as much however many meals are dyed, and its queue stays short.

### Shortages and blame
These are proved:
- **An idle station names an ingredient that it really lacks,** meaning that fewer are waiting than its recipe needs. Molecules on their way don't count. It lists everything else that it lacks, once each, and nothing more. Every open station that lacks something, and has no reaction under way, is idle, and one says that it's closed only if it is.
- **Just the closures that idle stations lead to are blamed,** by anything that they lack and however far upstream. Each station named on the way is idle for lack of something that the next one gives. The nearest closure, with the fewest stations on the way, comes first. It's blamed even if an open station gives that ingredient too, so it may be only part of the cause.
- **The other sources that are offered are just the open stations and drips that give the ingredient,** even slow or idle ones, but never the station that's asked about. The ingredient is the one that the closure would give to the idle station that waits directly on it.

These are only tested:
- The map names one lack. The Station tab, which also shows the recipe in beads, begins with that one and gives the others in the recipe's order.
- It then names the stations on the way to the first closure in order, and each other closure once. Of closures that are equally near, the first is the one whose way keeps longest to the ingredients that the map names. It ends with that one's other sources, if it has any: a drip first, and then stations in the order of the recipes.

### Sweeping
Sweep, in the Station tab, clears a station's leftovers out of the cell, to skip a backlog or to see how the cell does without its fat. These are proved:
- **A sweep takes all of the station's ingredients that are waiting,** whatever its dial says. That includes the Furnace's oxygen, and a heap that another station shares. It never takes a carrier or a ring, since nothing makes more, so the Trimmer, the Shaver and the Motor never have anything to sweep.
- **What's swept is spilled at once,** so the ledger counts it as out and its dyed atoms are Spilled. A sweep takes no time, turns no dial, begins no reaction, and leaves every other platform, journey and reaction as it was.
- **With nothing to take, a sweep changes nothing.** The one that's noted is the latest that took something, with what the clock read then, and none is noted until there has been one.

These are only tested:
- The button sweeps the chosen station, even while paused, and keeps the keyboard's focus. It always looks available, since a busy platform is often empty for a moment.
- Swept molecules drift out of a running cell. In a paused one they leave the picture at once and for good, with the dye's glow round them, and nothing else moves. That goes for any that are still drifting when you pause.
- Compare names the noted sweep and its time, until Start over or an experiment. A cell that has had every station swept recovers.

### The control
These are proved:
- **The control is exactly what your cell would have been,** tick for tick and with the same meals, had no dial been turned and nothing swept. Until then the two are the same in every way, and nothing is behind. Your cell is just what it would be with no control beside it.
- **A station's count is how many reactions it began in the last 60 seconds,** or since 0:00 if that's shorter, and is never scaled up. It's taken as the clock reaches each whole second, with that tick included, and stands until the next, however many ticks are run at a time.
- **A station is behind** just when it isn't closed, and its count is at most half the control's and at least 4 less.

These are only tested:
- Opening the page, Start over and each experiment begin both cells alike, before any dial is turned.
- The map, the Station tab and Compare call the same stations behind.
- Compare lists the dials that aren't at Normal, drips first. Then come the stations' counts, whose bars are all on one scale, and then the fat and protein on their platforms and the charged carriers. Those three are as they stand now, so they agree with the map and the ledger.
- The chart of charged carriers has a line for each cell, with its charge at each whole second.

### Pressing and reading the page
These are only tested:
- **A press turns a dial only by a button that could be seen there before it began.** So a tap on a station whose − and + aren't showing only chooses it, and one on a drip only shows them.
- **A drag or a pinch moves the map wherever it starts,** even on a station, a drip or one of their buttons, and chooses nothing and turns nothing. A press that slips by a pixel or two is still a click. Two quick presses zoom only if both are on the bare map.
- **A station or drip that the keyboard has just reached can be seen,** with its ring and both buttons, even while paused. If any of those was off the stage or under the zoom buttons, the map brings it as near the middle as its edges allow, at the same zoom. If they were in view, or the focus came by a pointer, the map stays still.
- **A platform's label has its count** unless it's empty. Heaps lie still at any speed.
- **In a 1280x650 window,** every lesson can be read without scrolling, and so can ten lines of a station's state. The longest that's known, with three lacks and nine closures, has nine. The meal comes after the tabs, so its fates may need a scroll.
- **With forced colors, light or dark,** the map stays dark, its labels keep their colors and can be read, and the chosen station gets a thick, solid ring. The panel takes the theme's colors, but beads, diamonds, the chart and the tag for "behind" keep their own. In Compare, your bars are solid and the control's are hollow. Every mark that's clear in the ordinary look is still clear, and so is whatever is chosen.

### Where the tests stop
Tests read the page's words, and look in the picture for beads, carriers, stations, tracks, the gauge, the hairs and the dye's trails. For the rotors, the flash of a reaction and the streaming water, they check only the numbers that are drawn from. Those have only been looked at in the picture, as has whether "behind" catches the eye.

Touch and forced colors are emulated in Chromium, and no real touch screen has been tried. Forced colors are checked over a plain dark map, and the drawn one has only been looked at. The tests draw on a software GPU, so the frame rate on a real one hasn't been measured.

## The code
    stet test              # runs the tests, some of which need Chromium
    stet test --scripts    # also runs test/forced_colors.py, which needs Python
    stet prove             # proves the claims

The code is all in site/src. Each claim is on the type or function that it's about, and the lemmas about the ledger, blame and sweeping are in site/src/proofs. The styles' shared colors and buttons are in site/style.css.

| Part | Files |
|-|-|
| Matter | molecules, stations, batches, tally, cell |
| Time | enzymes, timetable, and metabolism with its parts: drips, meals, states, sweeping and ticks |
| The cell beside its control | trial |
| Questions about the cell | fates, accounts, suppliers, causes, blame, experiments |
| The map, and where each bead is on it | paths, transit, shapes, crowd, heaps |
| Drawing | scene, and then membrane, cilia, tracks, trails, pool, stops, beads, strokes and colors |
| The page's state and its clock | session |
| The map on the page | stage, viewport, labels, presses |
| The rest of the page | app, panel, dials, inspector, compare, pairs, lab, ledger |

A file's tests are beside it, and walkthrough.tests runs the experiment above. Tests share the helpers in helpers.tests for the cell, and those in browsing.tests, tables.tests and pictures.tests for the page. Some things that look like copies, such as `is_leftover`, `replay`, `routes_from`, `Line` and `leftovers_of`, are there to check the code, so keep them apart from it.

The page uses Stet's look, zoomable, gestures, tabs, tooltips and icons, and extra/data_table for Compare and the meal's fates. The ledger does without that, since it's four sums that read as sentences. It leaves out widgets/shortcuts, since every control is a button that the keyboard already reaches.
