# Where the Carbon Goes

An invented cell, drawn as a transit map by WebGPU. Molecules are strings of beads, one for each atom, and they ride between fourteen stations, the enzymes that cut and join them. Five stations spend charged carriers from a pool of 24, and two others recharge them. So closing one step can starve stations on the far side of the cell, and still the hairs that it swims with.

    stet run     # builds it, and serves it at http://127.0.0.1:8080
    stet test    # runs the tests, some of which need Chromium; --scripts adds high contrast, in Python
    stet prove   # proves the claims

## What you can do
- **Feed it.** Turn the sugar and amino drips up or down. The cell breathes by itself.
- **Click a station** to see its recipe in beads, and to slow, speed or close it. Leftovers heap up before it, and spill out of the cell once their platform is full. On the map, an idle station names one thing that it's short of. The panel begins with that, gives each other lack in the recipe's order, traces them all back to whatever you closed, and says who else could help.
- **Sweep a station's leftovers** out of the cell, to skip its backlog or to see how the cell does without its fat.
- **Dye a meal,** and watch its 24 atoms scatter into fuel, stores, exhaust and waste, or spill. Only the latest meal's dye shows. A meal gets past a closed drip, so you can follow it through an empty cell.
- **Try an experiment,** such as starving the cell and finding which food restarts it.
- **Compare your cell with a control,** station by station, and see on the map which have fallen behind.
- **Check the ledger,** pause, hurry, or zoom in to count the beads. A platform's label has its count unless it's empty. The map follows the keyboard to any station or drip that's out of view.

## Pressing the map
- **A press turns a dial only by a button that could be seen there before it began.** So a tap on a station whose − and + aren't showing only chooses it, and one on a drip only shows them.
- **A drag or a pinch moves the map wherever it starts,** even on a station, a drip or one of their buttons, and chooses nothing and turns nothing. A press that slips by a pixel or two is still a click. Two quick presses zoom only if both are on the bare map.

## High contrast
With forced colors, light or dark, the map stays dark and its labels keep their colors, and the chosen station gets a thick, solid ring. The panel takes the theme's colors, but beads, diamonds, the chart and the tag for "behind" keep their own. In Compare, your bars are solid and the control's are hollow.

## Sweeping
- **Sweep,** in the Station tab, empties the platforms that the station draws from, whatever its dial says and even while paused. It takes the Furnace's oxygen too, but never a carrier or one of the wheel's rings, since nothing makes more. So the Trimmer, the Shaver and the Motor never have anything to sweep. A heap that two stations share is gone for both. Anything on its way, or in a reaction, carries on.
- **Swept molecules are spilled ones.** The ledger counts them as out at once, and their dyed atoms are Spilled. In a running cell they drift out. In a paused one they leave the picture at once and for good, with the dye's glow round them, and nothing else moves. That goes for any that are still drifting when you pause.
- **With nothing to sweep,** a press changes nothing, and doesn't count as a sweep. The button always looks available, since a busy platform is often empty for a moment, and it keeps the keyboard's focus.

## The control
- **The control** is a second cell, which isn't drawn. Opening the page, Start over and each experiment begin it as the same cell as yours, before any dial is turned. It runs tick for tick with yours, its dials stay at Normal, and it's never swept.
- **Both cells get each dyed meal** on the same tick, and each queues it in its own dropper. A Dye button is unavailable until its meal has left the dropper in both. The meal's heading names the food, and each fate has both cells' numbers.
- **A station's count** is how many reactions it began in the last 60 seconds, or since 0:00 if that's shorter. It's never scaled up. Counts are taken as the clock reaches each whole second, with that tick included, and stand until the next. The chart of charged carriers takes its readings then too, and has a line for each cell.
- **A station is behind** if it isn't closed, and its count is at most half the control's and at least 4 less. The map, the Station tab and Compare all say so.
- **Compare** lists the dials that aren't at Normal, drips first. Once there has been a sweep, it names the latest, with the clock's time, until Start over or an experiment. Then come the stations' counts, whose bars are all on one scale, and then the fat and protein on their platforms and the charged carriers. Those three are as they stand now, so they agree with the map and the ledger.
- **A lesson agrees with Compare.** In a 1280x650 window, it and a station's state can each be read without scrolling. The meal comes after the tabs, so its fates may need a scroll.

## The rules
These are proved of both cells, however the dials are turned and whatever is swept, and for any order in which food comes and stations fire:
- **Atoms are conserved.** Every reaction gives back as many beads of each kind as it took. For each element, with each meal's dye or none, what has come in equals what's inside plus what has left. A molecule always has just the beads that its name says.
- **The ledger's sums are right.** For each element, its figures count the beads that are inside, that have left and that came in, and the first two add up to the third.
- **Charged and spent carriers always add up to 24,** counting those on their way to or from a station.
- **Only other stations can recharge what a station spends.** The Furnace and the Trimmer recharge carriers and spend none, and no other station recharges any. While both are closed, no carrier is recharged, except by a reaction that they'd already begun.
- **A station fires only with all its ingredients waiting on their platforms,** and then takes just those. If one is missing it takes nothing.
- **A closed station takes nothing,** however long the cell runs, and a closed drip starts no new drop, though a dyed meal still comes through it. No open station is passed over: in each tick, it fires, recovers further from its last firing, or is left short of something. Nothing but a firing sets it back.
- **Apart from a sweep, only a full platform spills,** and none is overflowing after a tick. The wheel always has its eight rings, and only exhaust counts as exhaled.
- **A sweep takes all of the station's ingredients that are waiting, but for carriers and rings,** and all their atoms are spilled at once. It takes no time, turns no dial, begins no reaction, and leaves every other platform, journey and reaction as it was. With nothing to take, it changes nothing.
- **The sweep that's noted for Compare is the latest that took something,** with what the clock read then. None is noted until there has been one.
- **An idle station names an ingredient that it really lacks,** meaning that fewer are waiting than its recipe needs. Molecules that are still on their way don't count. Its list of lacks begins with that one, and has everything else that it lacks, once each, and nothing more. Every open station that lacks something, and has no reaction under way, is idle, and one says that it's closed only if it is.
- **Whatever is blamed for a shortage is closed,** and each station named on the way to it is idle for lack of something that the next one gives. The nearest closure, with the fewest stations on the way, comes first. It's blamed even if an open station gives that ingredient too, so it may be only part of the cause.
- **Every closure that idle stations lead to is blamed,** by anything that they lack, and however far upstream it is.
- **Whatever is offered as another source is open, and gives the ingredient,** and it's never the station that's being asked about. No other such station or drip is left out, even if it's slow or idle. The ingredient is the one that the closure would give to the idle station that waits directly on it.
- **A dial sets its own station or drip,** and no other. No dial moves as the cell runs, or when a meal is dyed.
- **Drops and meals queue in their dropper.** No two molecules ever leave one dropper less than 32 ticks apart. They leave in the order that they fell due, each as soon as that gap allows, and they count as inside the cell while they wait.
- **A meal is served whole, from the press,** even if its drip is closed. The other food's dropper isn't affected. A meal goes to both cells or to neither, and a press that's refused changes nothing. It's refused while that food's last meal is still in either cell's dropper, but the check for that is only tested.
- **A dyed meal's six fates add up to 24,** since its dye is on no other atom. Each atom is under the fate of the molecule that it's in: Food is sugar, open or not, and aminos. Stores are what the Press and the Weaver make, and Exhaust is what the Furnace makes. Waste is what has no carbon, and the rest is Fuel. Exhaust and the Packer's waste keep their fates when they leave. Anything else that has left fell off a full platform or was swept, and is Spilled, even ammonia.
- **The control is exactly what your cell would have been,** with the same meals on the same ticks, no dial turned and nothing swept. Until a dial is turned or something is swept, the two are the same in every way, and nothing is behind.
- **Comparing changes nothing in your cell.** Your cell is just what it would be by itself, given the same turns, sweeps and meals.
- **Each count is the true number of reactions begun** in the 60 seconds up to the last whole one, or since 0:00, however many ticks are run at a time. A station is behind just when the rule above says so.

The proofs stop at the calls that the page makes: `Trial`'s and `Metabolism`'s methods, `Cell.carriers`, `accounts.of`, `fates.of_meal` and `causes.find`. They cover every call that returns, and running the cell, sweeping it and tracing a shortage always end. They don't show that a call can't panic, and they assume that replaying a cell's history doesn't. Indexes and sums that aren't proved safe are checked at run time. They also take the platforms' sizes and the recipes as given, beyond what the rules above say of them.

These are only tested:
- Dials and drips set the rates, a station recovers from each firing, and journeys end. A station that's closed in mid-reaction finishes that one, and a drop that's waiting or leaving when its drip is closed still comes. A drip gives as much however many meals are dyed, and its queue stays short.
- A Dye button looks unavailable and does nothing until its meal's last molecule has left the dropper in both cells, so the dye and its trails stay as they are. The other food's button isn't affected.
- A cell that's left alone keeps running, and one that was flooded and blocked recovers, as does one that has had every station swept. Each experiment does what its lesson says, by Compare's figures too.
- Sweep sweeps the chosen station, even while paused, and keeps the keyboard's focus. Swept molecules drift out of a running cell, and aren't drawn in a paused one or after it. Compare words the latest sweep, and Start over and each experiment forget it.
- The page begins both cells before an experiment turns its dials. The meal's heading names its food, Compare lists the changed dials in order, its bars are to scale, and each line of the chart has its own cell's charge at each second.
- The map, the Station tab and Compare call the same stations behind. That this catches the eye has only been looked at.
- In a 1280x650 window, every lesson fits without scrolling, and so do ten lines of a station's state. The longest that's known, with three lacks and nine closures, has nine.
- Of closures that are equally near, the first is the one whose way keeps longest to the ingredients that the map names. The panel words each lack, with the others in the recipe's order. It names the stations on the way to the first closure in order, and then each other closure once. It ends with the nearest one's other sources, if it has any: a drip first, and then stations in the order of the recipes.
- The rules of pressing the map hold, by mouse and with Chromium's emulated touch. No real touch screen has been tried.
- With Chromium's emulated forced colors, light and dark, the map's labels can be read, every mark that's clear in the ordinary look is still clear, and so is whatever is chosen. test/forced_colors.py checks that over a plain dark map, and the drawn one has only been looked at.
- Each button turns the dial that it's labeled with, and each figure is printed in its place.
- A station or drip that the keyboard has just reached can be seen, with its ring and both buttons, even while paused. If any of those was off the stage or under the zoom buttons, the map brings it as near the middle as its edges allow, at the same zoom. If they were in view, or the focus came by a pointer, the map stays still.
- Heaps lie still at any speed, and a meal's trail is wiped when another is dyed or the cell starts over.
- The page shows what the cell holds. Tests read its words, and look in the picture for beads, carriers, stations, tracks, the gauge, the hairs and the dye's trails. For the rotors, the flash of a reaction and the streaming water, they check the numbers that are drawn from, and the picture has only been looked at.

The tests draw on a software GPU, so the frame rate on a real one hasn't been measured.

## The code
It's all in site/src. Each claim is on the type or function that it's about, and the lemmas about the ledger, blame and sweeping are in site/src/proofs.

| Part | Files |
|-|-|
| Matter | molecules, stations, batches, tally, cell |
| Time | enzymes, timetable, metabolism |
| The cell beside its control | trial |
| Questions about the cell | fates, accounts, causes, experiments |
| The map, and where each bead is on it | paths, transit, shapes, crowd, heaps |
| Drawing | scene, and then membrane, cilia, tracks, trails, pool, stops, beads, strokes and colors |
| The page | app, session, stage, viewport, labels, presses, panel, dials, inspector, compare, pairs, lab, ledger |

The page uses Stet's look, zoomable, gestures, tabs, tooltips and icons, and extra/data_table for Compare and the meal's fates. The ledger does without that, since it's four sums that read as sentences. It leaves out widgets/shortcuts, since every control is a button that the keyboard already reaches.
