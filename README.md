# End of Track

End of Track is a game for anyone who likes watching things get built. A port holds 300 rails beside a wide prairie, and no more are coming. You sketch a railway, and a machine creeps along each line, fed by six trains that bring every rail out over the track already laid. Ten towns send grain and grow once a line reaches them. When the heap runs low, you lift an old line and use its rails again.

## Build your first line

You need Stet, and a browser that has WebGPU. Run this at the top of the project, and open http://127.0.0.1:8080.

    stet run

The first railway is already under way, with "234 to spare once the plan is built" at the top left. The chief engineer runs it until you give an order, so you can simply watch. To build a line of your own:

1. Press **Railways**, and then **New on empty prairie**. The counts show 300 rails in the heap, 0 on wagons and 0 in the ground.
2. Find Larkspur, the town in the dashed ring to the right of the port, and click in the middle of its four buildings. A dashed line appears from the port to the town, and the counts say "267 to spare once the plan is built". A click that's a little off may take a rail more or less.
3. Watch the trains load and set out. After 20 seconds there are 267 rails in the heap, 22 on wagons and 11 in the ground.
4. At about 45 seconds, the page says "The railway has reached Larkspur." Within a minute, all 33 rails are in the ground.
5. Within a minute and a half, the first train is home from the town, and the counts say "1 of 10 towns reached · 3 loads of grain".

Now zoom out, and click another town. Long lines keep trains waiting, so use **Siding** to give them a place to pass. **8×** hurries things along, and your railway is saved as you play.

## What is proved, and what is only tested

Stet's prover shows that these hold in every game:

- The rails in the heap, on wagons and in the ground always add up to 300, and they only get from the heap to a line by train.
- A train only moves on track that's reserved for it, as far as a place where it can stand, and no two trains hold the same track.
- A train that's called home does no more work.
- A sketched line keeps to open land, and past its first four lengths it keeps away from other lines. That's proved of the points where its rails meet.
- A tab checks that nothing else has changed a save before it writes over it. A railway is only deleted, or left from the list with play that couldn't be saved, after you've said yes.

The rest is only tested. That includes that the work gets done and trains don't get stuck, that trains keep apart on the map as well as in the dispatcher's reckoning, that a saved railway goes on as it would have, and all that the page draws and says. The rules below mark exactly what's proved.

    stet prove   # proves the claims
    stet test    # runs the tests, which take 15 to 20 minutes since they draw in software

## The rules

A rule is proved if it's in a list headed **Proved**, which names its files in site/src. Every other rule is only tested, mostly by watching random games and four hours of the engineer's, or on randomly tangled plans.

A *rail* is one length of track with its ties, and *lengths* meet at *joints*. The game moves on in *ticks*, sixty to a second. An *order* is a sketch, a siding, a lift, or taking a lift back. A train *holds* the track that's reserved for it, and the far end of that is its *place*.

### Giving orders

- **Sketch.** Drag out from the track, or click where a line should go. A sketch is built as it's shown. It stops short of buttes, lakes, other lines and itself, and bridges the river. No line crosses itself or another, with turnouts and sidings included. A way is found to every town, however short the main line is.
- **Forks.** A line that ends at a fork, or up to three lengths past it, carries on from its own end, and bends as it must to get clear of the branch without crossing anything. If the sketch goes across that branch, or there's no room, it starts from plain track nearby.
- **Siding.** Click a line to spend nine rails on a place where trains can pass. Sidings get a long line built sooner.
- **Lift.** Click a line to take it up from there outward. Its rails ride back to the heap, and each leaves a pale scar. A click on a siding, or on a line's first six lengths, gives up all of it, with its branches.
- **Taking a lift back.** Click the line again, before the next order, to bring back all that was given up, with its branches and what was only sketched. After that, a click keeps what's left of that one line.
- **Planning ahead.** You may plan more than the heap can build, and that work then waits until you lift something.
- **The chief engineer** plays until you give an order, and a switch hands the railway back.
- **By keyboard.** Tab to the map, and move it with the arrow keys, + and −. Enter does what a click would in the ring at its middle.
- **Double clicks.** No double click or tap on a button gives an order. A click or tap doesn't count if it's within half a second and 30 pixels of one that closed a dialog, with no other control pressed between them. Nor does one on the map that's as close to one that dismissed a toast. A click that's later or farther off counts, and drags and keys work at once.

**Proved** (rules/survey/)

- Each new joint of a sketch is on open land. From the fifth on, each is at least two lengths from every joint that was already planned, and from the sketch's own, apart from the three just behind it.
- No joint of a siding is on the river. Those of its loop are on open land, and at least 1.2 lengths from all other joints but those of the stretch that it lies beside.

### Rails and track

- A machine's deck counts as a wagon. The yard belongs to the port, and isn't among the 300.
- A train at its buffers is under the crane, and one that serves a machine is near it.
- No machine, raft, stack, worker or buffer stop stands where a train could run, and no boom or rail in hand is over another line. Only a rail on the hoist, between a train and the stack, may pass over one. Where other track leaves no room for a machine, its gang works by hand, and takes just as long.

**Proved** (rules/stock.stet, haulage.stet, network.stet and railway.stet)

- The rails in the heap, on wagons and in the ground always add up to 300, and none of those counts is negative.
- Rails move one at a time: between the heap and a train, a train and a machine's deck, or a deck and the ground. A move changes no other count, and is refused just when there's no rail to take, or no room for it.
- The heap only trades rails with trains that stand at their buffers in the yard. A line only trades them with trains that were sent to it, and are within four lengths of its end of track (for a siding, of the stop beside it). No other train gains or loses a rail.
- A line only has rails, laid or on its deck, while it's in the plan and the track is laid all the way to it from the port.
- All that a train holds is one unbroken run of laid track, in the direction that it faces. It stays so whatever is lifted or ordered.
- Once the machines have had their turn, which starts each tick, no length that a train holds is partly lifted.

### Trains and towns

- Lengths that are said to meet do touch, and the right lengths are marked as too close. So trains keep apart on the map too, and none jumps.
- Trains don't get stuck. The dispatcher accepts the routes that they ask for, one train at a time is at each work site, all the work that the heap can pay for gets done, and every train gets home.
- A town's stop is in the town. Grain is only loaded there, and only unloaded in the yard.
- A town that's cut off is marked so within a sixth of a second. Its grain train loads nothing more, and stands for two seconds at most before it turns for home.

**Proved** (rules/dispatcher.stet, driving.stet and errands.stet)

- A train is always wholly on track that's reserved for it, and that track ends in a place that's long enough for the whole train.
- That place is its own road in the yard, a finished siding, or its work. A siding isn't closed while it's a train's place. When a train is sent to its work, that's at the end of track (for a siding, beside its loop), up to a trainload short of it for lifting, or at its town's stop.
- The dispatcher reserves a way and the place at its far end together, or not at all. It agrees just when the way is free, and leads from the train over laid track to that place. A place that's said to be a siding or the yard has to be one.
- No two trains ever hold the same length of track, or lengths that are marked as too close to pass.
- Reserving track for a train or moving it doesn't change which way it faces, and turning it does. It faces the port just while it's going home.
- A grain train that's about to load a wagon gives up instead, if its town is marked as cut off.

### Calling a train home

- Each train on the board has a **Call home** switch, which starts off and calls just that train. You may call any number, and while paused. The switches are saved with the railway, and are off in a save from before there were any.
- A called train gives up its errand at once, and hands nothing more to a machine, which goes on with what's on its deck. The train brings what it carries to the yard, unloads, and stays. Other trains pick up its work, and one is enough for all that the heap can pay for.
- A train only turns in its place. So one that has begun to move outward, even inside the yard, first runs on to the next siding or to its work, and does nothing there but turn. One that's standing at its buffers doesn't set out.
- The board says "Called home" or "Waiting 7 s", then "Unloading" if there's a load, and then "Kept in the yard".
- A train that's let go takes errands again, once it's home and unloaded. Until then it's shown and counted like any other that's on its way home.

**Proved** (rules/homecoming.stet and railway.stet, and game.stet)

- A train that's called home takes no errand, and takes on no rails or grain. It only unloads at its own buffers, and once it's unloading or kept there, it doesn't move.
- It's only kept in the yard once it's empty. That's proved of a train that has to come home, and only tested of one that's called while it stands loaded at its buffers.
- One that's let go on its way home keeps to all of that until it's home and unloaded.
- Calling a train or letting it go isn't an order. It moves no train, rail or grain, and changes no other train. It leaves the plan, the engineer's switch and the lift that can be taken back as they were.
- No tick or order changes a train's switch, and the engineer never throws one.

### Watching

- **Moving about.** Drag open ground to move the map, and scroll or pinch to zoom. You can zoom out until the part of the window that the panels leave clear has the whole map. The country beyond the map can be seen but not built on.
- **The whole view** fits the port and all of the plan into that clear part, or into the whole window if the panels leave no gap of 80 pixels. In a window of any shape, it has land or sea to its corners. While a lift can be taken back, it goes on fitting the plan from before that lift. So a view that's at rest holds still, and a second click on the same pixel takes the lift back.
- **Riding along.** Click a train's name, and the view glides to it without a jump, from any view. From two seconds on it has all of that train at any speed, unless you're holding the map still. A second click goes back to the whole view.
- **Names** stand beside their towns, off laid and planned track, the port, the panels, other towns and each other. One that has no such place shrinks, or is left out until you zoom in. They only move when the view or the plan does.
- **The picture** shows the land, track, trains, loads, heap, machines, scars, towns, signals, smoke, bison and lamps in their places, and the panels give the right numbers. The track that a train holds shows in its color.
- **At night** the rails gleam on a dark bed, and scars fade into the grass. So in the whole view, laid track stands out more than a scar does, and in another color, by night, at dawn and by day.
- **On a phone,** the board and the list of railways work by touch, as they do by keyboard, and the board covers no other panel. In a sideways window down to 640 × 280, each control is in the window, and no panel, hint or notice covers another. On a sideways phone the controls take one row, and notices and news go between the rail counts and the board. In a window up to 500 pixels high, even three toasts of news cover none of those.

### Keeping railways

- **Saving.** The railway in play is saved in the browser after each order, when the speed, the engineer's switch or a train's changes, when the page is hidden or left, and every four seconds of watching. The page opens with the readable railway that was last played, and no time passes while one is put away. It then goes on exactly as it would have. The view, the tool, the smoke and the bison start afresh, and a railway's news goes when you leave it.
- **Railways** lists up to eight with their figures, last played first, and play stands still while it's open. There you can open, copy, rename, download or delete one, start a new one from the opening or from empty prairie, or open a file. With eight kept, adding another is refused. A new railway or a copy is "Railway N", with the lowest free number. A name has 1 to 30 characters, not all blank, and two railways may share one.
- **Damage.** A file that's cut short, isn't a railway, or breaks a rule of rails, track or trains is refused. A kept railway like that is marked as damaged, counts among the eight, and can only be downloaded or deleted. If that happens to the save of the railway in play, play stops. No real game is refused, and what gets past the checks can be played and drawn.
- **If the browser won't store a save,** the earlier one stays, play goes on, and a notice shows until a save works. It's the same if the page opens with eight damaged railways, until you delete one.
- **Unsaved play** is play that a save has failed to keep, or whose save has since been damaged, which leaves the tab with the only good copy. A tab that stops with unsaved play says so. You're asked before you leave it for another railway or take its own back, and the browser asks before a reload or closing. A last save is tried first, and nothing asks if that works, if there's no unsaved play, or if the railway has been deleted.
- **Two tabs.** A railway belongs to the tab that opened it last. The other stops, and offers to take it back from its latest save. It stops too if the railway is deleted. If its last save worked, it asks nothing about the few seconds of watching since. A tab that has stopped can still download the railway as it had it.
- **Whatever several tabs do,** even on storage that fills up and is damaged, no kept railway is lost, set back or brought back, and each tab knows of its unsaved play. That's tested with three acting at random.

**Proved** (rules/saving.stet, and saves.stet, session.stet and app.stet)

- Whatever a file or the browser holds, a railway that's read from it has 300 rails, all on lines that are joined to the port, and each train holds its own unbroken run of laid track. That's checked on every reading, and it's the check that's proved. No railway that play can reach breaks those rules.
- A tab only writes the save of the railway that it has in play, and first checks that nothing else has changed that save. It doesn't write if it has stopped, or finds that another tab has opened the railway. It only adds a railway if it has just found room.
- A save counts as made just if the browser stored it. That it holds the railway as it is now is only tested.
- If a save fails to keep new play, for any reason but that the railway has been deleted, that play is marked as unsaved. The mark stays until a save works, or the railway is deleted or left.
- A save is tried before you leave a railway for another from the list. If its play is then marked as unsaved, it's only left once you've said yes to a question, and the same goes for taking it back. What the question says, that nothing else asks, and that the browser asks before a reload or closing, are only tested.
- A railway is only deleted after you confirm, and never by a tab that has it in play. That it's the one you chose is only tested.
- Only shelf.stet writes to Stet's storage.

### What a file edited by hand can get past

A save is JSON, with no signature. It's checked for the proved rules of rails and track, that each train has its own reserved track and faces the right way for its stage, that none is both called home and at work, that each line runs on from its fork in whole lengths and gentle curves, and that counts are in range and the grain adds up. So an edit can still:

- change the name, the clock, the scars, the towns reached and the grain, or move rails between the heap, wagons, decks and the ground, so long as they add up
- lay track over lakes, buttes, the port or other lines, where trains will then seem to collide, since their lengths have different names
- put a train anywhere on free, laid track, with any load or errand, which may leave trains stuck for good
- choose what taking back a lift restores, so long as that has all of the present track

Play from such a file may later reach a state that these checks refuse, and its save is then marked as damaged.

### Where the proofs stop

The proofs of rails, track and trains know each length by its name, and which lengths meet. They don't know where any of it lies on the map. The survey's proofs are about joints, and not the track between them, and they take land.stet's word for what's open. They would also let it refuse every sketch. The proofs of saves take shelf.stet's word for which keys a railway has and how many are kept. No proof says that anything gets done, or covers a call that panics.

These are checked as the game runs, and it panics if one fails: a train only turns when it's standing in its place, no branch leaves a siding or the very start of a line, an extension starts at its line's end, a plan that's brought back has all of the present one's track, and a line or a joint that's looked up exists. An order has to be made from the plan as it stands, and nothing proves that it was.

## Limits

- Railways are kept in the browser's local storage, so clearing the site's data loses them. Eight of six hours each take about 1.2 million characters. A browser that's killed may lose its last minute of saves, and a phone's may close a page that has unsaved play without asking.
- A browser has no lock on that storage. If one tab saves within a few milliseconds of another opening or deleting the same railway, it may not notice in time. Two that add a railway at the same moment may keep nine.
- With two windows showing, reloading one may open the other's railway.
- A file is refused if it's over 10 MB, or has more track than the map has room for. A plan that nearly fills the map plays slowly.
- The latest 4,000 scars are kept, which is about six hours of the engineer's play at 1×.
- A lift ends the chance to take back the one before. So after two in a row the whole view may close in, and a click to take back the second has to follow the track.
- A branch's stump of under four lengths can't be carried on.
- A click may find no way round a butte, or order a long loop.
- In a window over 500 pixels high, a toast may cover the hint or the notice of unsaved play for its few seconds.
- In a small window, Help opens at its end.
- A railway only goes on exactly as it would have within one browser. Another's sines may differ in their last digits, and so in time may its survey.
- The picture has only been run on a software GPU. The widths of names are estimated, and both they and the panels, in 42 sideways windows, have only been checked in one of the page's fonts.
- In headless Chromium, with nothing drawn, a six-hour railway took 4 to 7 ms to save and 50 ms to open, and a list of eight took 0.2 s.

## The code

It's all in site/src, and is best read from the inside out.

| Where | What it has |
|-|-|
| rules/ | The railway, starting at railway.stet. survey.stet and its parts in survey/ turn a sketch into track. |
| game.stet | A `Game`, which is just what's saved: the railway, its clock, and who gives the orders. |
| world.stet | A `World`, which is a game that's open. It adds the view (camera.stet and focus.stet), the player's hand (hand.stet and tools.stet), the bison and the news. commands.stet has what buttons and keys do to it. |
| saves.stet, shelf.stet, session.stet | A game as text, the saves that the browser keeps, and the one that this tab has in play. saved/, at the project's top, records their format. |
| picture/, panels/ | What the GPU draws, and what lies over the map. |
| app.stet | The page's markup, and the claims that cover the whole page, which Stet only allows there. Its parts in app/ have the frame loop, when to save, the keys and old news. stray_clicks.stet keeps a double click off the map. |
| test_helpers/ | What the tests share, and no tests. Every other .tests file has tests, of the module beside it or of the subject that it's named for. |

A spec function, or a test's own reckoning as in test_helpers/watching.tests and crossings.tests, repeats the code on purpose, so that one slip can't change both. A page test with a GPU has to set its own time limit, and test_helpers/visiting.tests says why.

The page uses Stet's look, icons, dialog, toasts, tooltips, shortcuts, uploads' file button and extra/gestures. It leaves extra/zoomable, which enlarges a finished picture, because this map is drawn afresh at each scale and a drag on it may be a sketch. It leaves extra/data_table, because the list is eight cards in one order, with no columns to sort. It leaves storage's slots and records, because a slot saves over damaged text, and records can't be written as the page is left or tell which tab has one.
