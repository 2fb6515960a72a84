# End of Track

A port holds 300 rails beside a wide prairie. You sketch a railway, and a machine creeps along each line, fed by six trains that bring every rail out over the track already laid. Ten towns send grain and grow once a line reaches them. It's written in Stet, and needs a browser that has WebGPU.

    stet run     # serves it at http://127.0.0.1:8080
    stet prove   # proves the claims
    stet test    # runs the tests, which take twenty minutes since they draw in software

- **Sketch:** drag out from the track, or click where a line should go. It stops short of buttes, lakes, other lines and itself, and bridges the river. A line that ends at a fork, or up to three lengths past it, carries on from its own end, and bends as it must to get clear of the branch. If the sketch goes across that branch, or there's no room, it starts from plain track nearby.
- **Siding:** click a line to spend nine rails on a place where trains can pass.
- **Lift:** click a line to take it up from there outward. Its rails ride back to the heap, and leave a pale scar. Click it again, before the next order, to bring back all that was given up, with its branches and what was only sketched. After that, a click keeps what's left of that one line.
- **Watch:** drag open ground to move the map, scroll or pinch to zoom, and click a train's name to ride along. The view glides to that train, and from two seconds on has all of it at any speed, unless you're holding the map still. The track that a train has reserved shows in its color. The chief engineer plays until you give an order, and a switch hands the railway back.
- **The whole view** fits the port and all of the plan into the part of the window that the panels leave clear, or into the whole window if they leave no gap of 80 pixels. While a lift can be taken back, it goes on fitting the plan as it was before that lift. You can zoom out by hand until that part has the whole map. The country beyond the map can be seen but not built on.
- **Names** stand beside their towns, off laid and planned track, the port, the panels, other towns and each other. One that has no such place shrinks, or is left out until you zoom in. They only move when the view or the plan does.
- **On a sideways phone,** down to 640 × 280, the controls take one row, notices and news go between the rail counts and the board, and no panel covers another.
- **At night** the rails gleam on a dark bed, and scars fade into the grass, so that laid track can be followed at any hour.
- **A double click** on a button never reaches the map. A click or tap doesn't count if it's within half a second and 30 pixels of one that closed a dialog, with no other control pressed between them. Nor does one on the map that's as close to one that dismissed a toast. Drags and keys work at once.
- **By keyboard:** Tab to the map, and move it with the arrow keys, + and −. Enter clicks in the ring at its middle.

A "rail" is one length of track with its ties. A machine's deck counts as a wagon. Where other track leaves no room for a machine, its gang works by hand, and takes just as long. The yard belongs to the port, and isn't among the 300. You may plan more than the heap can build, and that work then waits until you lift something.

## Calling a train home

Each train on the board has a **Call home** switch, which starts off. You may call any number, and while paused.

- **On.** The train gives up its errand at once, and other trains pick up that work. It takes on nothing more and hands nothing more to a machine. It brings what it carries to the yard, unloads, and stays. One that's standing at its buffers doesn't set out. Machines go on with what's on their decks.
- **A train only turns in the place that's reserved for it.** So one that has begun to move outward first runs on to that place, which is the next siding or its work, and does nothing there but turn.
- **The board** says "Called home" or "Waiting 7 s", then "Unloading" if there's a load, and then "Kept in the yard".
- **Off.** The train takes errands again, once it's home and unloaded. Until then it's shown and counted like any other that's on its way home.
- **It isn't an order.** The engineer plays on and leaves the switches alone, and a lift can still be taken back. The switches are saved with the railway, and are off in a save from before there were any.

## Keeping railways

- **Saving.** The railway in play is saved in the browser after each order, when the speed, the engineer's switch or a train's changes, when the page is hidden or left, and every four seconds of watching. The page opens with the readable railway that was last played, and no time passes while one is put away. The view, the tool, the smoke and the bison start afresh, and a railway's news goes when you leave it.
- **Railways** lists up to eight, last played first, and play stands still while it's open. There you can open, copy, rename, download or delete one, start a new one from the opening or from empty prairie, or open a file. With eight kept, adding another is refused. A new railway or a copy is "Railway N", with the lowest free number. A name has 1 to 30 characters, not all blank, and two railways may share one.
- **Damage.** A file that's cut short, isn't a railway, or breaks a rule of rails, track or trains is refused. A kept railway like that is marked as damaged, counts among the eight, and can only be downloaded or deleted. If that happens to the save of the railway in play, play stops.
- **If the browser won't store a save,** the earlier one stays, play goes on, and a notice shows until a save works. It's the same if the page opens with eight damaged railways, until you delete one.
- **Unsaved play** is play that a save has failed to keep, or whose save has been damaged. A tab whose save is damaged has the only good copy, so it counts even if its last save worked. A tab that stops with any says so. You're asked before you leave it for another railway or take its own back, and the browser asks before a reload or closing. A last save is tried first, and nothing asks if that works or the railway has been deleted.
- **Two tabs.** A railway belongs to the tab that opened it last. The other stops, and offers to take it back from its latest save. It stops too if the railway is deleted. If its last save worked, it asks nothing about the few seconds of watching since. A tab that has stopped can still download the railway as it had it.

### What a file edited by hand can get past

A save is JSON, with no signature. It's checked for the proved rules of rails and track, that each train has its own reserved track and faces the right way for its stage, that none is both called home and at work, that each line runs on from its fork in whole lengths and gentle curves, and that counts are in range and the grain adds up. So an edit can still:

- change the name, the clock, the scars, the towns reached and the grain, or move rails between the heap, wagons, decks and the ground, so long as they add up
- lay track over lakes, buttes, the port or other lines, where trains will then seem to collide, since their lengths have different names
- put a train anywhere on free, laid track, with any load or errand, which may leave trains stuck for good
- choose what taking back a lift restores, so long as that has all of the present track

Play from such a file may later reach a state that these checks refuse, and its save is then marked as damaged.

## Limits

- Railways are kept in the browser's local storage, so clearing the site's data loses them. Eight of six hours each take about 1.2 million characters. A browser that's killed may lose its last minute of saves, and a phone's may close a page that has unsaved play without asking.
- A browser has no lock on that storage. If one tab saves within a few milliseconds of another opening or deleting the same railway, it may not notice in time. Two that add a railway at the same moment may keep nine.
- With two windows showing, reloading one may open the other's railway.
- A file is refused if it's over 10 MB, or has more track than the map has room for. A plan that nearly fills the map plays slowly.
- The latest 4,000 scars are kept, which is about six hours of the engineer's play at 1×.
- A lift ends the chance to take back the one before. So after two in a row the whole view may close in, and a click to take back the second has to follow the track.
- A branch's stump of under four lengths can't be carried on.
- A Lift click on a line's first six lengths gives up all of it, with its branches.
- A click may find no way round a butte, or order a long loop.
- A called train that has begun to move runs on to its place, even from inside the yard.
- In a window over 500 pixels high, a toast may cover the hint or the notice of unsaved play for its few seconds.
- In a small window, Help opens at its end.

## The rules

### Proved

The game moves on in *ticks*, sixty to a second, and an *order* is a sketch, a siding, a lift, or taking a lift back. Track is laid in *lengths* of one rail, which meet at *joints*. A train *holds* the track that's reserved for it, and the far end of that is its *place*. The files are in site/src/rules, unless another folder is named.

**Rails** (stock.stet and haulage.stet)

- The rails in the heap, on wagons and in the ground always add up to 300, and none of those counts is negative.
- Rails move one at a time: between the heap and a train, a train and a machine's deck, or a deck and the ground. A move changes no other count, and is refused just when there's no rail to take, or no room for it.
- The heap only trades rails with trains that stand at their buffers in the yard. A line only trades them with trains that were sent to it, and are within four lengths of its end of track (for a siding, of the stop beside it). No other train gains or loses a rail.

**Track** (network.stet, and the claims on Railway)

- A line only has rails, laid or on its deck, while it's in the plan and the track is laid all the way to it from the port.
- All that a train holds is one unbroken run of laid track, in the direction that it faces. It stays so whatever is lifted or ordered.
- Once the machines have had their turn, which starts each tick, no length that a train holds is partly lifted.

**Trains** (dispatcher.stet, driving.stet and errands.stet)

- A train is always wholly on track that's reserved for it, and that track ends in a place that's long enough for the whole train.
- That place is its own road in the yard, a finished siding, or its work. A siding isn't closed while it's a train's place. When a train is sent to its work, that's at the end of track (for a siding, beside its loop), up to a trainload short of it for lifting, or at its town's stop.
- The dispatcher reserves a way and the place at its far end together, or not at all. It agrees just when the way is free, and leads from the train over laid track to that place. A place that's said to be a siding or the yard has to be one.
- No two trains ever hold the same length of track, or lengths that are marked as too close to pass.
- Reserving track for a train or moving it doesn't change which way it faces, and turning it does. It faces the port just while it's going home.
- A grain train that's about to load a wagon gives up instead, if its town is marked as cut off. How soon that happens is only tested.

**Calling home** (homecoming.stet, and the claims on Railway)

- A train that's called home takes no errand, and takes on no rails or grain. It only unloads at its own buffers, and once it's unloading or kept there, it doesn't move. That it gets there is only tested.
- It's only kept in the yard once it's empty. That's proved of a train that has to come home, and only tested of one that's called while it stands loaded at its buffers.
- One that's let go on its way home keeps to all of that until it's home and unloaded.
- Calling a train or letting it go moves no train, rail or grain, and changes no other train. It leaves the plan, the engineer's switch and the lift that can be taken back as they were. That a switch on the board does just this, to its own train, is only tested.
- No tick or order changes a train's switch, and the engineer never throws one.

**Sketches** (survey.stet)

- Each new joint of a sketch is on open land. From the fifth on, each is at least two lengths from every joint that was already planned, and from the sketch's own, apart from the three just behind it.
- No joint of a siding is on the river. Those of its loop are on open land, and at least 1.2 lengths from all other joints but those of the stretch that it lies beside.

**Saves** (saving.stet, and in site/src, saves.stet, session.stet and app.stet)

- Whatever a file or the browser holds, a railway that's read from it has 300 rails, all on lines that are joined to the port, and each train holds its own unbroken run of laid track. That's checked on every reading, and it's the check that's proved. No railway that play can reach breaks those rules.
- A tab only writes the save of the railway that it has in play, and first checks that nothing else has changed that save. It doesn't write if it has stopped, or finds that another tab has opened the railway. It only adds a railway if it has just found room.
- A save counts as made just if the browser stored it. That it holds the railway as it is now is only tested.
- If a save fails to keep new play, for any reason but that the railway has been deleted, that play is marked as unsaved. The mark stays until a save works, or the railway is deleted or left.
- A save is tried before you leave a railway for another from the list. If its play is then marked as unsaved, it's only left once you've said yes to a question, and the same goes for taking it back. What the question says, that nothing else asks, and that the browser asks before a reload or closing, are only tested.
- A railway is only deleted after you confirm, and never by a tab that has it in play. That it's the one you chose is only tested.
- Only shelf.stet writes to Stet's storage.

### Where the proofs stop

The proofs of rails, track and trains know each length by its name, and which lengths meet. They don't know where any of it lies on the map. The survey's proofs are about joints, and not the track between them, and they take land.stet's word for what's open. The proofs of saves take shelf.stet's word for which keys a railway has and how many are kept. No proof says that anything gets done, or covers a call that panics.

These are checked as the game runs, and it panics if one fails: a train only turns when it's standing in its place, no branch leaves a siding or the very start of a line, an extension starts at its line's end, a plan that's brought back has all of the present one's track, and a line or a joint that's looked up exists. An order has to be made from the plan as it stands, and nothing proves that it was.

### Only tested

Most of these are checked on the map, by watching random games and four hours of the engineer's, or on randomly tangled plans.

- Lengths that are said to meet do touch, and the right lengths are marked as too close. So trains keep apart on the map too, and none jumps.
- A train at its buffers is under the crane, and one that serves a machine is near it.
- A town's stop is in the town. Grain is only loaded there, and only unloaded in the yard.
- A grain train whose town is cut off loads nothing more, and stands for two seconds at most before it turns for home. A town finds out within a sixth of a second.
- Trains don't get stuck: the dispatcher accepts the routes that they ask for, one train at a time is at each work site, all the work that the heap can pay for gets done, and every train gets home.
- A train that's called gets home, and one that's let go takes errands again. Others pick up what it dropped, and one train is enough for all the work that the heap can pay for.
- With no train called, the engineer's first 15 minutes have the same figures, and each train the same waits, as before there were switches.
- The board says the right thing of a called train, and its switches work by keyboard and on a phone, where it covers no other panel.
- In 42 sideways windows from 640 × 280 up, each control is in the window, and no panel, hint or notice covers another. Nor do three toasts of news, in those up to 500 pixels high. That's only been checked in one of the page's fonts.
- A way is found to every town, however short the main line is. The survey's claims would let it refuse every sketch.
- A line that's cut at a fork can be carried on from its own end.
- A second click takes back a lift, a sketch is built as it's shown, and Enter does what a click does.
- No double click or tap on any button gives an order, and a click that's later or farther off still does.
- No machine, raft, stack, worker or buffer stop stands where a train could run, and no boom or rail in hand is over another line. Only a rail on the hoist, between a train and the stack, may pass over one.
- No line crosses itself or another, with turnouts, sidings and lines that were carried on from a fork included.
- Sidings get a long line built sooner, and each length that's lifted leaves a scar.
- The whole view leaves out none of the heap or the plan, in a window of any shape, and has land or sea to its corners.
- A whole view that's at rest holds still after a lift, unless that follows another, so a second click on the same pixel takes that back.
- Riding along has the whole train in the window after two seconds, from any view and at any speed, and the view never jumps.
- Names hide no track, panel or other name, keep still, and come back as you zoom in. Their widths are estimated, and have only been checked in one of the page's fonts.
- In the whole view, laid track stands out more than a scar does, and in another color, by night, at dawn and by day.
- A railway that's saved and opened again goes on exactly as it would have. That's within one browser, since another's sines may differ in their last digits, and so in time may its survey.
- The other checks on a save (inspection.stet) refuse no real game, and what gets past them can be played and drawn.
- With three tabs acting at random, on storage that fills up and is damaged, no kept railway is lost, set back or brought back, and each tab knows of its unsaved play.
- Saves are made when they should be, the notices show, news goes with its railway, and the list gives the right figures and works by keyboard and on a phone. In headless Chromium, with nothing drawn, a six-hour railway took 4 to 7 ms to save and 50 ms to open, and a list of eight took 0.2 s.
- The picture shows the land, track, trains, reserved places, loads, heap, machines, scars, towns, signals, smoke, bison and lamps in their places, and the panels give the right numbers. It has only been run on a software GPU.

## The code

It's all in site/src. rules/ is the railway, starting at railway.stet, picture/ draws it, and panels/ has what lies over the map. game.stet joins the railway to the clock and the pointer, and stray_clicks.stet keeps a double click off the map. saves.stet turns a game into text, shelf.stet keeps those in the browser, and session.stet has the one that's in play. saved/ records their format.

The page uses Stet's look, icons, dialog, toasts, tooltips, shortcuts, uploads' file button and extra/gestures. It leaves extra/zoomable, which enlarges a finished picture, because this map is drawn afresh at each scale and a drag on it may be a sketch. It leaves extra/data_table, because the list is eight cards in one order, with no columns to sort. It leaves storage's slots and records, because a slot saves over damaged text, and records can't be written as the page is left or tell which tab has one.
