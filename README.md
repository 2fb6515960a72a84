# End of Track

A port holds 300 rails beside a wide prairie. You sketch a railway, and a machine creeps along each line, fed by six trains that bring every rail out over the track already laid. Ten towns send grain and grow once a line reaches them. It's written in Stet, and needs a browser that has WebGPU.

    stet run     # serves it at http://127.0.0.1:8080
    stet prove   # proves the claims
    stet test    # runs the tests, which take some minutes since they draw in software

- **Sketch:** drag out from the track, or click where a line should go. It stops short of buttes, lakes and other lines, and bridges the river.
- **Siding:** click a line to spend nine rails on a place where trains can pass.
- **Lift:** click a line to take it up from there outward. Its rails ride back to the heap, and leave a pale scar. Click again to keep it.
- **Watch:** drag open ground to move the map, scroll or pinch to zoom, and click a train's name to ride along. The track that a train has reserved shows in its color. The chief engineer plays until you give an order, and a switch hands the railway back.

A "rail" is one length of track with its ties. A machine's deck counts as a wagon. The yard belongs to the port, and isn't among the 300. You may plan more than the heap can build, and that work then waits until you lift something. Nothing is saved, so a reload starts over.

## The rules

**Proved,** in site/src/rules/stock.stet and dispatcher.stet. No other file can move a rail or a train except through these two.

- The rails in the heap, on wagons and in the ground always add up to 300, and none of those counts is negative.
- Each move takes one rail from the heap, a train, a machine's deck or the ground, and gives one to the next of those or the one before. A move is refused just when there's no rail to take, or no room for it.
- A train is always wholly on track that's reserved for it, and that track ends in a place that's long enough for the whole train.
- The dispatcher reserves a way and the place at its far end together, or not at all. It agrees just when the way ends in that place and no other train holds any of it.
- No two trains ever hold the same length of track, or lengths that are marked as too close to pass.

**Only tested,** mostly by watching random games, and four hours of the engineer's:

- Each place that a train asks for is really its road in the yard or a finished siding, unless it's going there to work.
- The right lengths are marked as too close, so trains keep apart on the map too. The proofs know only the lengths' names, and not where they lie.
- Trains only hold laid track, laid track stays joined to the port, and a line only gains or loses rails while a train is near its end.
- Trains don't get stuck: all the work that the heap can pay for gets done.
- Sketched lines don't cross each other, and sidings get a long line built sooner.
- The picture shows the land, track, trains, reserved places, loads, heap, machines, scars, towns, signals, smoke, bison and lamps in their places, and the panels give the right numbers. It has only been run on a software GPU.

## The code

It's all in site/src. rules/ is the railway, starting at railway.stet, picture/ draws it, and panels/ has what lies over the map. game.stet joins the railway to the clock and the pointer.

The page uses Stet's look, icons, dialog, toasts, tooltips, shortcuts and extra/gestures. It leaves extra/zoomable, which enlarges a finished picture, because this map is drawn afresh at each scale and a drag on it may be a sketch.
