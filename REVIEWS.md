# Reviews

## 2027-01-08, at e8b7cd7

Two bugs, both seen in the built page in headless Chromium. I found none in the count of rails, the dispatcher, or trains getting home.

### Bugs, worst first

**1. A railway that couldn't be saved is left without asking, once a second tab has opened it.** Its unsaved play is lost.

- **Input.** On a first visit, choose Railways, and New on empty prairie. Fill the site's local storage to the last character with a key of your own. Click at (50, −7) and (59, 10.5), which leaves 245 to spare and brings up "The browser won't store this railway". Open the page in a second tab, and go back to the first. Press Choose a railway, and then Open on Railway 1.
- **Right answer.** It asks "Leave “Railway 2” unsaved?", as it does if there's no second tab, and the notice stays up. README.md says that "a notice shows until a save works. You're asked before you leave that railway for another."
- **What it did.** The notice went, and the page only said that another tab had opened the railway. Railway 1 opened with no question. Railway 2 then had 300 to spare, with both lines gone. Take it back loses them too, at one press. The dialog does offer a download, but doesn't say that anything is unsaved.
- This needs the browser's real quota. With a test tab's `set_storage_full(true)`, the first tab plays on and doesn't show it.

**2. On a short sideways phone, the toolbar covers Oriole's Call home switch.**

- **Input.** Open the page with a touch screen in a window of 800 × 280, which is about what an 800 × 360 phone leaves under the browser's bars. Tap the sixth switch. It's the same at 740 × 280 and 667 × 280.
- **Right answer.** Oriole is called home, and its switch shows as on. README.md says that the switches work on a phone, where the board covers no other panel. The ticket asks to see which are on, and to be able to call all six.
- **What it did.** The toolbar hides all but the switch's top edge, and a tap on its middle does nothing. Martin's, just above, works. The two panels overlap at heights of 300 too, and are clear at 320 and at the ticket's 390.

### For the owner to decide

- **Should a called train that's still in the yard set out?** README.md says that a moving train runs on to its reserved place, and the ticket that "one that's already in the yard doesn't set out". On empty prairie, call home all but Cardinal, and click at (178, −4). At 628 seconds Cardinal is under two lengths from its buffers, and wholly in the yard. Call it home then. It runs all 160 lengths to Last Chance and back, empty, and rests 57 seconds later. In the engineer's first 15 minutes, which have sidings, such a call takes 15 seconds on average and 23 at most.
- **Should a reload ask first, while the railway is unsaved?** With storage full and the notice showing, it doesn't, and all that was played since the last save is lost. README.md only promises to ask before another railway is opened.
- **Should a click find its way round a butte?** README.md says that the survey may refuse a sketch. On empty prairie, 16 of 624 clicks on open land find no way, such as (32, 28) and (176, 12). Every town is reached.

### What I tried, and found nothing in

- About 8,000 random games through the pointer, on small and map-wide plans, with sketches, sidings, lifts, lifts taken back, the engineer and the switches. Each was saved and read back, and then finished by one to six trains. None panicked, left a train stuck or made a save that's refused.
- Five hours of the engineer's play after each of 120 such games, with one to six trains. It served all ten towns in the last two hours of each.
- In the page: the same file twice, one with a byte order mark and CRLFs, two saves in one file, deep nesting, and twelve files forged against the proved rules of rails and trains. All twelve were refused. A file with rails on a kept train opens, as README.md says it may.
- A drag of 1,364 rails round the whole map and a reload, the keys after a click on a switch, and the panels in a dozen window sizes.

I had no real GPU or phone, and no browser but Chromium. I didn't try two tabs racing within milliseconds, or a killed browser.
