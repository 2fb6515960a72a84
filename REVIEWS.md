# Reviews

## 2027-01-08, at e8b7cd7

Two bugs, both seen in the built page in headless Chromium. I found none in the count of rails, the dispatcher, or trains getting home.

### Bugs, worst first

**1. A railway that couldn't be saved is left without asking, once a second tab has opened it.** Its unsaved play is lost.

- **Input.** On a first visit, choose Railways, and New on empty prairie. Fill the site's local storage to the last character with a key of your own. Click at (50, −7) and (59, 10.5), which leaves 245 to spare and brings up "The browser won't store this railway". Open the page in a second tab, and go back to the first. Press Choose a railway, and then Open on Railway 1.
- **Right answer.** It asks "Leave “Railway 2” unsaved?", as it does if there's no second tab, and the notice stays up. README.md says that "a notice shows until a save works. You're asked before you leave that railway for another."
- **What it did.** The notice went, and the page only said that another tab had opened the railway. Railway 1 opened with no question. Railway 2 then had 300 to spare, with both lines gone. Take it back loses them too, at one press. The dialog does offer a download, but doesn't say that anything is unsaved.
- This needs the browser's real quota. With a test tab's `set_storage_full(true)`, the first tab plays on and doesn't show it.

**2. On a short sideways phone, the toolbar covers Oriole's Call home switch.**

- **Input.** Open the page with a touch screen in a window of 800 × 280, which is about what an 800 × 360 phone leaves under the browser's bars. Tap the sixth switch. It's the same at 740 × 280 and 667 × 280.
- **Right answer.** Oriole is called home, and its switch shows as on. README.md says that the switches work on a phone, where the board covers no other panel. The ticket asks to see which are on, and to be able to call all six.
- **What it did.** The toolbar hides all but the switch's top edge, and a tap on its middle does nothing. Martin's, just above, works. The two panels overlap at heights of 300 too, and are clear at 320 and at the ticket's 390.

### For the owner to decide

- **Should a called train that's still in the yard set out?** README.md says that a moving train runs on to its reserved place, and the ticket that "one that's already in the yard doesn't set out". On empty prairie, call home all but Cardinal, and click at (178, −4). At 628 seconds Cardinal is under two lengths from its buffers, and wholly in the yard. Call it home then. It runs all 160 lengths to Last Chance and back, empty, and rests 57 seconds later. In the engineer's first 15 minutes, which have sidings, such a call takes 15 seconds on average and 23 at most.
- **Should a reload ask first, while the railway is unsaved?** With storage full and the notice showing, it doesn't, and all that was played since the last save is lost. README.md only promises to ask before another railway is opened.
- **Should a click find its way round a butte?** README.md says that the survey may refuse a sketch. On empty prairie, 16 of 624 clicks on open land find no way, such as (32, 28) and (176, 12). Every town is reached.

### What I tried, and found nothing in

- About 8,000 random games through the pointer, on small and map-wide plans, with sketches, sidings, lifts, lifts taken back, the engineer and the switches. Each was saved and read back, and then finished by one to six trains. None panicked, left a train stuck or made a save that's refused.
- Five hours of the engineer's play after each of 120 such games, with one to six trains. It served all ten towns in the last two hours of each.
- In the page: the same file twice, one with a byte order mark and CRLFs, two saves in one file, deep nesting, and twelve files forged against the proved rules of rails and trains. All twelve were refused. A file with rails on a kept train opens, as README.md says it may.
- A drag of 1,364 rails round the whole map and a reload, the keys after a click on a switch, and the panels in a dozen window sizes.

I had no real GPU or phone, and no browser but Chromium. I didn't try two tabs racing within milliseconds, or a killed browser.

## 2027-01-08, second review, at 00f506a

Four more bugs, each seen in the built page in headless Chromium, with real mouse and touch events. The code hasn't changed since the review above, so I didn't try its two again. I found none in the count of rails or the dispatcher.

### Bugs, worst first

**1. A double click on Open gives an order in the railway that it opens.** That's saved at once, and a lift that could be taken back is lost for good.

- **Input.** On a first visit at 1280 × 800, pause, and Lift at (48, −4), which leaves 261 to spare. Play for a second, and pause. Choose Railways, and New on empty prairie. Choose Railways again, and double-click the middle of Railway 1's Open, with 120 ms between the clicks.
- **Right answer.** Railway 1 opens as it was left, as it does after one click: 261 to spare, and a Lift click at (48, −4) brings that back to 234. The player pressed a button, and never meant to click the map.
- **What it did.** It opened with a new branch of 30 rails, and 231 to spare. A Lift click at (48, −4) lifted one more rail, and the 27 that were given up couldn't be brought back.
- A double click on Copy, either New, or Help's Close also sketches a line, of 10 to 42 rails in my tries, and turns the engineer off if it was on. So does a double tap on Open at 390 × 800. One on Delete is safe, even where the question's own Delete comes up under the pointer.

**2. At 8×, riding along leaves the train out of the window.**

- **Input.** On empty prairie at 960 × 600, call home all but Cardinal, and click at (96, −6). Choose 8×, and click Cardinal's name. Look when 60 rails are in the ground and it's on its way out.
- **Right answer.** Cardinal is in view, as it always is at 1× and 3×. README.md says to "click a train's name to ride along", and 8× is one of the three speeds.
- **What it did.** The window showed empty track and a little smoke, with Cardinal marked as followed and "Out with 12 rails". In a test of minutes 10 to 25 of the engineer's play, at 60 frames a second, all of Cardinal was out of a 1280 × 800 window in 59% of the frames in which it moved, for up to 2.8 seconds at a time. At 390 × 800 it was 57%.

**3. Reloading one window sometimes takes a different railway from another window, and stops it.**

- **Input.** Have two windows showing side by side, with Railway 2 playing in the first, and Railway 1 paused and untouched in the second. Reload the first, again and again.
- **Right answer.** The first opens Railway 2 each time, since that was last played, and the second is left alone. The ticket "Keep my railways" says that "tabs with different railways don't disturb each other".
- **What it did.** In 7 of 60 reloads, the first opened Railway 1, and the second stopped, saying that another tab had opened it. Neither railway was lost.

**4. A Lift click near the start of a line also gives up a branch that's nearer the port than the click.**

- **Input.** On a first visit, pause, and drag straight from (23, 0.2) to (34, −14), which gives a branch of 19 rails from the main line's joint 4. Lift at (25, 0.5), which is joint 6, two lengths past that fork.
- **Right answer.** The branch stays, with the main line as far as its fork. README.md says that a click takes a line up "from there outward". A click at (26, 0.5) does keep the branch.
- **What it did.** It gave up the whole railway, which left 300 to spare. A second click can take that back.

### For the owner to decide

- **Should the view hold still while a lift can be taken back?** The hint says "Click it again to keep it", but track that was only sketched goes at once, and the whole view zooms in. On empty prairie, click at (96, −6), and let the view rest. Lift at (59, 1.5), and click again a second later without moving the mouse. That's now joint 20, so 20 more lengths are given up, and the first 38 can't be brought back.
- **Should a click be refused if the only way is a long loop?** From the opening, a click at (24, 4), under four lengths from the main line, orders 45 rails. A click's way isn't shown beforehand.
- **Should Help open at its top?** At 390 × 664 and 800 × 390 it opens scrolled to the end, past its title and what the game is about.
- **Do tabs need a lock?** README.md names this gap, and I had to time the clicks by script to reach it. With seven kept, two tabs that each add a railway at the same moment keep nine, two of them named "Railway 8". When one tab took a railway back within 3 ms of the other saving it, both stopped in 10 of 30 tries. Take it back then worked.

### What I tried, and found nothing in

- 600 random games of 120 moves, aimed at forks, sidings' ends, cuts and ends of track, often with no tick between orders. The save was read back after every move, and its checks were run after every tick. Then the work was finished, and each train got home.
- Drags over a panel and out of the window, the right and middle buttons, both buttons at once, a tap with two fingers, and Escape four times on a stopped tab.
- Ten odd names, such as 30 emoji, markup, invisible characters and half a surrogate pair.
- Back after leaving the page, with and without another tab playing meanwhile. Storage blocked in the browser's settings. The GPU's device destroyed twice. Windows from 1 × 1 to 5120 × 1440.
- Killing the browser, twice, lost 24 and 12 seconds of watching, which is within README.md's minute. In half an hour of the engineer's play, at 8×, the page's JavaScript memory went from 7 to 8 MB.

I had no real GPU or phone, and no browser but Chromium. Most runs had drawing turned off, for speed.
