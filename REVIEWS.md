# Reviews

## 2027-01-08, at ff337a7

**Tried.** In Chromium, I stepped through the first village's first two years at five window sizes, and all 540 captions matched the village played off the page. I also tried sideways phones, quick taps, presses while zoomed, a hen for Alder's supper, a snip, strips, the books, a button's trail, and refusing and then starting a new village. Off the page, I played 100 villages for six years, each left alone and with light and heavy meddling, and one for 100 years. Nothing panicked, and I saw no wrong rate or count.

Presses of Next are counted from "The square is blank.", paused, in the first village.

### Bugs, worst first

**1. On a sideways phone, Next sticks at Bram's and Odile's doors.**
- Input: in a window of 844 by 390, scroll just far enough to see all of Next, and tap it 29 times. Don't zoom.
- Right: each tap shows one scene. The ticket says that Next fits on a phone, and is there so that you can see which deal shut the triangle.
- Seen: the 17th tap brings "Pip and Odile are waiting for you to look.", and the next twelve do nothing. **Show me** scrolls Next off the screen, and those twelve scenes flash by in under a second, to "Snap!". No scroll shows both those doors and all of Next, and 29 of the first year's 108 swaps are made there. It sticks at the same tap at 750 by 390 and 667 by 375, and at the first tap at 750 by 342.

**2. Pip ignores a wide gap that's there at dawn.**
- Input: leave the village alone until the first Lantern Night's dawn (press 237). The rates read "Open! 5 buttons → a favor → 5 eggs → 15 back.", and she hasn't run that day.
- Right: she sets off. README.md says that she "goes as soon as a lap would make two buttons".
- Seen: she stays home through Odile's bad eggs, haggle and swap, and by then the lap pays 12. On year 5's Lantern Night (press 1262), a lap would turn 6 into 8 at dawn, yet she doesn't run at all. That supper has "Open! 6 buttons → a favor → 4 eggs → 9⅓ back. Pip is done for the day." In 100 villages left alone, 1,996 of 4,700 dawns have a gap that wide.

**3. Next can move from under a still mouse, so that a press lands on 1x.**
- Input: in a window of 1024 by 768, with scroll bars that take up room, rest the mouse 8 pixels inside Next's right edge, and click 47 times.
- Right: the village goes 47 scenes on, and stands paused. Every press counts.
- Seen: after the 46th click the buttons jump 15 pixels left. The 47th presses 1x, and the story plays on by itself. I didn't see this in 60 clicks at 1280 by 800 or 1440 by 790.

### For the owner to decide

- **Should a swap wait while the page's own toast hides it?** README.md doesn't promise that. At 844 by 390, lend a hen during "Alder goes to haggle with Gran.", and scroll back to the picture while it plays. The rate is chalked up with both of them under the toast.
- **Are hands enough to count as seen?** In bug 1's window, Bram and Hattie's first deal goes ahead with their heads and all that they say off the screen.
- **Should presses pile up without a word?** Zoom in twice, press Next, and dismiss the notice. Five more presses do nothing, and bring no new notice. Their scenes flash by when you zoom out.
- **Should README.md say that mending a coat takes buttons?** It says that a coat is mended on the night after its owner finds out. Snip Odile's after press 7, and at the next dawn it's still bare, as is her pocket.
- **Should everyone who's yanked be visible?** Press 444 names five debtors, and rests on a heap in which only three can be seen.
- **Should a phone keep the year in view?** At 390 by 750, "Year 1" has scrolled out of the row of days by First Frost.

## 2027-01-08, a second look, at 8b24384

**Tried.** I looked where the review above didn't, and its bugs aren't repeated here. In Chromium, I tried dark mode, double clicks, meddling and strips by keyboard, taps on villagers, a pinched page, a strip and the books on a phone, and a restart of the browser's graphics. The squeaks start and stop when they should, though I didn't hear them. After 57 years on the page, a frame took about as long as at first, and the heap was under 8 MB. Off the page, I made each of the 7,560 possible single meddles in the first village's first two years. In those and 300 six-year runs, I checked Pip's closing words against the rates and pockets. None of her strips blamed a swap that had left its rate alone, and nobody who was lent a hen went hungry that night.

Presses are counted as above. Each bug was seen on the built page. The phones were emulated.

### Bugs, worst first

**1. If the browser's graphics restart, the village vanishes for good, and swaps go on setting rates.**
- Input: start Chromium with a GPU canvas (I used `--use-angle=swiftshader --enable-unsafe-swiftshader --ignore-gpu-blocklist --enable-gpu-rasterization`). After press 9, send DevTools' `Browser.crashGpuProcess`, which stands in for a graphics driver's reset. The canvas gets `contextlost` and then `contextrestored`. Go on pressing Next.
- Right: the village is drawn again, or else it waits. SPEC.md says that rates come only from swaps that really happened on screen.
- Seen: the picture is blank but for the sun, with no warning, and press 22 takes the favor from 8 buttons to 7. The next dawn brings back the grass and sky, but no people, houses or triangle. **New village** doesn't mend it, and its first rate is set over an empty field. The buttons that were on the open sheet go blank too. Nothing is saved, so a reload loses the story.

**2. The caption credits somebody else with shutting the triangle, when Pip shut it.**
- Input: after press 183, as Pip starts her last lap on the first First Frost, lend Hattie a hen. Press Next nine more times.
- Right: Pip gets the credit. Her own deals close the gap, and the ticket is about seeing which deal did.
- Seen: her swap at press 188 shuts it. Hattie's at 191 moves nothing: "The rate stays at 5 eggs to the favor." Then 192 reads "Somebody else's swap has shut the triangle." In 100 villages with meddling, 56 of the 378 captions that said so were wrong in this way.

**3. On a pinched page, the village stops with its notice off the screen, and Show me doesn't bring it all back.**
- Input: at 390 by 750, magnify the whole page to 2x at its top left corner, and let it play. Once it stops, pan to the bottom right, and tap **Show me**.
- Right: you're told why it has stopped. README.md says that "**Show me** brings the whole village back".
- Seen: it freezes at "Wren goes to haggle with Mungo.", with Pause still offered and the notice over 250 pixels below what's showing. After Show me, only half the village is in view, and it freezes again at "Bram goes to haggle with Alder.", with that notice off the screen too. At 1.5x, panning down to the notice took the picture out of sight, and the notice went away.

**4. On a phone, a tap on a villager can pick somebody else, or open a strip.**
- Input: at 390 by 750, tap Wren's legs as she stands at her door. Or, after press 10, tap the middle of Pip with a touch that's 24 pixels wide.
- Right: that villager's sheet. README.md says to click a villager to see it, and to lend a hen or snip a coat.
- Seen: the tap on Wren brings up Gran's sheet, so the next hen or snip would be Gran's. The tap on Pip opens "How it came to be 3 eggs to the favor", and leaves Hattie's sheet up. A touch of 20 pixels does find Pip, and a mouse at 1440 by 900 found everybody.

### For the owner to decide

- **Should Pip give up while a smaller lap would pay?** Lend Bram a hen after press 17. Press 497 says "There aren't the goods for a lap", at 5 buttons in and 12 back. She has 43 buttons, Hattie has the 2 eggs and Gran has 7 buttons, so 5 in and 7 back could be done. On other laps she does take less than the chalked rate. It's rare: 3 times in 200 villages left alone for six years.
- **Should she give up twice in a row?** Snip Hattie's coat after press 475. Presses 480 and 481 have her squint and give up, and 482 and 483 repeat them word for word, with nothing changed in between.
- **Should Earlier stay put in a strip?** At 1024 by 768, open the buttons to the favor after press 100, and click Earlier. It drops off the bottom of the window, and further clicks on that spot do nothing. It stays put at 1280 by 720 and 1440 by 900.
- **Is the chart meant for phones?** At 390 by 750, its dots are 6 pixels wide and its figures 7 high. That invites the pinch in bug 3.
