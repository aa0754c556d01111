# Reviews

## 2027-01-08, at ff337a7

**Tried.** In Chromium, I stepped through the first village's first two years at five window sizes, and all 540 captions matched the village played off the page. I also tried sideways phones, quick taps, presses while zoomed, a hen for Alder's supper, a snip, strips, the books, a button's trail, and refusing and then starting a new village. Off the page, I played 100 villages for six years, each left alone and with light and heavy meddling, and one for 100 years. Nothing panicked, and I saw no wrong rate or count.

Presses of Next are counted from "The square is blank.", paused, in the first village.

### Bugs, worst first

**1. On a sideways phone, Next sticks at Bram's and Odile's doors.**
- Input: in a window of 844 by 390, scroll just far enough to see all of Next, and tap it 29 times. Don't zoom.
- Right: each tap shows one scene. The ticket says that Next fits on a phone, and is there so that you can see which deal shut the triangle.
- Seen: the 17th tap brings "Pip and Odile are waiting for you to look.", and the next twelve do nothing. **Show me** scrolls Next off the screen, and those twelve scenes flash by in under a second, to "Snap!". No scroll shows both those doors and all of Next, and 29 of the first year's 108 swaps are made there. It sticks at the same tap at 750 by 390 and 667 by 375, and at the first tap at 750 by 342.

**2. Pip ignores a wide gap that's there at dawn.**
- Input: leave the village alone until the first Lantern Night's dawn (press 237). The rates read "Open! 5 buttons → a favor → 5 eggs → 15 back.", and she hasn't run that day.
- Right: she sets off. README.md says that she "goes as soon as a lap would make two buttons".
- Seen: she stays home through Odile's bad eggs, haggle and swap, and by then the lap pays 12. On year 5's Lantern Night (press 1262), a lap would turn 6 into 8 at dawn, yet she doesn't run at all. That supper has "Open! 6 buttons → a favor → 4 eggs → 9⅓ back. Pip is done for the day." In 100 villages left alone, 1,996 of 4,700 dawns have a gap that wide.

**3. Next can move from under a still mouse, so that a press lands on 1x.**
- Input: in a window of 1024 by 768, with scroll bars that take up room, rest the mouse 8 pixels inside Next's right edge, and click 47 times.
- Right: the village goes 47 scenes on, and stands paused. Every press counts.
- Seen: after the 46th click the buttons jump 15 pixels left. The 47th presses 1x, and the story plays on by itself. I didn't see this in 60 clicks at 1280 by 800 or 1440 by 790.

### For the owner to decide

- **Should a swap wait while the page's own toast hides it?** README.md doesn't promise that. At 844 by 390, lend a hen during "Alder goes to haggle with Gran.", and scroll back to the picture while it plays. The rate is chalked up with both of them under the toast.
- **Are hands enough to count as seen?** In bug 1's window, Bram and Hattie's first deal goes ahead with their heads and all that they say off the screen.
- **Should presses pile up without a word?** Zoom in twice, press Next, and dismiss the notice. Five more presses do nothing, and bring no new notice. Their scenes flash by when you zoom out.
- **Should README.md say that mending a coat takes buttons?** It says that a coat is mended on the night after its owner finds out. Snip Odile's after press 7, and at the next dawn it's still bare, as is her pocket.
- **Should everyone who's yanked be visible?** Press 444 names five debtors, and rests on a heap in which only three can be seen.
- **Should a phone keep the year in view?** At 390 by 750, "Year 1" has scrolled out of the row of days by First Frost.
