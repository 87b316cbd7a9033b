# Reviews

## 2027-01-09, at cef2b4d

One small bug, and four cases for the owner to decide. Places are in the glass's own pixels.

### What was tried

All of it was on the built site, in Chromium, mostly with its clock sped up.

- Fifty derbies of 2, 4 and 6 heats, with drawn flicks and reloads, against each opponent and by
  link between two browsers. The water always added up, the rows summed to the scores, each derby
  had its chosen length, and both screens of a derby by link agreed.
- The ticket's first two cases, choosing a length after the finish, and phones 390 and 320 wide.
- Window numbers out to 64 bits and past them. Links with odd lengths, huge numbers, bad escapes or
  extra parameters, and one whose length differs from the kept derby's.
- Storage that's blocked, an eleventh derby, older tabs, Back with and without the browser's cache,
  a rematch by link, and a derby that finishes behind the help or a question.

### Bug: Back undoes a change of opponent, and the computer takes the friend's turn

- **Input.** Open `/?window=42` against Drizzle, flick 30 at (200, 100), and let Drizzle answer.
  During the race, go to `/` in the same tab, which resumes the derby. Choose "A friend" for Teal,
  and press Back. The browser's back-forward cache has to be on, as it is by default.
- **The right answer.** Teal is still "A friend", and heat 2 waits at "Teal to flick", as it does
  after a reload in place of Back. README.md says that a derby is kept with who plays Teal, and that
  opening its window's address resumes it.
- **What it did.** The page came back with Drizzle as Teal. After the race, with nothing pressed,
  Drizzle flicked for Teal in heat 2. That flick was kept, with Drizzle as the opponent, so a reload
  didn't undo it. Back also missed a change to "A friend by link" that was made in another tab.

### For the owner to decide

Each of these follows a rule in README.md, and could still hurt a player. The worst is first.

1. **Looking at an old tab can wipe out later heats.** Against Drizzle on window 42, hide the tab
   during the first race. Resume at `/` in a new tab, and play on to heat 5. Then show the old tab,
   and press nothing. Its race ends, Drizzle flicks, and the eight kept flicks become three. The
   window now opens at heat 2, and nothing says so. The derby that was flicked in last is kept, but
   should the computer's flick in a tab that's out of date count? Handing Teal to the computer in an
   old tab of a derby by link does the same: five kept flicks became two.
2. **A rematch by link that opens with the same flick is called old.** Finish a derby by link that
   Amber began with Enter, Enter, which is 30 at (360, 105). Amber presses "Same window", and begins
   the same way. Teal opens that link, and gets the previous result and "That link is an old one".
   It works if Teal presses "Same window" and opens the link again, but nothing suggests that.
3. **"Same window" drops the last link without asking,** even if it hasn't been copied, so the
   friend never sees the finish. Opening the friend's previous link then lets Amber make the last
   flick again, having seen the rain.
4. **Finished derbies by link push out an unfinished one.** Flick once on window 7, and then open
   the last links of ten other derbies. Window 7 starts fresh, with no notice, while all ten
   finished ones are kept. Should a finished derby go first?

## 2027-01-09, a second look, at 180df90

One bug, and two more cases for the owner to decide. The code hasn't changed since the review above,
whose findings weren't tried again.

### What was tried

This looked at what that review didn't: input, the picture and the races themselves. The page was
the built site, in Chromium, with phones, touch and other keyboards emulated.

- 2,000 derbies played straight through the rules, with flicks bunched at the frame and around the
  rival's circle. They had 33 ties and over 1,300 takings. The water always added up, each preview
  matched the drop that landed, and each derby replayed to the same end. The longest race took 17
  seconds. Sixty of them, opened by link on the page, gave the same scores and water.
- Two fingers, a canceled touch, dragging off the glass, other mouse buttons, double clicks, the
  corners of the range, `+` and `-` on other layouts, and the slider as turns and droppers change.
- Seven screens from 320 by 256 to 1366 by 600, with phones on their sides, forced colors, a
  processor four times slower, and a reset of the browser's graphics.
- A clipboard that refuses, Mute with storage that's full, blocked or damaged, kept dates from 1900
  to 9999, and whether Back puts old values in the two choices.

### Bug: once the browser's graphics restart, the glass is drawn wrong and flicks miss their aim

- **Input.** Open `/?window=42` on a phone's screen, 390 by 844 at three device pixels to one, with
  the canvas drawn by the GPU. Restart the GPU process, as a driver reset does, or a phone that's
  short of memory may. Here that was DevTools' `Browser.crashGpuProcess`, with Chromium started by
  `--enable-gpu --use-angle=swiftshader --enable-unsafe-swiftshader --ignore-gpu-blocklist
  --enable-gpu-rasterization`. The canvas gets `contextlost` and then `contextrestored`. Then tap
  where the picture now shows (300, 290), well below its dotted line.
- **The right answer.** The glass looks as it did, since the browser has given the canvas back, and
  a tap below the dotted line flicks nothing. README.md says that a flick lands where it was aimed.
- **What it did.** The trails, the mist and all but the largest beads vanished, and whatever moved
  left a smear. The rest was drawn at two thirds of its size, in the top left corner, while taps
  still counted at full size. So the tap flicked 30 at (198, 191), and that flick was kept. At 1280
  by 800 and two device pixels to one, the picture was half size, and stayed so through a race and
  "New derby". A reload or a change in the glass's size mends it, but nothing says so.

### For the owner to decide

1. **Trying to scroll or zoom on a phone can spend a flick.** At 360 by 560, the glass fills most of
   the screen, and the opponent, "Heats" and "How to play" are below the fold. Swipe up from
   (180, 400) to (180, 180) on the screen to reach them. The page doesn't scroll, and Amber flicks
   30 at (360, 101), which is kept and fixes the derby at six heats. Spreading two fingers above the
   line flicks too. So does a double click there to dismiss "How to play". Dragging to aim is
   useful, but should a press that began below the line, or one of two fingers, flick?
2. **Teal can't give up a derby by link.** Open `/?window=42&flicks=20000.10000.30`, and suppose
   that the friend then stops playing. "New derby" leaves it kept, "Same window" comes only with a
   result, and Teal's screen has no choice of opponent. So window 42 can't be started afresh. Finish
   another derby against someone on the same screen and open `/`, and the dead one is back. Only ten
   later kept derbies, another link for that window or clearing the site's data gets rid of it.
