# Reviews

## 2027-01-09, at cef2b4d

One small bug, and four cases for the owner to decide. Places are in the glass's own pixels.

### What was tried

All of it was on the built site, in Chromium, mostly with its clock sped up.

- Fifty derbies of 2, 4 and 6 heats, with drawn flicks and reloads, against each opponent and by
  link between two browsers. The water always added up, the rows summed to the scores, each derby
  had its chosen length, and both screens of a derby by link agreed.
- The ticket's first two cases, choosing a length after the finish, and phones 390 and 320 wide.
- Window numbers out to 64 bits and past them. Links with odd lengths, huge numbers, bad escapes or
  extra parameters, and one whose length differs from the kept derby's.
- Storage that's blocked, an eleventh derby, older tabs, Back with and without the browser's cache,
  a rematch by link, and a derby that finishes behind the help or a question.

### Bug: Back undoes a change of opponent, and the computer takes the friend's turn

- **Input.** Open `/?window=42` against Drizzle, flick 30 at (200, 100), and let Drizzle answer.
  During the race, go to `/` in the same tab, which resumes the derby. Choose "A friend" for Teal,
  and press Back. The browser's back-forward cache has to be on, as it is by default.
- **The right answer.** Teal is still "A friend", and heat 2 waits at "Teal to flick", as it does
  after a reload in place of Back. README.md says that a derby is kept with who plays Teal, and that
  opening its window's address resumes it.
- **What it did.** The page came back with Drizzle as Teal. After the race, with nothing pressed,
  Drizzle flicked for Teal in heat 2. That flick was kept, with Drizzle as the opponent, so a reload
  didn't undo it. Back also missed a change to "A friend by link" that was made in another tab.

### For the owner to decide

Each of these follows a rule in README.md, and could still hurt a player. The worst is first.

1. **Looking at an old tab can wipe out later heats.** Against Drizzle on window 42, hide the tab
   during the first race. Resume at `/` in a new tab, and play on to heat 5. Then show the old tab,
   and press nothing. Its race ends, Drizzle flicks, and the eight kept flicks become three. The
   window now opens at heat 2, and nothing says so. The derby that was flicked in last is kept, but
   should the computer's flick in a tab that's out of date count? Handing Teal to the computer in an
   old tab of a derby by link does the same: five kept flicks became two.
2. **A rematch by link that opens with the same flick is called old.** Finish a derby by link that
   Amber began with Enter, Enter, which is 30 at (360, 105). Amber presses "Same window", and begins
   the same way. Teal opens that link, and gets the previous result and "That link is an old one".
   It works if Teal presses "Same window" and opens the link again, but nothing suggests that.
3. **"Same window" drops the last link without asking,** even if it hasn't been copied, so the
   friend never sees the finish. Opening the friend's previous link then lets Amber make the last
   flick again, having seen the rain.
4. **Finished derbies by link push out an unfinished one.** Flick once on window 7, and then open
   the last links of ten other derbies. Window 7 starts fresh, with no notice, while all ten
   finished ones are kept. Should a finished derby go first?
