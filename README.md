# The Raindrop Derby

The Raindrop Derby is a game for two. You flick a drop onto a misted window, and watch it swallow
beads, swerve along wet trails and race a rival's to the sill. You can play the computer, a friend
on the same screen, or a friend who swaps links with you.

It's a web page with no server. It's written in Stet from [a short brief](SPEC.md), and is drawn on
a 2D canvas.

## Starting it

Run this, which needs Node 22.15 or later, and open <http://127.0.0.1:8080>.

    stet run --watch

To put the page on a host, run `stet release`, which writes the site to site/dist.

## Playing a derby

The two players are Amber and Teal. You're Amber, and "Teal is played by" chooses your opponent. A
derby is six heats, or two or four if you choose that under "Heats".

In each heat, both players pick a size and click or tap above the dotted line. A preview shows what
the drop would weigh and how it would set off, for as long as it keeps its color. Then a shower
begins, and the drops race. A drop that comes down over a cup scores its water times the cup's
number, and the most points win. On a keyboard, the arrows aim, by a pixel at a time with Shift, `+`
and `-` set the size, and Enter flicks.

To see how a derby ends, open this link, which holds all four flicks of a short one.

    http://127.0.0.1:8080/?window=42&heats=2&flicks=20000.10000.30-50000.10000.35-30000.15000.25-42000.8000.40

The page runs the last race, and then says "Amber wins, 258 to 96" over this table. A star marks
whoever was first to the sill.

| Heat | Amber | Teal |
|-|-|-|
| 1 | 106 × 1 = 106 ★ | Missed |
| 2 | 152 × 1 = 152 ★ | 96 × 1 = 96 |

## The rules

### What must always hold

The first four of these come from the brief. Every other rule in this file was decided here.

- Water is counted in whole units, and merging or leaving a trail never changes the total.
- When rival drops merge, the larger one's owner takes the result, and equal drops turn neutral.
- A drop moves only when its weight overcomes its grip.
- Colored drops score for the water that they bring to the marked spots on the sill.
- A pointer flicks only by a lone press that began above the dotted line, and the drop lands where
  the picture showed the aim.
- A derby ends after just the number of heats that was chosen for it, even if it's reloaded or sent
  by link.
- A link or a kept derby that gives no length has six heats, and a link to six heats gives none.
- The same window and flicks give exactly the same derby, whether it's played on one screen or by
  swapping links, and however often it's reloaded.
- No link, and nothing in storage, can give a derby that the rules don't allow.
- A reload never takes back a kept flick, a person's or the computer's, or scores water twice.
- Unless you agree, no link takes back or changes a kept flick, adds one in your color, or changes
  a kept derby's length.
- Unless you agree, a tab that's out of date never takes back or changes a kept flick, or undoes a
  change of opponent.

### The water

- Any whole number names a window, even 0 or -4. A link such as `/?window=42` always gives the same
  beads, rain and cups.
- Dry glass holds 30 units and a wet trail holds 20. A light drop may slip off a trail at a sharp
  bend. A drop that doesn't get home stays for the next heat.
- During a shower, mist adds up to 15 to a colored drop that's clinging. It feeds them all at once,
  so two equal rivals that it brings together are still equal.
- Neutral water is nobody's rival, so a colored drop of any size dyes it.
- A merged drop is where the larger one was, whatever their colors. So a smaller bead tugs at a
  running drop and doesn't shift one that's clinging, but a larger bead draws the drop to itself.
  That is merging, not running, so it can shift a drop that's too light to run. Of two equal drops,
  the one that was run into keeps its place.
- Drops merge two at a time, so the order can decide the owner. A drop that touches several merges
  with the nearest, middle to middle, and the result then merges with the nearest that it touches.
  So a drop that swallows a bead first can take a rival that was its equal.
- Where that leaves the order open, the older drop goes first: of two that are equally near, of
  those that the mist feeds, and of those that run on one tick. Those are set down one at a time,
  and each meets only the drops that are already down. A merged drop is as old as the one whose
  place it keeps.

### Flicks and heats

- A flick is 5 to 40 units, from a dropper that starts with 40. It gains 20 after each heat, and 10
  more for the first colored drop to the sill. There's no refill or prize after the last heat.
- The players take turns to flick first. The second has to aim 60 pixels clear of the first, or it
  could simply take that drop before there was a race. The 60 pixels apply to the aim, so a flick
  that beads draw into the rival is a fair trick shot.
- A heat's summary and its row in the result say "Taken" if a player brought nothing home, and the
  rival took a drop of theirs in that heat, whether at a flick or in the race. A tie isn't a taking,
  and a drop that missed the cups did come home.
- A short derby is played just as the first heats of a long one on that window.
- On each of the computer's turns, Drizzle tries 3 flicks and Downpour tries 30. It plays one that
  it rates at least as high as every other, and in the last heat it saves nothing for later.

### Choosing the heats and the opponent

- "Heats" starts at 6, and can be changed until the first flick, which changes nothing on the glass.
  From then until the derby is over, it shows that derby's length, even if it was resumed or came by
  link.
- The opponent can be changed in the middle of a derby. If Amber hands Teal over in a derby by link,
  it's no longer by link. Teal's screen has no choice of opponent.
- A choice that's made once a derby is over is for the next one. Teal's screen can choose the next
  one's heats too.
- Both choices outlast a reload only as part of a kept derby.

### Presses

- A press flicks only if it began above the dotted line, and no other finger or pointer was on the
  glass at any time before it was let go. It can be dragged to aim, and flicks where it's let go.
- A swipe that begins below the line scrolls the page. Any other press there is out of range,
  wherever it's let go. Two fingers on the glass don't zoom.
- A double click or tap that dismisses a box or a notice flicks nothing. That's a second press
  within half a second, and 40 of the screen's pixels, of the first.
- If the browser's graphics restart, the glass is painted afresh as soon as they're back, and the
  derby goes on meanwhile. While the glass is blank, a press flicks nothing.

### Coming back to a derby

- The browser keeps each window's derby from its first flick, with its length and who plays Teal. It
  keeps the ten that were flicked in last, and forgets one that's finished or abandoned. A derby by
  link is kept with this screen's color, even once it's finished.
- What's kept is the flicks, which are played through the rules again. So a change to the rules or
  to the rain would change the derbies that are kept, and those in links.
- The address always names the window in play, and adds no steps to Back.
- Opening a window's address resumes its derby, or starts it fresh if none is kept. An address with
  no window, or a nonsense one, resumes the latest, or else starts a new window.
- The glass, cups, heat, turn, scores, stars and droppers come back as they were. The commentary and
  the chosen size don't. Earlier heats aren't shown or sounded again. A race that was under way runs
  again from its start, and the page is silent until something is pressed.
- If what's kept can't be read, or couldn't have been played by the rules, it's forgotten, the
  window starts fresh and the page says so. One that can't be read counts as the oldest.
- The browser asks before leaving only when the derby couldn't be kept, as when storage is full.
  Play goes on, and each flick tries to keep all of it again.

### Playing by link

Choose "A friend by link", and this screen plays Amber alone. When the friend is to flick, the glass
takes no flick, and the page offers a link to send. The result offers the last one.

A link such as `/?window=42&flicks=20000.10000.30-50000.10000.35` has the window and every flick so
far, oldest first, as x, y and size. Places are in hundredths of the glass's pixels. A short derby's
link has its length too, as in `/?window=42&heats=2&flicks=20000.10000.30`, and `heats` means
nothing without `flicks`.

What a link does depends on the derby that's kept for its window. The first row that fits applies.

| If | Then |
|-|-|
| It names no window, its `heats` isn't 2, 4 or 6, or its flicks are empty, unreadable or against the rules | The page says that it's damaged, and opens as if it had no `flicks` |
| No derby is kept, or none that can be brought back | It's taken. This screen plays whoever flicks next, or Teal if it's over |
| The kept derby has the same length, and begins with all its flicks | That resumes. If it has more, the page says that the link is an old one |
| The kept derby has the same length and is by link, and it only adds flicks of the friend's color | It's taken, and this screen keeps its color |
| Anything else | The page asks, and the kept derby stands still meanwhile. "Use the link" takes it as if nothing were kept, and any other answer changes nothing |

- A taken link is kept whole at once, and counts as the latest flick. So, as a flick would, it can
  push the oldest of ten other derbies out.
- If this browser hasn't seen the end of the link's latest race, that's shown from its start, with
  the heat's commentary and summary. Any flick after it lands only then. A reload meanwhile goes
  straight to that flick, or shows the race again if there's none.
- Whatever becomes of the link, the address goes back to naming only the window.

### Starting again

- "New derby", "Play again" and "New window" start on a new window, which is never one that has a
  derby kept. The result's "Same window" starts on this one. All four keep the choice of heats and
  of opponent, and in the new derby this screen is Amber.
- Starting on a new window asks first if it would abandon a derby that's under way. It leaves a
  derby by link kept, so it asks about one of those only if it couldn't be kept.
- "Same window" forgets a derby by link. On Amber's screen it first asks, and says that the last
  link will be lost, unless "Copy link" has copied that link since the page was opened. Declining
  changes nothing. Teal's screen isn't asked, since Amber has seen the finish.

### Several tabs

A tab is out of date once another page has kept a flick, taken a link or kept a change of opponent
on its window.

- It catches up when it's next shown, by Back too, and always before a person or the computer flicks
  in it. So a tab that stays in view can go on showing the old glass.
- It then shows the kept derby as a reload would, with a notice that the derby went on in another
  tab. A flick that was aimed at the old glass isn't made, and a question about leaving the old
  derby is withdrawn.
- It also catches up at "Same window", at "Copy link", which then copies nothing, and at a choice of
  opponent. The choice applies to the kept derby, unless this screen is Teal's there.
- Finishing or abandoning its derby doesn't forget the kept one.
- If nothing that can be brought back is kept for its window any more, it plays on, and its next
  flick keeps its own derby. Back starts that window fresh.

## Limits

- Nothing can stop a friend from trying out flicks in another browser, and so seeing the rain to
  come, before they send one. Play by link with someone you trust.
- A browser has no lock on its storage, so two tabs that flick within a few milliseconds can't see
  each other. One of the two flicks is kept, and the other tab is then out of date.
- A rematch by link that opens with the same flick is called old, until Teal presses "Same window"
  and opens it again.
- Finished derbies by link count among the ten, and can push out an unfinished one.
- Teal can't give up a derby by link, so its window can't be started afresh, and `/` may go back to
  it.
- Stet's pages are experimental, and this one has been tried only in Chromium.

## What's proved

`stet prove` shows the rules below for every derby, whether it's new, kept or sent by link. The
claims are nearly all in site/src/rules. A tick is one step of a race, a sixtieth of a second.

Two gaps apply throughout.

- The proofs are about the rules, and not the page. It's only tested that the page gives the rules
  the flick and the length that were chosen, and shows what they answer. Whatever goes through the
  browser's storage or the address, such as the window's number and who plays Teal, is only tested
  too.
- They hold for each step that finishes. An overflow would stop a step with an error, and it isn't
  proved that there's never one.

The rules:

- **Water.** Every unit that has landed is in a drop, in a trail or on the sill. Only flicks and
  showers add any, and a flick adds just its size.
- **Showers.** Each lasts 300 ticks. Every fifth tick brings 1 to 20 units of rain. Every twentieth
  gives each clinging colored drop a unit of mist, before it can meet another drop. Where the rain
  lands is only tested.
- **Colors.** A derby starts with only clear drops, and rain and mist are clear. A flick lands where
  it was aimed, in its player's color. After that, color changes only when touching drops merge, and
  the merged drop has the owner and the place that "The rules" give. So a player with no drop on the
  glass gets one only by flicking, and a player's water loses its color only by meeting a rival's
  drop that's at least as large.
- **Merging.** No two drops are ever left touching. A flicked drop merges with the nearest first, or
  with the older of two that are equally near. In a race, that's proved of one drop at a time. That
  the oldest drop goes first is only tested.
- **Movement.** On each tick, once its rain and mist have landed, every drop that outweighs its grip
  runs down. No other drop moves except by merging, and nothing runs between races. A light drop
  keeps its place, water and owner until other water meets it. A drop is home just when it reaches
  the sill.
- **Grip.** A trail is a chain of marks, each of one unit. The grip is 20 within 7 pixels of the
  next mark down, or of the way from one mark to the next, and otherwise 30. That this covers
  everywhere a drop has run is only tested.
- **Steering.** Swallowing a smaller bead never leans a drop away from it. It leans the drop toward
  a bead that's well to the side and has at least a hundredth of its water. A drop never slides
  against its lean, unless the frame pushes it. It aims for the nearest trail just ahead, if that's
  1 to 26 pixels to the side. On dry glass, it leaves a mark of its own water at each step of its
  trail. Each of these is proved by itself. That a race puts them together, a drop's speed, how far
  it veers, and that it does turn and join the trail are only tested.
- **Scores.** A score rises by just the water that the player's drops bring to the sill, times the
  number of the cup under each. No more water is credited than has reached the sill. The first
  colored drops home win the heat's race, and whoever has more points wins the derby. The cups'
  sizes, numbers and places, and the scores heat by heat, are only tested.
- **Takings.** A player counts as taken in a heat just when a drop of theirs met a larger one of the
  rival's in that heat, at a flick or in the race.
- **Flicks.** A flick is accepted just when it's that player's turn, it's 5 to 40 units that their
  dropper holds, and it's aimed inside the frame and above the dotted line. A heat's second flick
  also has to be aimed at least 60 pixels from where the first drop settled. A flick takes just its
  size from the dropper, and one that's refused changes nothing. Whoever's turn it is can afford
  one.
- **Heats.** Amber leads the odd heats and Teal the even ones. Every race ends, and does so just
  when its shower is over and every drop is at rest. The droppers are then refilled as "The rules"
  say, and the glass carries over. That a race takes under a minute is only tested.
- **Length.** A derby keeps the length that it began with, and finishes just when that many heats
  are over, with no refill after the last. With the same window and flicks, a short derby plays just
  as the first heats of a long one. How the commentary and the computer treat the last heat is only
  tested.
- **Coming back.** A derby records each flick that it accepts. One that's brought back from such a
  record has just that window, length and flicks, and the rules have accepted every flick again. A
  race that was under way is at its start. That a fair derby does come back, just as it was, and
  ends the same, is only tested.
- **Reading a link.** If a link that a derby wrote is accepted, it gives just that derby's length
  and flicks. That a fair link is accepted, and that both screens then show the same derby, are only
  tested.
- **Taking a link.** A link counts as old just when the kept derby has the same length, begins with
  all its flicks and has more. It follows just when the kept derby is by link and has the same
  length, and the link only adds flicks of the friend's color. This screen then keeps its color. The
  page takes a link only if it follows, or nothing is kept, or a question was answered yes. That
  last proof is the only one about the page, and rests on Stet's experimental model of pages. It's
  only tested that the page compares the link with the right derby, and then keeps and plays all of
  it.
- **Sides.** This screen is Teal only in a derby by link. The name that a kept derby gives its
  opponent and color stands for just that pair. That the name is written and read is only tested.
- **The computer.** Any flick that it thinks of is allowed. It checks each aim as it plays, and
  picks again until one passes. Of the flicks that it has rated, it chooses one that's rated at
  least as high as every other. The ratings, how many flicks it tries, and that it plays its choice
  are only tested.

## What's only tested

These are tested and not proved, as is whatever the list above says is only tested.

- A pane gives the same drops and trails as a plain model of the rules, in crowded, generated play.
  The model covers the order of runners and of the mist, and borrows the real steering.
- The preview matches the drop that lands, and the computer does better by thinking than by
  guessing. Neither is told of the rain to come.
- The page passes the rules the flick that was meant, and shows what they answer. Its tests play by
  mouse, touch and keys, and read back the scores, the result, the water's account, and the colors
  of drops, trails and cups on the canvas.
- The rule of presses is tried with generated gestures of a mouse and three fingers, scrolling on a
  phone, and double clicks on each kind of box. Fingers were only emulated.
- Keeping derbies is tried with reloads in every phase, more than ten windows, storage that's full
  or damaged, the address and Back.
- Several tabs are tried with generated play in two pages, each way of catching up, and three tabs
  against a plain model of what's kept.
- Playing by link is tried with a whole derby between two browsers, the turn that takes no flick,
  and links that are old, damaged or asked about, among several tabs and with storage full.
- Each way of starting again is tried, along with when it asks first.
- The choice of heats is tried for when it can be changed, each length's result, short derbies that
  are reloaded or sent by link, and whether it fits on a phone.
- The example under "Playing a derby" and the three limits about kept derbies by link are tests.
- The scripts under "Running the checks" each try one thing on the built site.

The splashes and scenery were only looked at. Which notes ring is partly tested, but nobody has
listened to them.

## Where things are

The code is in site/src. The game's rules are plain functions on whole numbers, and the rest is the
page.

| File | What it does |
|-|-|
| rules/ | It has the water, the derby, links, replays and the computer's play |
| rules/laws.stet | It defines the terms that the claims about drops are written in, and never runs |
| game.stet | It holds the derby that's on the screen, which only its `show` replaces |
| opponent.stet | It says who this screen plays against, and in which color |
| opening.stet, address.stet | One reads the address and the shelf as the page opens, and the other rewrites the address |
| incoming.stet | It takes or refuses the link that the page was opened with, and lands its flicks |
| shelf.stet | It keeps derbies in the browser, and says whether a tab is out of date |
| tabs.stet | It catches up with another tab |
| starting.stet | It starts again, and asks first if that would lose something |
| turns.stet, thinking.stet | One says who may flick and makes the flick, and the other thinks for the computer |
| clock.stet | It runs each race and the rest after it |
| presses.stet, keys.stet | They decide what a press or a key does |
| aiming.stet | It holds the aim and its preview |
| news.stet, feed.stet | They pass events on to the splashes, the sounds and the commentary |
| commentary.stet, words.stet, notes.stet, sound.stet | They have what the page says and plays |
| painting.stet, picture/ | They paint the canvas at every frame |
| app.stet and the `_view` files | They have the markup |

A file's tests are beside it, in a .tests file of the same name. Those that span several files are
filed by subject, in reload.tests, length.tests, last_link.tests and limits.tests. The tests share
their steps in helpers.tests, their links and kept derbies in samples.tests, and their flicks and
drops in rules/fixtures.tests.

The page uses Stet's look, icons, dialog, toasts, shortcuts and data table. Derbies go straight into
`Storage`, since a `storage.slot` has one fixed key and `storage.records` saves only a moment later.
The folder saved/ records their form, and `stet accept` updates it.

## Running the checks

The page's tests need Chromium, and the scripts need Python 3 too. A change has to pass the first
two of these commands, which take about ten minutes.

    stet prove --thorough
    stet test --thorough --scripts     # every test, and the scripts in test/
    stet test site/src/shelf.tests     # just one file's tests

To run one script, build the site and name it in `SITE`. That's the only way to run the one in
slow/, which takes about a minute.

    stet build
    SITE=site/tmp/site test/longest_link.py
    SITE=site/tmp/site slow/graphics_restart.py

| Script | What it checks |
|-|-|
| test/focus_ring.py | The focus ring follows the frame, and is easy to see |
| test/heat_numbers.py | The result's heat numbers stand apart from the sums |
| test/longest_link.py | The longest link opens, and a far longer one is refused |
| test/lost_canvas.py | The glass survives losing any canvas, and takes no flick while it's blank |
| test/refused_copy.py | A copy that the browser refuses doesn't count as copying the last link |
| test/resumed_sound.py | A resumed race stores up no notes |
| slow/graphics_restart.py | The glass survives a real restart of the browser's graphics |

The scripts share their browser in test/chromium.py, their steps in test/glass.py and their derbies
in test/samples.py.
