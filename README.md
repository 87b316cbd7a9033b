# The Raindrop Derby

Flick a drop onto a misted window, and watch it swallow beads, swerve along wet trails and race a
rival's to the sill. Play the computer, or a friend on the same screen.

It's a web page written in Stet, and drawn on a 2D canvas. Stet's pages are experimental, and this
one has been tried only in Chromium.

    stet run --watch    # serves it at http://127.0.0.1:8080, with Node 22.15 or later
    stet test           # the page's tests need Chromium
    stet prove
    stet release        # writes the site to site/dist

## How to play

A derby is six heats. In each, both players pick a size and click or tap above the dotted line. A
preview shows what the drop would weigh and how it would set off. Then a shower begins, and the
drops race. A drop that comes down over a cup scores its water times the cup's number, and the most
points win. On a keyboard, the arrows aim, `+` and `-` set the size, and Enter flicks.

A link such as `/?window=42` always gives the same beads, rain and cups. A reload starts a new derby.

## The rules

These come from [the brief](SPEC.md).

- Water is counted in whole units, and merging or leaving a trail never changes the total.
- When rival drops merge, the larger one's owner takes the result, and equal drops turn neutral.
- A drop moves only when its weight overcomes its grip.
- Colored drops score for the water that they bring to the marked spots on the sill.

These were decided here, where the brief is silent.

- Neutral water is nobody's rival, so a colored drop of any size dyes it.
- Dry glass holds 30 units and a wet trail holds 20. During a shower, mist adds up to 15 to a
  colored drop that's clinging. A drop that doesn't get home stays for the next heat.
- A merged drop is where the larger one was, whatever their colors. So a smaller bead tugs at a
  running drop and doesn't shift one that's clinging, but a larger bead draws the drop to itself.
  Of two equal drops, the one that was run into keeps its place.
- Drops merge two at a time, so the order can decide the owner. A drop that touches several merges
  with the nearest, middle to middle, and the result then merges with the nearest that it touches.
  So a drop that swallows a bead first can take a rival that was its equal.
- Where that leaves the order open, the older drop goes first: of two that are equally near, of
  those that the mist feeds, and of those that run on one tick. Runners are set down one at a time,
  and each meets only the drops that are already down. A merged drop is as old as the one whose
  place it keeps.
- A flick is 5 to 40 units, from a dropper that starts with 40. It gains 20 after each heat, and 10
  more for the first colored drop to the sill.
- The players take turns to flick first. The second has to land 60 pixels clear of the first, or it
  could take that drop before there was a race.

## What's proved

`stet prove` shows these for every call that returns. The claims are in site/src/rules.

- Every unit that has landed is in a drop, in a trail or on the sill. A landing adds just its own
  water, and a tick of movement adds none.
- Merging two drops adds their water and gives the owner that the rules above say, whichever ran
  into the other. Nobody loses a drop in a merger, except to a rival's that's at least as large.
- After a tick, each drop is where it was, unless it weighed more than its grip. Sliding a drop that
  does weigh more always takes it downward. A landing moves no drop that was already there, though
  it may swallow some.
- On each tick, a player's score rises by just the water that their drops brought to the sill, times
  the worth of the cup under each. No more water is ever credited than has reached the sill. The
  winner is whoever has more points.
- A flick is accepted exactly when it's that player's turn, its size is allowed, and it's in range
  and clear of the other. It moves just that much from their dropper to the glass, and a dropper
  never goes below zero. A flick that's refused changes nothing.

## What's only tested

- Which drops touch, and that all of those are merged.
- Which glass is wet, and so which grip applies. That no two drops share an id, which the proof
  about movement uses to follow them.
- Veering toward beads, following trails, the rain and the mist.
- The range and the 60 pixels, the order of turns, the refills, who was first, and that heats end.
- The preview and the computer's play. Neither is told of the rain to come.
- The page. Its tests play by mouse, touch and keys, and read back the scores, the result, the
  water's account, and the colors of drops, trails and cups on the canvas.

The splashes and scenery were only looked at. Which notes ring is partly tested, but nobody has
listened to them.

## The code

| In site/src | |
|-|-|
| rules/ | The water, the derby and the computer's play, as plain functions on whole numbers |
| picture/ | Painting on the canvas |
| game.stet, aiming.stet, keys.stet | The derby that's being played, its clock and its input |
| news.stet, feed.stet | Events, on their way to the splashes, the sounds and the commentary |
| app.stet and the `_view` files | The markup |

The page uses Stet's look, icons, dialog, toasts, shortcuts and data table.
