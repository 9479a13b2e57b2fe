# Domino Run Timer

A page for planning a domino run in which several towers fall at the same moment, from one box of dominoes. It runs in the browser, has no server, and keeps the plan on the device. It's written in Stet, whose pages are experimental, and has been tried only in Chromium.

    stet run --watch    # serves it at http://127.0.0.1:8080
    stet release        # writes the site to site/dist

## Using it

1. **Time a trial.** Topple a short line, and enter its count, its spacing and how long it took. There's a stopwatch. Enter the size of your box and your floor too.
2. **Draw.** Drag on the floor. A stroke that starts on a line makes a fork, and one that ends on a line makes a meeting point. Place pushes and towers with their tools.
3. **Stretch.** Each line is a clip on the timeline. Drag it longer, or use the arrow keys on its grip, and the line winds through real extra dominoes. Or take the suggested detours, which are shown dotted.
4. **Scrub or play** to watch the fronts, including two that meet head on.
5. **Print** the floor and the count for every line, and build it.

Every change can be undone, and `?` lists the keys. Drawing needs a mouse, a pen or a finger.

## What it takes a run to be

The brief leaves these open, so they were decided here.

- Time goes in beats, and one domino topples the next in one beat, on bends too. A trial of 30 dominoes is 29 beats. Real dominoes vary a little.
- A front can run along a line either way. A push or a joint is one domino, which sets off every line that touches it. All pushes are given at once.
- A tower is built from the same box, falls on one beat and sets off nothing. "Together" means on the very same beat.
- Lines that cross without a joint don't set each other off. The crossing is marked as needing a bridge.
- A line's detour is limited to the clear floor beside it. If a change takes that room away, the detour is shortened, and the page says so.
- You can draw or stretch past what the box holds, and the page says how many you're short. Only suggestions are held to the box.
- Suggestions keep your own detours, unless starting afresh gets the towers closer. If they can't be brought together, the page offers the closest that it found, and says whether the box or the floor is in the way.
- The floor is twice as wide as it's deep.

## The rules that it keeps

These are proved for any run, once its drawing has been turned into counts. The claims are in site/src/rules. They're about calls that return, so they don't say that a search ends.

| Rule | What's proved | Where |
|-|-|-|
| Each domino falls at most once, from whichever front reaches it first | A joint or a tower falls just when the first front gets there. A line's domino falls at the earlier of the two fronts' arrivals, is never counted for both, and never stands up again as time goes on. | network.stet, sweep.stet |
| The counts add up exactly | The total is every line's count, plus the pushes, joints and towers. The total and the spare dominoes make up the box, or else the shortfall is the difference. A line is laid out with as many dominoes as it's counted for, detour included. | design.stet, track.stet |
| Suggested detours never need more than the box holds | The whole run with a suggestion fits the box, and the suggestion changes only detours. No detour is longer than the room that was measured for it. | advice.stet, design.stet |
| Lines that nothing would topple are marked | A line is found to stay up if it's cut off from every push, and never if a front could get to it. | marking.stet |

These are only tested:

- That a suggestion is found, and is a good one. On small generated runs with enough dominoes and room, the towers always end up together. On a small run that only forks, trying every choice does no better. Where lines meet again, a suggestion may use more dominoes than it has to.
- The geometry: turning strokes into lines and counts, measuring the room, and keeping detours evenly spaced, on the floor and clear of each other.
- Turning beats into seconds, and the count of dominoes that are down. That count and the fall times are also compared with a slow model that topples one domino at a time.
- All that the page shows and does. Page tests read back the figures, the lists, the marks, the clips and the drawn dominoes, and try interrupted drags, bad entries, a second tab and full storage.

The sound isn't tested.

    stet prove --thorough
    stet test --thorough --scripts

## The code

- site/src/rules has the plan, the geometry, the timing and the advice, with no vars or views.
- site/src/state has the saved plan with its history, the drag that's under way, and the playhead.
- site/src/views draws them, and each view's styles are beside it.

It uses Stet's look, icons, data table, zoomable frame, undo history, dialog, menus, toasts, tooltips and shortcuts. It leaves extra/panes, because the floor has a fixed shape and a divider would only add empty space round it. It leaves extra/sortable, because clips are placed by when they fall, and not put in order by hand.
