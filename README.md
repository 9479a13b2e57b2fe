# Domino Run Timer

A page for planning a domino run in which several towers fall at the same moment, from one box of dominoes. It runs in the browser, has no server, and keeps the plan on the device. It's written in Stet, whose pages are experimental, and has been tried only in Chromium.

    stet run --watch    # serves it at http://127.0.0.1:8080
    stet release        # writes the site to site/dist

## Using it

1. **Time a trial.** Topple a short line, and enter its count, its spacing and how long it took. There's a stopwatch. Enter the size of your box and your floor too.
2. **Draw.** Drag on the floor. A stroke that starts on a line makes a fork, and one that ends on a line makes a meeting point. Place pushes and towers with their tools, and drag out a rectangle with "Furniture" where the floor isn't free.
3. **Stretch.** Each line is a clip on the timeline. Drag it longer, or use the arrow keys on its grip, and the line winds through real extra dominoes. Or take the suggested detours, which are shown dotted.
4. **Let a hand wait.** Under the timeline, each push has an entry, "Wait, s". It takes 0 to 10 seconds, in hundredths, and costs no dominoes. The push is named there by its lines and its place, and is ringed on the floor while you're in its entry.
5. **Scrub or play** to watch the fronts, including two that meet head on.
6. **Print** the floor and the count for every line, and build it. Above the list are the headline about the towers, the dominoes to spare or short, and every warning. The advice is left out. Printing stands the run up again, from the browser's own menu too.

"Start over" puts the run that it replaces aside on the device, detours, waits and furniture included, unless that's an empty floor or an unchanged example. One run is kept, the latest, and "Bring back my last run" in the same menu brings it back with today's box, trial and floor. If that replaces another run of your own, the two change places. Undoing any "Start over" also puts back the run that was kept before it, if there was one, and Redo puts the replaced run aside again. If the run can't be stored, the page starts over all the same, says so, and keeps it until it's closed or reloaded.

If the saved plan can't be read, "Three towers" is shown, with a notice that stays until the next change.

What's typed in an entry counts, as a step of its own, before a mouse or a finger does anything on the floor or the timeline, and a bad number is refused then. Once a second finger is down, anywhere on the page, the first one's drag is called off, and no finger edits the run until all have lifted. With Move in hand, a pinch that begins on bare floor zooms.

From a press on the floor or the timeline until it's let go, the page gets no shorter and any notice above the floor stays, so the floor stays put however the page is scrolled.

The last 200 changes can be undone, until the page is reloaded or another tab changes the plan. `?` lists the keys.

## What it takes a run to be

The brief leaves these open, so they were decided here.

- Time goes in beats, and one domino topples the next in one beat, on bends too. A trial of 30 dominoes is 29 beats. Real dominoes vary a little.
- A front can run along a line either way. A push or a joint is one domino, which sets off every line that touches it.
- A push's hand comes its wait after the start, to the nearest beat, and half a beat rounds up. The caption gives that rounded time. The entry keeps the seconds that were typed, so a new trial can change the number of beats. The clock starts at 0, even if every push waits.
- A push that's waiting is a standing domino like any other. If a front gets there before the hand, it falls then and sets off its lines, and the hand does nothing. Its caption still gives the hand's time, and its entry says when it really falls. Each such push gets a warning, on the screen and on paper, which names it by its lines. There's none if the front and the hand come on the same beat.
- A wait is part of the run. It moves with its push, and is gone once that's erased or made a tower. Suggestions go by the waits, and never change one.
- A tower is built from the same box, falls on one beat and sets off nothing. "Together" means on the very same beat.
- Lines that cross without a joint don't set each other off. The crossing is marked as needing a bridge, and so is a line that runs over a joint, a push or a tower without ending there.
- Where two lines, as drawn, run less than one spacing apart, middle to middle, the stretch is striped and one warning names them all. So are two parts of one line that are more than four spacings apart along it. Whatever is within four spacings of a marked crossing, or of a spot where both end, is left out. Two parts of one line both end at a spot only if the line is a loop. The mark changes no count, time or suggestion.
- A detour winds over clear floor, however far from its line, and may pass its tower and come to it from another side. It turns no tighter than two spacings in radius. It keeps two spacings from towers and other dominoes, middle to middle, and one from walls, unless it's leaving a place where its line was drawn nearer. The whole of each domino keeps one spacing from furniture, or at least its middle does where the line was drawn close by.
- The floor is shared out from the drawing alone, so stretching one line never moves or shortens another's detour. The lines that need room to bring the towers together get it first, then every line gets at least what plain loops beside it would hold, and the rest is handed round. The box makes no difference. If a change takes a detour's place, the detour goes another way, or is shortened, and then the page says so.
- That's done as if no push waited, so trying a wait or a new trial moves no domino. The exception is where that sharing would keep the towers apart, and giving room first to the lines that need it with the waits brings them together. Then the floor is shared that way, which can reshape or shorten a detour.
- Furniture is part of the run. A piece is cut off at the walls, and isn't made if it's then under 5 cm either way. One that's moved keeps its size and stops at the walls. Where pieces overlap, Move and Erase take the latest.
- A line, a push or a joint is on furniture if its middle is within half a spacing of it, off a corner as off a side, and a tower is if any of its mat is. It's marked there, with one warning, which changes no count or time. A push that has no lines is called "a push".
- You can draw or stretch past what the box holds, and the page says how many you're short. Only suggestions are held to the box.
- Suggestions keep your own detours, unless they overfill the box, or starting afresh gets the towers closer. If they can't be brought together, the page offers the closest that it found, and says whether the box or the floor is in the way. It names the floor if no box would be enough, and then says which lines need how much more room, and marks them on the timeline. Room that several towers need is asked for once, on the line that they share.
- The search for detours has a limit on its effort, to keep the page quick. If it was cut short, the page says that the towers "may need up to" so many more dominoes. Otherwise no fewer would do.
- Where lines meet again, a suggestion may hold back the last tower too, to let the others catch up.
- A tool that's used on a detour acts on the nearest place on the line as it was drawn.
- A tag or a caption goes in the nearest place where it covers no domino, spot, dotted detour or other words. If there's none nearby, it goes where it covers least.
- The floor is twice as wide as it's deep.

## Limits

- Sharp bends aren't marked, unless they bring two parts of the line too close, as above. They're counted and timed like any others.
- A suggestion prefers an early finale to the fewest dominoes. It leaves the last tower's time alone when it can, and where lines meet again or lead to a push that waits, that may use more of the box than it has to.
- The keyboard doesn't draw. It can set detours and waits, take the advice and play the run, but drawing, moving, placing and erasing need a mouse, a pen or a finger.
- A detour is made of hairpins, which go out from the line and from each other, and at most one swing past each of its towers. The page takes the longest that it finds, one after another, so it doesn't find every way. Of 500 plain runs with a fork and three towers, it brings about 96% together at a spacing of 25, and 89% at 35.
- A line of under ten dominoes may have no detour. A hairpin needs a lane eight spacings wide, and may miss a gap that's only a little wider. A swing needs about seven spacings from the middle of its tower to the next line, on the usual floor. A detour never crosses a line or goes right round anything, and doesn't leave from within a spacing of furniture.
- A line keeps its share of the floor even while it's empty. So a line can't be stretched into another's share, and any change to the drawing can reshape a detour, or shorten one that was stretched beyond what the towers need.
- On a crowded floor, a line may fall back to a row of plain loops, so as to have no less room than saved runs count on. That can take floor that another line needs.
- Where lines meet again or lead to a push that waits, the room that's asked for is enough, but less might do.
- While the drawing is dragged, the floor is shared out only until its detours fit. So a detour that was stretched by hand, or is on a floor that's shared by the waits, can, rarely, take another shape or be shortened when you let go. On the largest floor, detours of thousands of dominoes make a drag about three times as slow as it was with plain loops, and letting go can take a third of a second.

## The rules that it keeps

These are proved for any drawing and any waits. The files are in site/src/rules. The proofs share some gaps:

- They start from each line's count and its *room*, which is the longest detour that the page has found for it. Working those out is only tested. A line's room can be less than the real floor would allow, and can change with a wait.
- They don't cover what's drawn or said on the screen, and don't say that a search ends or that no number overflows.
- In the advice, "together" leaves out any tower that never falls.

| Rule | What's proved | Where |
|-|-|-|
| Each domino falls at most once, from whichever front reaches it first | A joint or a tower falls just when the first front gets there. A push falls when its hand comes or a front gets there, whichever is first, and nothing falls before the first hand. A line's domino falls when the earlier front reaches it, is never counted for both, and never stands up again. A line's fronts are at just the dominoes that fall on that beat, and the clip of a line that falls ends with its last domino. | network.stet, sweep.stet, lengthening.stet |
| The hand comes to the nearest beat | Each push is timed from its own wait and today's trial. Its hand is less than half a beat early, or at most half a beat late. | supplies.stet, layout.stet |
| A wait takes no domino, and no suggestion changes one | Nothing is added to the total for a wait, and setting one leaves the drawing and the other waits alone. Taking the advice changes no wait. That a wait changes no line's count is only tested, and has an exception: if it leaves a line less room, that line's detour can be shortened. | plan.stet, design.stet, taking.stet |
| The counts add up exactly | The total is every line's count, plus the pushes, joints and towers, and each of those parts is right too. The total and the spare dominoes make up the box, or else the shortfall is the difference. A line is laid out with as many dominoes as it's counted for, detour included, and is listed once with that count. | design.stet, layout.stet, track.stet, report.stet |
| Suggested detours never need more than the box holds | The whole run with a suggestion fits the box, and the suggestion changes only detours. No detour is longer than its line's room. "Use these detours" gives the very run that was offered. | advice.stet, taking.stet, and two claims in ../state/store.stet |
| Stretching one line never moves or shortens another's detour | If only some lines' detours are changed, every other line keeps the length and the shape of its own. | taking.stet, layout.stet |
| The room that's asked for is enough | With that much more room on each line, some detours would bring the towers together, given enough dominoes. It isn't proved that less wouldn't do. That there's always such an answer is checked on every call. | shortage.stet |
| Lines that nothing would topple are marked | A line is reported as never falling if it's cut off from every push, and never if a front could get to it. The warning's lines, the timeline's mark and "Nothing topples it" are drawn from that report. | marking.stet, report.stet |
| A push that's down before its hand comes is reported | A push is reported, with the beat that it falls on, just when that's sooner than its hand's, and then a front did get there. The lines that name it are just those that end there. Wording and printing the warning are only tested. | report.stet, plan.stet |
| The headline is true | The towers are said to be all together just when there are two or more, and every one falls on the same beat. The beats that they're apart are exactly those from the first fall to the last. | verdict.stet, network.stet |
| The advice blames the right thing | If two or more towers fall, the floor or the box is blamed just when following the advice leaves them apart or the box short. It's the floor just when no detours within the lines' room could bring them together, though sharing out the floor another way might. If it's the box, that many more dominoes would be enough. That the box really is too small, and that a suggestion is made whenever one would help, are only tested. A suggestion for a run that fits the box always brings the towers closer. | advice.stet, retiming.stet, timetable.stet |
| Starting over keeps your run | If the run that's replaced counts as your own, that very run is put aside, in place of the one that was kept before. Otherwise the kept one is left alone. If a step has another run on record as kept, Undo or Redo puts that one aside, and never any other. Telling your own run from an example, recording the steps, storing a run and bringing it back are only tested. | ../state/store.stet |

These are only tested:

- **That when the page says without "up to" how many more dominoes the towers need, no fewer would do,** and that where they can't be brought together, the closest that they can come is still suggested. On small runs, whether they fork or meet again, and with or without waits, these are compared with trying every choice. On large ones, the shortfall is compared with a search that has no limit. With dozens of lines the page's search can stop early, and then the "up to" may be too high, or a suggestion may leave the towers further apart than it has to. The limit never makes it blame the floor.
- That your own detours are kept.
- That the floor is shared as if no push waited, unless another sharing brings the towers together, and that a wait is saved and moves with its push.
- That where lines only fork, no figure for room could be lower. On small runs that's compared with trying every choice.
- The geometry: turning strokes into lines and counts, sharing out the floor, and keeping detours evenly spaced, gently turned, on the floor, off the furniture, and clear of towers and each other. A slow check measures every domino against every other, on random drawings.
- That no line has less room than it had with plain loops, so that a saved run opens as it was. That's checked each time that the floor is shared out, too.
- That what's on furniture is marked and named, that no other line, push or joint is, and that tags and captions cover nothing on the examples and some plain runs.
- That every crossing is marked, that a tool lands on the nearest spot, and that an edit takes away no line that it wasn't aimed at.
- That the floor stays put under each tool, and that a stroke does the same at the bottom of the page as at the top. The page always has its scrollbar, since one that came or went would resize the floor. That was only tried by hand.
- That typing has the same effect whether a finger or a mouse goes on, and that several fingers change nothing. The fingers are emulated, so neither a real touch screen nor its keyboard has been tried.
- That lines with too little room are marked, and no others. That's compared with a slow model. Each line is looked at on every bend and every quarter of a spacing, so a stretch that's shorter than that, at the edge of what's left out, can be missed.
- That every warning about the run is on the printout, and that everything on it is standing. Passing notices, such as that a detour was shortened, aren't printed.
- That the last run of your own can be brought back, after drawn runs of menu choices, edits and reloads, and that Undo and Redo go back and forth through both it and the run on the floor.
- That lines and towers keep distinct names, and that a plan reads back as it was saved.
- Turning beats into seconds, the count of dominoes that are down, and what a line that does fall is said to set off or topple. Those last two and the fall times are compared with a slow model that topples one domino at a time.
- All that the page shows and does, which includes handing the right plan to each rule. Page tests read back the figures, the lists, the marks, the clips and the drawn dominoes, and try interrupted drags, bad entries, a second tab and full storage.

Two things are checked as the page runs: that a saved plan's lines end at real spots, its measurements and waits are in range and only its pushes wait, when it's read, and that a run's links and a timetable's demands refer to real spots, when they're made.

The sound isn't tested, and nor is how a printout is split into sheets.

    stet prove --thorough
    stet test --thorough --scripts

## The code

- site/src/rules has the plan, the geometry, the timing and the advice, with no vars or views. The advice first holds the early towers back, which is quick. If that leaves them apart, search.stet looks for better, through timetables of when each spot could fall.
- For detours, loops.stet has the shapes, ground.stet says whether one is clear, winding.stet grows one line's, and sharing.stet says which line goes when. bays.stet measures the plain loops that are each line's least.
- site/src/state has the saved plan with its history, the run that was put aside, the drag that's under way, the hold that keeps the page still under it, what's different for fingers, and the playhead.
- site/src/views draws them, and each view's styles are beside it.

It uses Stet's look, icons, data table, zoomable frame, undo history, dialog, menus, toasts, tooltips and shortcuts. It leaves extra/panes, because the floor has a fixed shape and a divider would only add empty space round it. It leaves extra/sortable, because clips are placed by when they fall, and not put in order by hand.
