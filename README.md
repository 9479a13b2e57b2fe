# Domino Run Timer

This page helps you plan a domino run in which several towers fall at the same moment, from one box of dominoes. You draw the lines, and it tells you when each tower falls, which lines to lengthen, and how many dominoes to count out. It has no server, and keeps your plan on your device.

## Start it

    stet run --watch    # serves it at http://127.0.0.1:8080
    stet release        # writes the site to site/dist

It's written in Stet, whose pages are experimental, and it has been tried only in Chromium.

## Plan a run

1. **Time a trial.** Topple a short line, and enter its count, its spacing and how long it took. There's a stopwatch. Enter the size of your box and your floor too.
2. **Draw.** Drag on the floor to draw a line. Start on another line for a fork, or end on one for a meeting point. Place a push where a hand starts the run, and a tower at each finale. Drag out "Furniture" where the floor isn't free.
3. **Hold the early towers back.** Each line is a clip on the timeline. Drag a clip longer, or use the arrow keys on its grip, and the line winds through a *detour* of extra dominoes. Or take the suggested detours, which are shown dotted. A push can also wait, which costs no dominoes.
4. **Watch it.** Press "Topple", or scrub along the timeline.
5. **Print it,** and build it.

Press `?` for a list of the keys.

### An example

A first visit opens "Three towers", with 350 dominoes in the box and a trial of 25 dominoes a second. The towers fall 1.44 s apart, and the page suggests "B +26" and "C +36". Press "Use these detours", and it says "All 3 towers fall together!"

| | Before | After |
|-|-|-|
| Dominoes in line B, which leads to tower 1 | 48 | 74 |
| Dominoes in line C, which leads to tower 3 | 38 | 74 |
| Tower 1 falls at | 2.52 s | 3.56 s |
| Tower 2 falls at | 3.56 s | 3.56 s |
| Tower 3 falls at | 2.12 s | 3.56 s |
| Dominoes to spare | 104 | 42 |

### Some words

- A *beat* is the time that one domino takes to topple the next. In the example it's 0.04 s.
- A *front* is the place where dominoes are falling, as it travels along a line.
- A *spot* is a place where lines end. It's a push, a tower or a *joint*, which is a fork, a meeting point or a loose end.
- A line's *room* is the longest detour that the page has found floor for.

## What's proved

These rules must always hold, and they're proved for any drawing and any waits. The files are in site/src/rules, unless they're marked as in state/.

- **Each domino falls at most once, when the first front reaches it.** A push falls at its hand or its first front, whichever is sooner, and nothing falls before the first hand. A line's fronts are at just the dominoes that fall on that beat, and its clip ends with its last domino. (network, sweep, lengthening)
- **The counts add up exactly.** The total is the lines, pushes, joints and towers, and each part is right. The box less the total is what's spare or short. Each line is laid out with as many dominoes as it's counted for, and is listed once. (design, layout, track, report)
- **Suggested detours never need more than the box holds.** A suggestion changes only detours, keeps each within its line's room, and gives the very run that was offered. If the run already fits the box, it brings the towers closer. (advice, taking, state/edits)
- **Lines that nothing would topple are reported.** A line that's cut off from every push is reported, and one that a front could reach never is. (marking, report)
- **The headline is true.** The towers are "all together" just when there are two or more and every one falls on the same beat. The time apart is from the first fall to the last. (verdict, network)
- **The advice blames the right thing.** If two or more towers fall, something is blamed just when following the advice leaves them apart or the box short. That's the floor just when no detours within the lines' room would do, and then the extra room that's asked for is enough. If it's the box, the extra dominoes that are asked for are enough. (advice, retiming, timetable, shortage)
- **Stretching one line never moves or shortens another's detour.** (taking, layout)
- **A hand comes on the nearest beat to its wait,** by today's trial, and half a beat rounds up. Nothing is added to the total for a wait, and setting one leaves the drawing and the other waits alone. (supplies, layout, plan, design)
- **A push is reported as toppled first just when a front gets there before its hand.** The lines that name it are just those that end there. (report, plan)
- **Starting over puts your own run aside,** and otherwise leaves the kept run alone. If a step has another run on record as kept, Undo and Redo put that one aside, and never any other. (state/kept, state/history)

The proofs start from each line's count and room, and working those out is only tested. They don't cover what's drawn or said on the screen, and don't say that a search ends or that no number overflows.

A few things are checked as the page runs. A saved plan is read only if its lines end at real spots, its numbers are in range and only its pushes wait. Links and timetables have to refer to real spots. Whenever the floor is shared out in full, every line is checked to have its guaranteed room, which is explained below. That more room could bring the towers together is checked whenever it's asked for.

## What's only tested

- **The geometry** turns strokes into lines and counts, and shares out the floor. A slow check measures every domino of every detour against every other, on random drawings.
- **The advice is the best there is.** That means that the box is blamed only if it's too small, that no fewer dominoes would do unless the page says "up to", that the closest detours are suggested, and that your own are kept. Where lines only fork, no less room would do either. Small runs are compared with trying every choice, and large ones with a search that has no limit.
- **Finding crossings, furniture that's in the way and lines that are too close** is tested on random drawings, against slow checks.
- **The fall times,** the count of dominoes that are down, and what each line sets off are compared with a model that topples one domino at a time.
- **Editing and saving** are tested with random sessions. An edit takes away no line that it wasn't aimed at, names stay distinct, and a plan reads back as it was saved. Telling your own run from an example, recording steps for Undo, storing a run and bringing it back are only tested too.
- **Everything that the page shows and does** is read back by page tests. That includes handing the right plan to each proved rule, and turning beats into seconds. The fine points below are only tested too, unless they're listed as proved.

Fingers are only emulated, so no real touch screen or its keyboard has been tried. The sound isn't tested, and nor is how a printout is split into sheets. The scrollbar was only tried by hand.

    stet prove --thorough
    stet test --thorough --scripts

## The fine points

SPEC.md leaves these open, so they were decided here.

### Entries

| Entry | It takes | On a first visit |
|-|-|-|
| In the box | 1 to 99,999 | 350 |
| In each tower | 0 to 999 | 9 |
| Floor width, cm | 120 to 600 | 240 |
| Spacing, mm | 15 to 60 | 25 |
| Dominoes in trial | 5 to 999 | 30 |
| Seconds | 0.1 to 99, in hundredths | 1.16 |
| Wait, s | 0 to 10, in hundredths | 0 |
| Detour | 0 to the line's room | 0 |

Anything else is refused, and the run keeps its last good value. Only "Detour" takes a whole number that's out of range, as the nearer end. The floor is twice as wide as it's deep.

### Timing

- Every domino takes one beat, on bends too, so a trial of 30 dominoes is 29 beats. Real dominoes vary a little. The clock starts at 0, even if every push waits.
- A front can run along a line either way. A push or a joint is one domino, which sets off every line that touches it. Lines that only cross don't set each other off.
- A tower is built from the same box, falls on one beat and sets off nothing.
- A push's entry keeps the seconds that were typed, and its caption gives them to the nearest beat. The entry names the push by its lines and its place, and rings it on the floor while you're in it. A wait moves with its push, and is gone once that's erased or made a tower.
- If a front gets to a push first, the push falls then and the hand does nothing. Its caption still gives the hand's time, and a note by its entry says when it really falls.

### Detours

- A detour winds over any clear floor, and may pass its tower and come to it from another side. It turns no tighter than two spacings in radius.
- It keeps two spacings from towers and other dominoes, middle to middle, and one from walls, unless it's leaving a place where its line was drawn nearer. Each domino keeps one spacing from furniture, or at least its middle does where the line was drawn close by.
- The floor is shared out from the drawing alone, whatever the box holds. The lines that need room to bring the towers together get it first. Then every line gets its guaranteed room, and the rest is handed round.
- A line's *guaranteed room* is what a simple row of bulges beside it would hold. Older saved runs count on that, so it must never shrink.
- The floor is shared as if no push waited, so a new wait or trial moves no domino. The exception is where only sharing it by the waits brings the towers together.
- If a change takes a detour's place, the detour goes another way. If it has to be shortened, the page says so.

### Advice

- You can draw or stretch past what the box holds, and the page says how many you're short.
- Suggestions go by the waits. They keep your own detours, unless those overfill the box or starting afresh gets the towers closer. Where lines meet again, they may hold back the last tower too.
- If the towers can't be brought together, the page offers the closest that it found, and blames the floor if no box would be enough. It then names the lines that lack room, and marks them on the timeline. Room that several towers need is asked for once, on the line that they share.

### Warnings

The screen and the printout have the same warnings, in this order. None of them changes a count, a time or a suggestion.

1. Nothing topples a line.
2. A line needs a bridge, because it crosses a line or runs over a spot without ending there.
3. Two lines, as drawn, run less than one spacing apart, middle to middle, or so do two parts of one line that are more than four spacings apart along it. The stretch is striped. Whatever is within four spacings of a crossing, or of a spot where both end, is left out. Two parts of one line both end at a spot only if the line is a ring.
4. Furniture is within half a spacing of the middle of a line, a push or a joint, or is under any of a tower's mat. A push that has no lines is called "a push".
5. A front topples a push before its hand comes. There's no warning if both come on the same beat.

### Drawing and dragging

- A tool lands on the nearest spot within its reach. On a detour, it acts on the nearest place on the line as it was drawn. A new line or tower takes the first name that's free.
- Furniture is cut off at the walls, and isn't made if it's then under 5 cm either way. A piece that's moved keeps its size and stops at the walls. Where pieces overlap, Move and Erase take the latest.
- A tag or a caption goes in the nearest place where it covers no domino, spot, dotted detour or other words, or else where it covers least.
- During a drag, the page shows what letting go would do, except that the advice and the entries for waits stay as they were.
- What's typed in an entry counts, as a step of its own, or is refused, before a mouse or a finger does anything on the floor or the timeline.
- A second finger anywhere on the page calls off the first one's drag, and no finger edits the run until all have lifted. With Move in hand, a pinch that begins on bare floor zooms.
- The floor stays put from a press on it or the timeline until that's let go. So the page gets no shorter meanwhile, any notice above the floor stays, and there's always a scrollbar.

### Saving and printing

- The last 200 changes can be undone, until the page is reloaded or another tab changes the plan.
- If the saved plan can't be read, "Three towers" is shown, with a notice that stays until the next change.
- "Start over" keeps the run that it replaces, with its detours, waits and furniture, unless that's an empty floor or an unchanged example. Only the latest is kept. If it can't be stored, the page starts over all the same, says so, and keeps it until it's closed or reloaded.
- "Bring back my last run", in the same menu, brings it back with today's box, trial and floor. If that replaces another run of your own, the two change places. Undoing any "Start over" puts back the run that was kept before, if there was one, and Redo replaces it again.
- Printing stands the run up, from the browser's own menu too. The printout has the floor, the headline, the dominoes to spare or short, the warnings and then each line's count. It leaves out the advice and any passing notice.

## Limits

**The advice**

- Its search has a limit, to keep the page quick. With dozens of lines it can stop early. The page then says that the towers "may need up to" so many more dominoes, and may leave them further apart than it has to. That never makes it blame the floor.
- It prefers an early finale to the fewest dominoes. Where lines meet again or lead to a push that waits, it may use more of the box, or ask for more room, than it has to.
- Its "they fall together" leaves out a tower that never falls.
- Rarely, the floor is blamed for one wait, though a longer one fits.
- A line of under ten dominoes may be too short for a detour, and that's reported as a lack of room.

**Detours**

- A detour is made of hairpins, and at most one swing past each of its towers. The page doesn't find every way, so a line's room can be less than the real floor allows. Of 500 plain runs with a fork and three towers, it brings about 96% together at a spacing of 25, and 89% at 35.
- A hairpin needs a lane eight spacings wide, and may miss one that's only a little wider. A swing needs about seven spacings from the middle of its tower to the next line, on the usual floor. A detour never crosses a line or goes right round anything, and doesn't leave from within a spacing of furniture.
- A line keeps its share of the floor even while it's empty, so no other can be stretched into it. On a crowded floor it may fall back to its row of bulges, which can take floor that another line needs.
- During a drag, the floor is shared out only until the detours fit. So, rarely, one takes another shape or is shortened when you let go. On the largest floor, detours of thousands of dominoes slow a drag, and letting go can take a third of a second.
- A tower that's placed in the mouth of a detour cuts the line where it was drawn.

**The rest**

- Towers that overlap each other or a push aren't marked. Nor are sharp bends, unless they bring two parts of the line too close. A stretch with too little room can be missed if it's under a quarter of a spacing long.
- An example with one change counts as your own run, and takes the kept run's place.
- A refused entry doesn't say what's allowed.
- The keyboard can set detours and waits, take the advice and play the run. Drawing, moving, placing and erasing need a mouse, a pen or a finger.

## The code

- site/src/rules has the plan, the geometry, the timing and the advice, with no vars or views. For detours, begin with track.stet, which says why there are two kinds, and then read sharing.stet. For the advice, begin with advice.stet.
- site/src/state has what the page remembers. Everything in shown.stet follows a drag, and nothing in saved.stet does. Changes go through edits.stet, and pointers.stet leads to the rules for a mouse and fingers.
- site/src/views draws it all, and each view's styles are beside it.
- The page tests are in site/src, and share helpers.tests. The tests of a rule are beside it, and rules/sketches.tests has the drawings that both kinds use.

The page uses Stet's look, icons, data table, zoomable frame, undo history, dialog, menus, toasts, tooltips and shortcuts. It leaves extra/panes, because the floor has a fixed shape and a divider would only add empty space round it. It leaves extra/sortable, because clips are placed by when they fall, and not put in order by hand.
