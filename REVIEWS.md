# Reviews

## 2027-01-09, after "Let a push wait"

Places are in millimetres on the 240 cm floor. "The pair" is TICKET.md's: line A from (150, 300) to (2250, 300) and line B from (1150, 900) to (2250, 900), each from a push to a tower.

### What was tried

- The built page in Chromium, with a mouse and with an emulated finger, though not on a real phone. That took in odd text in "Wait, s", an entry that's left half done, drawing while zoomed in, Undo, "Start over" and back, two tabs, a save that's cut short, full storage, the fastest and slowest trials, and printing to one sheet and to three.
- 150 random runs with three waiting pushes, before and after taking the advice. The towers' times and the dominoes to spare all agreed with a separate model, and no suggestion overfilled the box.
- 1,200 random sessions with every tool, outside the browser. Nothing panicked, and no detour ran into dominoes, furniture or a wall.
- Up to 89 lines on the largest floor, with waits of up to 10 s. Loading or changing a wait took under a second.

### Bugs

**1. On a touch screen, a typed wait or detour is lost without a word if the finger goes straight on to the run.** Begin each of these from the pair, and don't press Enter.

| Input | The right answer, which a mouse gets | What a finger gets |
|-|-|-|
| Choose Move. Type 1.6 in B's "Wait, s". Drag B's push to (1150, 1000). | "Push after 1.60 s", and tower 2 falls at 3.32 s. | The entry is back at 0.00, the caption is "Push", and tower 2 falls at 1.72 s. Undo doesn't bring the wait back. |
| Erase A's push. With Erase still in hand, type 1.6 in B's "Wait, s", and tap line A. | B's push waits 1.60 s, and tower 2 falls at 3.28 s. | The entry is back at 0.00, and tower 2 falls at 1.68 s. |
| Tap B's grip on the timeline, and type 20 in "Detour". Tap A's grip, or the bare floor. | B has 61 dominoes. | B still has 41. |

The ticket says that the entry keeps what was typed, that a wait moves with its push, and that a finger can reach it. A number that's typed in "In the box" is kept when a finger then taps the floor.

A milder form gives a wrong headline for a while. Type 1 in B's "Wait, s", and then stretch B's clip by finger until it has 81 dominoes. The page says "Both towers fall together!" while the entry shows 1. Tap "Topple", and it's "The towers fall 1.00 s apart". With a mouse, the wait counts before the stretch begins.

### For the owner to decide

README.md allows each of these, or doesn't rule it out.

1. **The floor can be blamed for one wait, though a longer wait fits.** With a box of 900, draw lines from (350, 200) to (2150, 200), from (950, 600) to (1750, 600) and from (850, 1000) to (1750, 1000), each from a push to a tower. Give A's push a wait of 4.8 and take the advice, B +160 and C +156. Now make the wait 4.9. B's detour is cut to 132, with a notice, and the page says "There isn't room for long enough detours. Line B needs room for 31 more dominoes." Yet at 5.6 it fits detours of 180 and 176 on the same floor. Typing 4.8 again doesn't give B its detour back. It's rare: on 60 such drawings, 4 of some 10,000 steps of 0.1 s cut a detour by more than a dozen.
2. **The printout doesn't say that a push is down before its hand comes.** In "Three towers", put a push at (1340, 610) and give it a wait of 3. The screen says "A front topples it first, at 1.92 s." The paper says "Push after 3.00 s", with no warning, so someone would stand by for a push that does nothing.
3. **With a push that waits, a suggestion can use far more dominoes than it has to.** Make that wait 2. The suggestion is B +26 and C +36, which is 62. A +28 and C +10, which is 38, brings the towers together only 0.08 s later.
4. **Trying one wait on an example costs you your last run.** Draw the pair, start over with "Three towers", give its push a wait of 1, and start over with "An empty floor". After a reload, "Bring back my last run" gives the example, and the pair is gone. Nothing warned of that.
5. **Towers and pushes can overlap with no warning.** On the pair, move tower 1 to (2250, 840). The two mats overlap, and the towers are timed as if neither could touch the other. Or drop B's push on its own tower. That leaves a line of one domino, with no floor to stand on.

## 2027-01-09, a second look

This looked where the review above didn't, and its findings still stand, since the code is the same. Places and "the pair" are as above.

### What was tried

All of it was on the released page in Chromium, with a mouse or an emulated finger.

- The floor in a window that's scrolled, at five sizes. Pinching, three fingers, and tools used on and beside a detour.
- Odd text in "In the box", "Seconds", "Spacing, mm", "Floor width, cm" and "Detour". The stopwatch, playing in real time, the keys, sorting the list, and undoing 200 steps.
- 174 random sessions of 40 steps, with every tool. The towers' times, the counts, the lines that never fall, and the fronts and fallen dominoes while scrubbing all agreed with a separate model that topples one domino at a time. No detour had a gap in it. Each suggestion gave what it offered, and Redo and a reload changed nothing.
- 60 random runs that were saved by the build from before waits. Each opens with the same counts, times, shapes and advice.
- A child's scribbles, of up to 20,000 dominoes. A move of the pointer took up to 0.2 s, and letting go about a second.

### Bugs

**1. When the page is scrolled to the bottom, Erase can take away the wrong line.**

- **Input.** Use a window of 1400 by 900. On an empty floor, draw A from (150, 600) to (2250, 600), B from (450, 800) to (2250, 800) and C from (750, 1000) to (2250, 1000), each from a push to a tower. Choose Erase, and scroll to the bottom, where all three lines are still in sight. Click C at (1500, 1000), and let the mouse slip one pixel sideways while the button is down.
- **The right answer.** C is erased, as it is when the page isn't scrolled or the mouse is quite still. README.md says that an edit takes away no line that it wasn't aimed at.
- **What happened.** The floor jumped 69 pixels down at the press, and **B was erased**, though it's 20 cm from the click. C stayed, and tower 2 "never falls". Undo brings B back.

If no line is where the jump leaves the pointer, the click erases nothing. That happens to line B of the pair, in the same window, and to a finger on a tablet of 1180 by 820, where the floor jumps 90 pixels.

### For the owner to decide

README.md allows each of these, or doesn't rule it out.

1. **A slip in the "Start over" menu loses the kept run, and Undo doesn't restore it.** Draw the pair, start over with "An empty floor", reload, and draw a line. Choose "An empty floor" in place of "Bring back my last run", which is just below it, and then Undo. The line is back, but it's now the kept run too, and the pair is gone for good.
2. **A tap on bare floor can cut a line that isn't shown there.** On the pair, take the advice, and place a tower at (1850, 900). That's in the mouth of B's detour, 9 cm from any domino, and no ring shows under the pointer. B is cut in two where it was first drawn, and tower 2 never falls.
3. **A bend that real dominoes would hardly get round isn't marked.** Draw one stroke from (200, 400) through (1000, 600) to (200, 930), and end it with a tower. It turns by 144° within about three dominoes, and the tower is timed at 2.52 s with no warning.
4. **The advice says "they fall together" though a tower will stay up.** In "Three towers", place a fourth tower on its own at (300, 1050). It's listed as "never falls", but there's no warning, and just below is "With these detours they fall together".
5. **The floor is blamed while it's nearly empty, if the early line is short.** Draw from a push at (200, 600) to a fork at (1200, 600), and from there to towers at (2200, 600) and (1200, 380). The page says "There isn't room for long enough detours" and "Spread the lines out". It doesn't say that C, with 6 dominoes, is too short to have one.
6. **A refused entry doesn't say what's allowed.** A floor of 100 cm gets only "Floor width, cm: This isn't valid.", and a spacing of 12 or a wait of 11 gets the like. The ranges for the floor and the spacing are neither on the page nor in README.md.
7. **Two fingers call off a tool, but a third uses it.** In "Three towers", choose Erase, put fingers down at (1000, 610), (1200, 850) and (1100, 240), and lift them. Line B is erased. A child's hand on the screen could do that.
