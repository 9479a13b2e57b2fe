# Reviews

## 2027-01-09, after "Let a push wait"

Places are in millimetres on the 240 cm floor. "The pair" is TICKET.md's: line A from (150, 300) to (2250, 300) and line B from (1150, 900) to (2250, 900), each from a push to a tower.

### What was tried

- The built page in Chromium, with a mouse and with an emulated finger, though not on a real phone. That took in odd text in "Wait, s", an entry that's left half done, drawing while zoomed in, Undo, "Start over" and back, two tabs, a save that's cut short, full storage, the fastest and slowest trials, and printing to one sheet and to three.
- 150 random runs with three waiting pushes, before and after taking the advice. The towers' times and the dominoes to spare all agreed with a separate model, and no suggestion overfilled the box.
- 1,200 random sessions with every tool, outside the browser. Nothing panicked, and no detour ran into dominoes, furniture or a wall.
- Up to 89 lines on the largest floor, with waits of up to 10 s. Loading or changing a wait took under a second.

### Bugs

**1. On a touch screen, a typed wait or detour is lost without a word if the finger goes straight on to the run.** Begin each of these from the pair, and don't press Enter.

| Input | The right answer, which a mouse gets | What a finger gets |
|-|-|-|
| Choose Move. Type 1.6 in B's "Wait, s". Drag B's push to (1150, 1000). | "Push after 1.60 s", and tower 2 falls at 3.32 s. | The entry is back at 0.00, the caption is "Push", and tower 2 falls at 1.72 s. Undo doesn't bring the wait back. |
| Erase A's push. With Erase still in hand, type 1.6 in B's "Wait, s", and tap line A. | B's push waits 1.60 s, and tower 2 falls at 3.28 s. | The entry is back at 0.00, and tower 2 falls at 1.68 s. |
| Tap B's grip on the timeline, and type 20 in "Detour". Tap A's grip, or the bare floor. | B has 61 dominoes. | B still has 41. |

The ticket says that the entry keeps what was typed, that a wait moves with its push, and that a finger can reach it. A number that's typed in "In the box" is kept when a finger then taps the floor.

A milder form gives a wrong headline for a while. Type 1 in B's "Wait, s", and then stretch B's clip by finger until it has 81 dominoes. The page says "Both towers fall together!" while the entry shows 1. Tap "Topple", and it's "The towers fall 1.00 s apart". With a mouse, the wait counts before the stretch begins.

### For the owner to decide

README.md allows each of these, or doesn't rule it out.

1. **The floor can be blamed for one wait, though a longer wait fits.** With a box of 900, draw lines from (350, 200) to (2150, 200), from (950, 600) to (1750, 600) and from (850, 1000) to (1750, 1000), each from a push to a tower. Give A's push a wait of 4.8 and take the advice, B +160 and C +156. Now make the wait 4.9. B's detour is cut to 132, with a notice, and the page says "There isn't room for long enough detours. Line B needs room for 31 more dominoes." Yet at 5.6 it fits detours of 180 and 176 on the same floor. Typing 4.8 again doesn't give B its detour back. It's rare: on 60 such drawings, 4 of some 10,000 steps of 0.1 s cut a detour by more than a dozen.
2. **The printout doesn't say that a push is down before its hand comes.** In "Three towers", put a push at (1340, 610) and give it a wait of 3. The screen says "A front topples it first, at 1.92 s." The paper says "Push after 3.00 s", with no warning, so someone would stand by for a push that does nothing.
3. **With a push that waits, a suggestion can use far more dominoes than it has to.** Make that wait 2. The suggestion is B +26 and C +36, which is 62. A +28 and C +10, which is 38, brings the towers together only 0.08 s later.
4. **Trying one wait on an example costs you your last run.** Draw the pair, start over with "Three towers", give its push a wait of 1, and start over with "An empty floor". After a reload, "Bring back my last run" gives the example, and the pair is gone. Nothing warned of that.
5. **Towers and pushes can overlap with no warning.** On the pair, move tower 1 to (2250, 840). The two mats overlap, and the towers are timed as if neither could touch the other. Or drop B's push on its own tower. That leaves a line of one domino, with no floor to stand on.
