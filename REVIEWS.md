# Reviews

## 2027-01-09, at 6209131

One small bug was found. Nothing broke a rule in SPEC.md, lost a saved shift or panicked.

"Play to" a time means booking the first card whenever one is offered, and otherwise skipping ahead.

### What was tried

- **The rules,** on 240 made-up days with 12,000 random orders of the kinds that the page offers, 249 of them Clean first. The times under way were compared with running the clock 8,207 times, and the first card with trying everything 396 times, with picked beds and suspected bugs. Every journal replayed to the same shift.
- **The built page in Chromium,** from 360 to 1920 pixels wide: 1,600 random presses over 12 days with a reload after each day, double clicks, keys behind dialogs, two tabs, full storage, a save cut short, and day numbers that are 0, negative, huge or not numbers. No press or skip that was timed took over 0.2 s, even in winter with nobody booked.

### Bug: a running clock doesn't stop when she gives someone a way in

- **Input.** Start "One cleaner", day 475. Close Bay 1, so that W42 has "No way in". Press Run, and at 08:05 reopen Bay 1.
- **Right answer.** The clock stops at 08:05, when W42 changes to "Move 2 others". README.md says that it stops when "someone who had no way in gets one".
- **What it did.** It ran on to 10:15, five seconds later, and W42 had waited 2 h 15 min.
- **At worst, it runs out the shift.** Play "One cleaner", day 11, to 07:00, and book nobody then. Close Bay 5, press Run, and reopen it at 07:05. M71, M73 and M75 go from "No way in" to "Straight in", but the clock runs to 10:00, and the debrief counts them as missed. Undo gets the time back.

### For the owner to decide

Each of these was seen, and is either as README.md says or something that an owner could want.

1. **Should a chain under way warn of a bug that's reported after it was booked?** Play "One cleaner", day 8, to 15:05. W47 is booked into 4A, and a bug is reported in Bay 4. There's the bay's alert, but nothing on her chain, and at 16:30 her move counts as risking the bug.
2. **Should a card for tomorrow avoid a bug that will be over by 07:00?** Every bug clears by 02:00. Play "One cleaner", day 10, to 11:15, and pick M72. His first card moves two others and gives him a single room that he doesn't need. The one that just keeps 8D says "Moving M72 could spread the bug", though Bay 8 clears at 15:15 and he's admitted at 07:00 with no risk.
3. **Should a pressed chain for tomorrow pass an emergency at 07:00?** In the ward of `rules/cleaning_first.tests`, a press at 06:45 for planned W9 puts M6, who has waited since 08:00 on Monday, back from 07:15 to 07:45. README.md says so now. But it used to give such a chain "the turn for a cleaner that its booking gave it", and the ticket said that those choices stand.
4. **Should a double click on a padlock count once,** as it does on Book and Call off? Play "One cleaner", day 475, to 14:05, and double-click Bay 1's. The bay is open as before, but the chains for W46 and M47 are called off. The log says so, and two Undos bring them back.
5. **Should the debrief fit on a phone?** Play the opening day to its end at 390 pixels wide. None of the Autopilot column shows until the table is scrolled sideways.
6. **Should "Play this day again" ask first?** One press replaces the finished shift and its debrief, and Undo can't bring them back.
