# Reviews

## 2027-01-09, at 6209131

One small bug was found. Nothing broke a rule in SPEC.md, lost a saved shift or panicked.

"Play to" a time means booking the first card whenever one is offered, and otherwise skipping ahead.

### What was tried

- **The rules,** on 240 made-up days with 12,000 random orders of the kinds that the page offers, 249 of them Clean first. The times under way were compared with running the clock 8,207 times, and the first card with trying everything 396 times, with picked beds and suspected bugs. Every journal replayed to the same shift.
- **The built page in Chromium,** from 360 to 1920 pixels wide: 1,600 random presses over 12 days with a reload after each day, double clicks, keys behind dialogs, two tabs, full storage, a save cut short, and day numbers that are 0, negative, huge or not numbers. No press or skip that was timed took over 0.2 s, even in winter with nobody booked.

### Bug: a running clock doesn't stop when she gives someone a way in

- **Input.** Start "One cleaner", day 475. Close Bay 1, so that W42 has "No way in". Press Run, and at 08:05 reopen Bay 1.
- **Right answer.** The clock stops at 08:05, when W42 changes to "Move 2 others". README.md says that it stops when "someone who had no way in gets one".
- **What it did.** It ran on to 10:15, five seconds later, and W42 had waited 2 h 15 min.
- **At worst, it runs out the shift.** Play "One cleaner", day 11, to 07:00, and book nobody then. Close Bay 5, press Run, and reopen it at 07:05. M71, M73 and M75 go from "No way in" to "Straight in", but the clock runs to 10:00, and the debrief counts them as missed. Undo gets the time back.

### For the owner to decide

Each of these was seen, and is either as README.md says or something that an owner could want.

1. **Should a chain under way warn of a bug that's reported after it was booked?** Play "One cleaner", day 8, to 15:05. W47 is booked into 4A, and a bug is reported in Bay 4. There's the bay's alert, but nothing on her chain, and at 16:30 her move counts as risking the bug.
2. **Should a card for tomorrow avoid a bug that will be over by 07:00?** Every bug clears by 02:00. Play "One cleaner", day 10, to 11:15, and pick M72. His first card moves two others and gives him a single room that he doesn't need. The one that just keeps 8D says "Moving M72 could spread the bug", though Bay 8 clears at 15:15 and he's admitted at 07:00 with no risk.
3. **Should a pressed chain for tomorrow pass an emergency at 07:00?** In the ward of `rules/cleaning_first.tests`, a press at 06:45 for planned W9 puts M6, who has waited since 08:00 on Monday, back from 07:15 to 07:45. README.md says so now. But it used to give such a chain "the turn for a cleaner that its booking gave it", and the ticket said that those choices stand.
4. **Should a double click on a padlock count once,** as it does on Book and Call off? Play "One cleaner", day 475, to 14:05, and double-click Bay 1's. The bay is open as before, but the chains for W46 and M47 are called off. The log says so, and two Undos bring them back.
5. **Should the debrief fit on a phone?** Play the opening day to its end at 390 pixels wide. None of the Autopilot column shows until the table is scrolled sideways.
6. **Should "Play this day again" ask first?** One press replaces the finished shift and its debrief, and Undo can't bring them back.

## 2027-01-09, a second look, at 9196c83

Two small bugs were found, both in the layout on a small phone. Nothing broke a rule in SPEC.md, lost a saved shift or panicked. The code is as it was for the review above, so its bug and its questions still stand.

### What was tried

- **The cards,** on 2,700 randomly managed days. They were compared with trying everything 48,005 times, for people who were waiting, planned or in a bed, with picked beds and suspected bugs, and they always agreed. A card's forecast was compared with running the clock 25,042 times. It was too high 4 times, each because of another chain under way, as README.md allows.
- **Never pressing Clean first.** The rules from before that ticket (d20300d) and today's gave the same beds, times and forecasts on 3,000 randomly managed days.
- **The advice that isn't on a card,** on 900 days played as the autopilot does: the hints under "No way in", where Skip ahead stops, and chains that a discharge calls off.
- **The built page in Chromium:** touch screens from 320 to 1280 pixels wide, upright and sideways, double taps, double clicks on the dialogs' buttons, held keys, Ctrl and Alt with the shortcuts, tabbing both ways, dark and high-contrast colors, storage that's blocked or cleared, a tab that was frozen or brought back by Back, sorting the waits, and day numbers with commas or other scripts' digits. The rules' tests also pass as JavaScript.

### Bug: on a short phone, picking a planned patient scrolls past their first card

- **Input.** On a touch screen of 375 by 667, or 390 by 664, open the first day and tap W71 or W73 in the forecast.
- **Right answer.** Their panel comes into view from its heading, with the first card under it, as it does for W72, and for all four at 390 by 844.
- **What it did.** The heading was off the screen, and the first card's time and Book button were behind the top bar. The first Book button that she can see is the second card's, until she scrolls back. At 360 by 740 the heading is hidden too.

### Bug: at 320 pixels wide, the clock lies on the New shift button

- **Input.** Open the page on a touch screen of 320 by 568.
- **Right answer.** The time can be read, as it can from 344 pixels up.
- **What it did.** The minutes and the button's icon are drawn over each other. Tokens also cover the start of "Home" on the beds.

### For the owner to decide

Each of these was seen, and is either as README.md says or something that an owner could want.

7. **Should the panel point to a discharge when none is left?** Play "An ordinary Monday", day 2, to 19:00. W48 has "No way in", and "There may be one after a discharge", but nobody else goes home that shift. This happened on 376 of the 900 days. Sometimes a move of her own is what would help. Play "Winter pressures", day 193, to 07:00, and book every first card. M73 gets the same hint with no discharge left, but moving W13 to 1D gives him a card for 08:00.
8. **Should the clock stop when a bug clears, if someone's only cards were risky?** It only does if she closed the bay. Play "One cleaner", day 15, to 20:45. M49's one card risks the bug in Bay 1, so leave him and skip ahead. The bay is clear at 21:55, but the clock goes on to 00:55, and his wait is over the target at 4 h 10 min.
9. **Should a patient keep their turn for a cleaner when a discharge calls off their chain?** Play "One cleaner", day 158, to 13:40. W47 was to be in 1A at 14:30, once W11 had moved out. W11 goes home instead, and W47's new card for the same bed says 16:10.
10. **Should the cards prefer the sooner of two beds in a bay?** Start "An ordinary Monday", day 36, and book the first card. Both of M42's cards say 09:30, and the first ends in 7A. Pick 7B, and the same two moves get him in at 09:00.
11. **Should tapping someone in the queue on a phone bring up their cards,** as it does in the forecast? At 390 by 844, open the first day, scroll to the queue and tap M42. His row is marked, but his panel's heading and first Book button stay out of sight above it.
12. **Should the page be usable in high contrast, and keep the focus in sight?** With forced colors, tokens lose their shape and color, so the plan doesn't show anyone's specialty. At 1366 by 650, Shift+Tab can put the focus on a padlock or Call off that's wholly behind the top bar.
