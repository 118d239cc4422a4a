# Bed Moves

A hospital can have empty beds and still have nowhere to put the next arrival. This page is a simulator for a trainee bed manager. She runs thirty beds from Monday 08:00 to Tuesday 10:00, and it finds her short chains of moves that free a suitable one. Meanwhile discharges come late, cleaners are few, and Tuesday's planned admissions need beds too. Every patient is a made-up token, and it's not for running a real ward.

The page has no server, and saves the shift in the browser. It's written in Stet, whose pages are experimental. It has only been tried in Chromium, and the smallest screen that it's laid out for is 360 by 640.

## Getting a first patient into bed

You need Stet, and Node 22.15 or later. Run this in the project's folder, and open http://127.0.0.1:8080.

    stet run --watch

The page starts on the opening day, which is day 662 of "An ordinary Monday". If you've played before, press **New shift** and choose that day.

In a wide window, the floor plan is in the middle. On its left are the **queue** of people who are waiting for a bed, and the **forecast** for Tuesday's planned admissions. On its right is the **panel**, which is about one patient at a time. A name such as M41 or W13 is a man or a woman, and a bed such as 7A is in Bay 7.

1. It's 08:00, and the panel is about M41, who needs an isolation room. It says "5 beds are empty, but none will do for M41."
2. Under that are two **cards**. Each card offers a **chain**, which is a list of moves that ends with the patient in a bed. The first says "Move 2 others" and "In bed at 09:00". M39 would go from 7A to 1A, W13 would go from Iso 3 to 7A, and M41 would be admitted to Iso 3.
3. Press **Book** on that card. M39 moves at once, and the rest of the chain is listed under "Under way", since each bed that's left has to be cleaned.
4. Press **Run**. W13 moves at 08:30. At 09:00 M41 is admitted to Iso 3, and the clock stops, because M42 is still waiting.
5. M42's first card says "Straight in". Book it, and he's in 3D at once.

Carry on with **Run** or **Skip ahead**, and the clock will stop when you're needed. Press `?` for the help, which lists the keys.

## The rules

The brief in SPEC.md leaves two questions open, which are how strict a specialty is and what a closed bay stops. The first two sections say how this program answers them.

### Beds and patients

- A specialty is strict. A patient either needs one ward or can sleep on any.
- A patient may also need a single room or an isolation room. Only a bay has more than one bed, and it never has both women and men.
- Nobody gets into a bed until it's empty and clean. An expected discharge is never counted as a free bed.

### Closing a bay

- She closes a bay with its padlock, to contain a suspected stomach bug or to save its beds.
- A closed bay only stops people coming in. Those who are in it may stay or leave.

### Chains and cards

- A chain moves at most three other people, once each. Moves take no time.
- A patient has up to three cards, for the shortest chains and those that are one move longer. A suspected bug can change which, as described below.
- Each card is drawn on the floor plan when she points at it, and says when its chain will be done and what it costs. If an empty bed won't do for the patient, it says why.
- She can pick anyone on the plan to move them ahead of time, and can pick an empty bed to see only the chains that end there.
- Someone has a **way in** if they have a card. Their label in the queue gives the length of their first card.
- Booking a card **holds** each bed of its chain for the person who is bound for it. A held bed is never offered, forecast or given to anyone else, and nor is its bay to the other sex.
- She can call off a chain that's under way. It's also called off if someone that it has yet to move goes home or is marked as settled, or if a bay that it's bound for is closed. Moves that were made stay made.
- If someone has no card, their panel gives a hint. When no other hint applies, it points to a discharge only while someone in a bed is expected to go home, late or not. Otherwise it suggests a move of her own. It never goes by when people will really leave.

### Settling for the night

- Someone who is **settled** can't be moved. From 18:00, she can pick anyone on the plan and mark them as settled.
- Nurses mark people between 21:00 and 23:00, but not while a move is booked for them or within an hour of one.
- The marks are lifted at 06:00.

### Keeping beds for tomorrow

- The planned patients are due at 07:00 on Tuesday. Until then she can pick one in the forecast, and they have cards as someone waiting does. It's best done before people settle.
- Such a card books a **chain for tomorrow**. Its other moves are made as usual, but its last step **keeps** the bed. The chain is **ready** once those moves are made and the bed is clean, and it's under way until then.
- A kept bed is a held bed. It stays kept until its patient is in it, or its chain is called off.
- No planned patient is in a bed, or counts in a wait, before 07:00. Then those whose chains are ready are admitted, with a wait of 0 min. The rest join the queue, and any chain of theirs is like any other.
- Until 07:00 she can **release** the bed from its patient's panel, which calls off the chain. So does Call off, while the chain is under way. Whatever calls off another chain calls off these too, ready or not.
- Nothing is released for an emergency unless she says so. Someone waiting "Needs a kept bed" if they have no card but one release would give them one, and their panel has a button for each such release. If it would take several, they have "No way in", and their panel says that releasing might help. Neither counts as a way in for stopping the clock.

### Cleaning

- A bed takes 30 minutes to clean, or 90 after an isolated patient. There's just one cleaner from 21:00 to 06:00.
- Cleaners take the beds that are held for today, then those of chains for tomorrow, and then the rest. They drop other work for a held bed, and a bed that's dropped keeps the work done on it.
- Within each of the first two groups, chains take their turns in the order of booking, unless she uses **Clean first**. That's a button on a chain under way, for when a quick clean is stuck behind a long chain.
- Clean first moves the chain as far up the cleaners' order as it can go, even past one that she used it on earlier. It covers the chain's held beds whether they're dirty now or are left by its later moves. The other chains keep their order, and a newly booked one takes its turn behind them.
- The button shows the time that the chain would then have. There's only a button if that's sooner, or if it would get a chain that's "Not this shift" done in time.
- Clean first moves nobody, and changes no chain's steps. The list under "Under way" stays in the order of booking.
- Until 07:00, a chain for tomorrow only passes others for tomorrow. If it isn't ready by then, it joins today's, with the turn that its booking or Clean first gave it. So if she used Clean first on it, it passes today's chains too, except those that she used it on later. The times shown allow for that.
- A chain loses its place once it's done or called off, so the same patient's next chain takes its turn.

### Suspected bugs

- A suspected bug doesn't forbid a move, since that's the trainee's call. A move that risks one has a warning on its card, is marked in the log, and counts in the figures and the debrief.
- Anyone who has been in a bay while a bug was suspected there is a **contact**, wherever they go, until that bay is clear. A contact of two bays stays one until both are clear, and their panel names each. Someone who left before the report isn't a contact, and a contact doesn't make another bay suspected.
- A move **risks a bug** if it goes into a suspected bay, or takes a contact to a bed in any bay. It counts once. A card goes by how things stand, and the count by how they stand when the move is made.
- A chain is **risky** if any of its moves would risk a bug. If there's a chain that isn't, the cards are chosen among such chains alone, so the first is a shortest of them, even if it moves three others. If a risky chain moves fewer people than that, one shortest risky chain is the last of at most three cards. If every chain is risky, the cards are chosen as if there were no bug.

### The forecast

- The forecast says how many of the planned patients would fit as things stand. It assumes no moves, discharges or further emergencies, so it isn't a best guess at the morning.
- It counts each planned patient whose bed is kept, once their chain has nobody else to move. Until then their row says "Making room", and they aren't counted or given another bed.
- For the rest, it counts beds that are empty now, open and not held. Like a kept bed, they may have yet to be cleaned. People who are waiting take any that suit them first.
- It sets no bed aside for someone who needs a chain. A line under the figure counts those who are waiting with no chain booked and no bed in the forecast, and says that the figure may fall, unless it's 0. The line goes at 07:00, with the forecast.
- It counts no bed that a booked chain has yet to free, so it can read low while chains are under way. A card's forecast supposes that its own chain is done and that no other has moved on, so a planned patient's card counts them.

### When the clock stops

Running and skipping stop at the same times.

- The clock stops when someone who is waiting had no card and gets one, or had only risky cards and gets one that isn't, whatever the cause.
- A running clock stops there and then if a decision of hers brings that about, such as reopening a bay or calling off someone else's chain. Someone whose own chain has just been called off doesn't count.
- It also stops when someone arrives, a bug is reported, a closed bay is clear of one, or a discharge calls off a chain.
- It stops at 20:00, 06:00 and 07:00, even if every planned patient has a kept bed.
- While someone is waiting with no chain booked, it stops at each discharge and as each chain is done.
- Picking someone or a bed for them, releasing a bed from a panel, Undo and opening a dialog all pause it. Her other decisions, including Clean first, leave it running, unless they give someone such a card.

### Waits and the debrief

- Someone who is still waiting counts toward the mean and the longest wait. A wait of exactly four hours is within the target.
- The shift ends with a **debrief**, which compares her figures with those of an **autopilot** that played the same day. The autopilot books each waiting patient's first card. It never closes a bay, keeps a bed or uses Clean first.

### Days, Undo and the page

- There are three scenarios, and a day number always gives the same day. In the form for a new shift, picking a scenario fills in its usual day, unless she has chosen a day number.
- Undo goes back to just before her last decision.
- Tabs share one shift. A change in one stops the clock in the others, and a decision, a skip or an Undo is refused if the shift has just changed elsewhere.
- Picking someone in the queue or the forecast scrolls the page as far as it takes to show their heading and their first card, or why they have none. Picking on the plan scrolls nothing.

## What is proved, and what is only tested

### Proved

These hold for every input. The files are in site/src/rules. A **tick** is five minutes on the clock, an **order** is one of her decisions, such as booking a chain or closing a bay, and **the search** is the code that finds chains.

| Of any change to the hospital | Where |
|-|-|
| A move only goes into a bed that's empty, clean, open and not held for someone else. Nobody has two beds, and no bed is held for two people. | hospital.stet |
| Everyone in a bed has the specialty, single room or isolation that they need. No room has both women and men, and only a bay has more than one bed. | hospital.stet |
| A single move that breaks none of the rules is never refused. | hospital.stet |

| Of any tick of the clock, and any order | Where |
|-|-|
| A bed that's been left isn't clean, or anyone else's, for at least 30 minutes, or 90 after an isolated patient. Cleaning only goes on while one of the cleaners on duty is at that bed. | shift.stet, staff.stet |
| Someone who is settled stays settled, in the same bed, until 06:00 or until they go home. At 06:00 everyone is awake. She can mark anyone in a bed from 18:00 until then. | shift.stet |
| Whoever has a bed keeps one until they really go home, however late that is, and nobody leaves the queue without one. That each arrival joins the queue in the first place is only tested. | shift.stet |
| Nobody gets into a bed but by a move that she booked. A refused order changes nothing. | shift.stet |
| No planned patient gets into a bed before they're due. That they're all due at 07:00, and start without a bed, is only tested. | shift.stet |
| A bed that's kept or held stays so, until the log says that its move was made or its chain was called off. Booking another chain never frees it. | shift.stet |
| Everyone in the queue or in a bed is one of the day's people, with the sex and the needs that they came with. | shift.stet |
| A room closes or reopens when she says so, and at no other time. | shift.stet, hospital.stet |
| When a move is logged as it's made, it's marked as risking a bug just if it goes into a suspected bay, or takes a contact to any bay. That every move is logged once is only tested. | shift.stet, suspicion.stet |
| Until its bay is clear, a bug stays suspected, and each of its contacts stays one wherever they're moved. | shift.stet, suspicion.stet |

promises.stet spells these out. What's saved is a **journal** of her orders, and the page plays it again by ticks and orders alone, so saved text can't put a hospital in a state that breaks one of these rules. Four are also proved across the whole of that replay: cleaning takes its time, settled people stay put, nobody loses their bed or drops out of the queue, and nobody is admitted early. Undo and a new shift are outside this, since they turn the clock back.

| Of the cleaners' order, and Clean first | Where |
|-|-|
| No cleaner works on a chain for tomorrow while a dirty bed that's held for today is waiting for one, even with Clean first. This ends when its patient is due. | shift.stet, staff.stet |
| Apart from that, no cleaner works on a chain while one that Clean first has put ahead of it has a dirty bed waiting for a cleaner. | shift.stet, staff.stet |
| Clean first puts its chain ahead of the others, and leaves those that she used it on earlier in their order. That they then stay in that order, as time passes and chains end, is only tested. | shift.stet, hospital.stet |
| Clean first applies to a chain from when she uses it until it's done or called off, and at no other time. | shift.stet, hospital.stet |
| Clean first moves nobody, loses no cleaning and changes no chain's steps. The chain then shows the time that was on its button, which is sooner than it showed before. | shift.stet |

It's only tested that Clean first is always accepted, that the time comes true, and that every chain that could be sooner has a button.

| Of the cards, for someone waiting, planned or in a bed, or for a picked bed | Where |
|-|-|
| A card warns of each of its moves that would risk a bug, and of no other. | advice.stet |
| If the search finds a chain that isn't risky, the first card isn't risky, and a risky card is last and shorter than the first. That it finds one whenever there is one is only tested. | advice.stet |
| A suspected bug never leaves someone without a card who would otherwise have one. While none is suspected, or if the search only finds risky chains, the cards are chosen as if there were no bug. | advice.stet |

| Of the forecast, and of the one on each chain's card | Where |
|-|-|
| Neither depends at all on who is expected to go home, or when. | tomorrow.stet |
| The forecast only counts beds that are empty now. A card only counts those, and the ones that its own chain empties. Neither counts a bed that's closed, or held by another chain, except a kept bed for its own patient. | tomorrow.stet, advice.stet |
| The forecast shows nobody in a bay where a bed is kept or held for the other sex. | tomorrow.stet |

| Of the clock and the autopilot | Where |
|-|-|
| If a tick gives a card to someone who was waiting with none, or a card free of risk to someone who had none of those, the clock is told to stop. | pace.stet |
| An order is found to call for a stop just if it does the same for someone who was waiting with no chain booked, and still is. | pace.stet |
| When the autopilot has finished booking, the search has no chain for anyone whom it has left waiting. | autopilot.stet |

These go by the cards that the search finds. It's only tested that the page asks after each tick and each decision, and that its clock then stops.

The proofs don't rule out a panic, which is the code stopping with an error. They cover what the rules work out, and not how the page draws it.

### Checked on every call

The search and the forecast's matching aren't proved. Their answers go through checks that are, so nothing that breaks these rules is offered, booked or counted. A chain that fails is dropped or refused, and a forecast that fails panics.

- After each step of a chain, everyone's room meets their needs and has one sex. No step moves someone who is settled, admits someone who has a bed, or enters a closed room or an occupied bed.
- A chain moves each person once. It takes no bed or patient from a booked chain, and no bay that one holds for the other sex. That goes for kept beds too.
- A chain that's offered gives its patient a bed or keeps one for them. That's the one that she picked if she did, and it moves at most three others.
- A chain that's offered for being free of risk has no move that risks a bug.
- The forecast's beds are distinct, open and not held for anyone else, and suit their patients.

A search that offered nothing, or a forecast of none, would pass these checks. The tests rule those out.

### Only tested

- The search finds a shortest chain if there's one, whether for someone waiting, for someone leaving a room, or to an empty bed that she picks, and also a shortest that isn't risky. The forecast fits as many as can be fitted. Both are compared with trying everything, on random hospitals.
- A shorter risky chain gets its card, and the queue's label and the autopilot go by the first card.
- A chain that's offered can be booked and can always finish. If nothing else happens, it makes the moves on its card at the time that the card gave. The card's forecast comes true too, unless another chain has moved someone meanwhile.
- However she has used Clean first, if nothing else happens, each chain is done at the time on its card, under way or on its button. A chain has a Clean first button just when using it would really get it done sooner.
- A card for tomorrow is ready when it says, and its patient is admitted then or at 07:00, whichever is later. Who "Needs a kept bed", and which releases are offered, is compared with trying everything.
- In model.tests, randomly managed shifts are compared with a plain version at every tick. That covers the rest of the order in which cleaners take beds, that they and the porters never dawdle, when nurses settle people, when chains are called off, and the other reasons for which the clock stops.
- A journal replays to the shift that was played, and Undo goes back to just before the last decision.
- Bugs are reported on time, the figures add up the marked moves, and one tab doesn't overwrite what another has saved.
- Tests also cover the example above, the made-up days, and all that the page shows, including the waits, the times, how many the forecast leaves out, the chart and the debrief. The layout of the tables, and where a pick scrolls to, are measured in Chromium at several sizes. That arrows pass behind tokens, the words on beds and the Bug sign is tested on pictures of two scenes.

## Where things are in the code

The program is in site/src. Its rules are in rules/, which has no vars or views.

| In site/src/rules | What's there |
|-|-|
| patient, rooms, bed, clock | These describe the people, the building, a move and the times of day. |
| hospital | It holds who is in which bed, and which beds are held. |
| chain, search | One checks that a chain is safe, and the other finds chains. A chain that's found and not yet booked is a `Proposal`. |
| advice | It chooses which proposals become a `Card`, and works out the queue's labels and the panel's hints. |
| staff | It does the work of the cleaners and the porters. |
| script | It makes up each day. A change here changes what each day number means, and most page tests rely on day 662. |
| shift, events | These move a shift on by a tick, obey her orders and keep the log. |
| suspicion | It works out the suspected bugs, their contacts and the risky moves. |
| pace | It decides when the clock stops by itself. |
| forecast, tomorrow | One matches people to empty beds, and the other makes the forecast from that. |
| tally, autopilot | These give the figures, and the play that hers is compared with. |
| journal | It's what is saved. The names in saved text, such as those of the orders, have to stay as they are. |
| promises | It says what a shift promises, for the claims to use. It's kept apart from the code that it judges, as are the other spec functions, model.tests and exhaustive.tests. |

desk.stet, selection.stet and dialogs.stet hold the page's state. commands.stet has the keys, and scrolling.stet brings the panel into view. app.stet and views/ draw the page, and views/words.stet has the phrases that views share.

The page's tests are in site/src, with a file for each subject, and they open and read the page through the helpers in page.tests. The rules' tests are beside the rules, and set up their hospitals through fixtures.tests.

    stet test           # runs the tests, a few of them in Chromium
    test/arrows.py      # looks at pictures of the plan's arrows, as `stet test --scripts` does too
    stet prove          # proves the claims
    slow/plant.py       # plants mistakes, to see that each is caught, in about 15 minutes
    stet release        # writes the site to site/dist

slow/mistakes.txt lists mistakes that could be made, each with the proof or the tests that catch it. Neither `stet test` nor `stet prove` runs it, so run `slow/plant.py` after changing a claim or a test.

The page uses Stet's look, icons, dialogs, toasts, tooltips, shortcuts and data tables. It leaves out extra/undo, since dropping the journal's last entry is already an undo, and one that outlasts a reload. It leaves out tabs, since the queue, the plan and the forecast have to be seen together.
