# Bed Moves

A hospital can have empty beds and still have nowhere to put the next arrival. This page is a simulator for a trainee bed manager. She runs thirty beds from Monday 08:00 to Tuesday 10:00, and it finds her short chains of moves that free a suitable one. Every patient is a made-up token, and it's not for running a real ward.

It's written in Stet, whose pages are experimental. It has no server, and saves the shift in the browser. It has only been tried in Chromium, and the smallest screen that it's laid out for is 360 by 640.

    stet run --watch    # serves it at http://127.0.0.1:8080, and needs Node 22.15 or later
    stet test           # runs the tests, a few of them in Chromium
    test/arrows.py      # looks at pictures of the plan's arrows, as `stet test --scripts` does too
    stet prove          # proves the claims
    slow/plant.py       # plants mistakes, to see that each is caught, in about 15 minutes
    stet release        # writes the site to site/dist

## How to use it

- **Book a chain** for someone who is waiting. Each one is drawn on the floor plan, and says when it will be done and what it costs. Each empty bed says why it won't do.
- **Run the clock,** or skip ahead. It stops when you're needed, as when someone arrives, or someone who had no way in gets one (see below).
- **Have a chain's beds cleaned first,** with its button under "Under way", if a quick clean is stuck behind a long chain.
- **Close a bay** with its padlock, to contain a suspected stomach bug or to save its beds.
- **Pick anyone on the plan** to move them ahead of time, or from 18:00 to mark them as settled.
- **Watch the forecast** for Tuesday's planned admissions. Pick one of them there to make room and keep a bed, before people settle.

The shift ends with a comparison against an autopilot that played the same day. There are three scenarios, and a day number always gives the same day. Undo goes back to just before your last decision, and `?` lists the keys.

## Questions that the brief leaves open

- **Is a specialty strict?** Here it is. A patient either needs one ward or can sleep on any.
- **What does a closed bay stop?** Only people coming in. Those in it may stay or leave.

## When the clock stops

Running and skipping stop at the same times.

- It stops when someone who is waiting had no card and gets one, or had only risky cards and gets one that isn't, whatever the cause.
- A running clock stops there and then if a decision of hers brings that about, such as reopening a bay or calling off someone else's chain. Someone whose own chain has just been called off doesn't count.
- It also stops when someone arrives, a bug is reported, a closed bay is clear of one, or a discharge calls off a chain, and at 20:00, 06:00 and 07:00. While someone is waiting with no chain booked, it stops at each discharge and as each chain is done.
- Picking someone or a bed for them, releasing a bed from a panel, Undo and opening a dialog all pause it. Her other decisions leave it running, unless they give someone such a card.

## The forecast

- It counts each planned patient whose bed is kept, once their chain has nobody else to move. Until then their row says "Making room", and they aren't counted or given another bed.
- For the rest, it counts beds that are empty now, open and not held. Like a kept bed, they may have yet to be cleaned. People who are waiting take any that suit them first. It assumes no moves, discharges or further emergencies, so it's what would fit as things stand, and not a best guess at the morning.
- It sets no bed aside for someone who needs a chain. A line under the figure counts those who are waiting with no chain booked and no bed in the forecast, and says that the figure may fall, unless it's 0. The line goes at 07:00, with the forecast.
- It counts no bed that a booked chain has yet to free, so it can read low while chains are under way. A card's forecast supposes that its own chain is done and that no other has moved on, so a planned patient's card counts them.

## Keeping beds for tomorrow

- Until 07:00, a planned patient has cards as someone waiting does, but the last step keeps the bed. The other moves are made as usual. The chain is **ready** once they're made and the bed is clean, and it's under way until then.
- A kept bed is a held bed. It's never offered, forecast or given to anyone else, nor its bay to the other sex. It stays kept until its patient is in it, or its chain is called off.
- Until 07:00, cleaners take the beds of these chains after all other held beds, and before the rest. Among themselves they go in the order of booking, unless she has one cleaned first.
- No planned patient is in a bed, or counts in a wait, before 07:00. Then those whose chains are ready are admitted, with a wait of 0 min. The rest join the queue, and any chain of theirs is like any other, with the turn for a cleaner that its booking, or Clean first, gave it. The clock stops at 07:00 either way.
- Until 07:00 she can **release** the bed from its patient's panel, which calls off the chain. So does Call off, while it's under way. Whatever calls off another chain calls off these too, ready or not.
- Nothing is released for an emergency unless she says so. Someone waiting "Needs a kept bed" if they have no chain, but one release would give them one, and their panel has a button for each such release. If it would take several, they have "No way in", and their panel says that releasing might help. Neither counts as a way in for stopping the clock.
- The autopilot never keeps a bed.

## Cleaning first

- Cleaners take held beds in the order of booking, until she presses **Clean first** on a chain under way. That moves the chain as far up their order as it can go, even past one that she pressed earlier. The other chains keep their order, and a newly booked one takes its turn behind them.
- They drop other work for the chain's held beds, whether those are dirty now or are left by its later moves. A bed that's dropped keeps the work done on it.
- The button shows the time that the chain would then have. There's only one if that's sooner, or if it would get a chain that's "Not this shift" done in time.
- Pressing it moves nobody, and changes no chain's steps. The list under "Under way" stays in the order of booking. It doesn't stop the clock.
- Until 07:00, a chain for tomorrow only passes others for tomorrow. If it isn't ready by then, it's like any other chain that she has pressed, and passes today's too, except those that she pressed later. The times shown allow for that.
- A chain loses its place once it's done or called off, so the same patient's next chain takes its turn.
- The autopilot never has a chain cleaned first.

## Suspected bugs

- A suspected bug doesn't forbid a move, since that's the trainee's call. A move that risks one has a warning on its card, is marked in the log, and counts in the figures and the debrief.
- Anyone who has been in a bay while a bug was suspected there is a **contact**, wherever they go, until that bay is clear. A contact of two bays stays one until both are clear. Someone who left before the report isn't a contact, and a contact doesn't make another bay suspected. A contact's panel names each such bay.
- A move **risks a bug** if it goes into a suspected bay, or takes a contact to a bed in any bay. It counts once. A card goes by how things stand, and the count by how they stand when the move is made.
- A chain is **risky** if any of its moves would risk a bug. If there's a chain that isn't, the cards are chosen among such chains alone, so the first is a shortest of them, even if it moves three others. If a risky chain moves fewer people than that, one shortest risky chain is the last of at most three cards. If every chain is risky, the cards are chosen as if there were no bug.
- The queue's label gives the length of the first card, and the autopilot books the first card.

## The rules, and how each is kept

### Proved

These hold for every input. The files are in site/src/rules. A **tick** is five minutes on the clock, an **order** is one of her decisions, such as booking a chain or closing a bay, and **the search** is the code that finds chains.

| Of any change to the hospital | Where |
|-|-|
| A move only goes into a bed that's empty, clean, open and not held for someone else. Nobody has two beds, and no bed is held for two people. | hospital.stet |
| Everyone in a bed has the specialty, single room or isolation that they need. No room has both women and men, and only a bay has more than one bed. | hospital.stet |
| A single move that breaks none of the rules is never refused. | hospital.stet |

| Of any tick of the clock, and any order | Where |
|-|-|
| A bed that's been left isn't clean, or anyone else's, for at least 30 minutes, or 90 after an isolated patient. Cleaning only goes on while one of the cleaners on duty is at that bed. | shift.stet, staff.stet |
| Someone who is settled stays settled, in the same bed, until 06:00 or until they go home. At 06:00 everyone is awake. She can mark anyone in a bed from 18:00 until then. | shift.stet |
| Whoever has a bed keeps one until they really go home, however late that is, and nobody leaves the queue without one. That each arrival joins the queue in the first place is only tested. | shift.stet |
| Nobody gets into a bed but by a move that she booked. A refused order changes nothing. | shift.stet |
| No planned patient gets into a bed before they're due. That they're all due at 07:00, and start without a bed, is only tested. | shift.stet |
| A bed that's kept or held stays so, until the log says that its move was made or its chain was called off. Booking another chain never frees it. | shift.stet |
| Everyone in the queue or in a bed is one of the day's people, with the sex and the needs that they came with. | shift.stet |
| A room closes or reopens when she says so, and at no other time. | shift.stet, hospital.stet |
| When a move is logged as it's made, it's marked as risking a bug just if it goes into a suspected bay, or takes a contact to any bay. That every move is logged once is only tested. | shift.stet |
| Until its bay is clear, a bug stays suspected, and each of its contacts stays one wherever they're moved. | shift.stet |

promises.stet spells these out. What's saved is a **journal** of her orders, and the page plays it again by ticks and orders alone, so the rules hold whatever has been saved. Four are also proved across the whole of that replay: cleaning takes its time, settled people stay put, nobody loses their bed or drops out of the queue, and nobody is admitted early. Undo and a new shift are outside this, since they turn the clock back.

| Of the cleaners' order, and Clean first | Where |
|-|-|
| No cleaner works on a chain for tomorrow while a dirty bed that's held for today is waiting for one, whatever she has pressed. This ends when its patient is due. | shift.stet, staff.stet |
| Apart from that, no cleaner works on a chain while a pressed chain that's ahead of it has a dirty bed waiting for one. | shift.stet, staff.stet |
| A press puts its chain ahead of the others, and leaves the other pressed chains in their order. That they then stay in that order, as time passes and chains end, is only tested. | shift.stet, hospital.stet |
| A chain counts as pressed from her press until it's done or called off, and at no other time. | shift.stet, hospital.stet |
| A press moves nobody, loses no cleaning and changes no chain's steps. The chain then shows the time that was on its button, which is sooner than it showed before. | shift.stet |

It's only tested that a press is always accepted, that the time comes true, and that every chain that could be sooner has a button.

| Of the cards, for someone waiting, planned or in a bed, or for a picked bed | Where |
|-|-|
| A card warns of each of its moves that would risk a bug, and of no other. | advice.stet |
| If the search finds a chain that isn't risky, the first card isn't risky, and a risky card is last and shorter than the first. That it finds one whenever there is one is only tested. | advice.stet |
| A suspected bug never leaves someone without a card who would otherwise have one. While none is suspected, or if the search only finds risky chains, the cards are chosen as if there were no bug. | advice.stet |

| Of the forecast, and of the one on each chain's card | Where |
|-|-|
| Neither depends at all on who is expected to go home, or when. | tomorrow.stet |
| The forecast only counts beds that are empty now. A card only counts those, and the ones that its own chain empties. Neither counts a bed that's closed, or held by another chain, except a kept bed for its own patient. | tomorrow.stet, advice.stet |
| The forecast shows nobody in a bay where a bed is kept or held for the other sex. | tomorrow.stet |

| Of the clock and the autopilot | Where |
|-|-|
| If a tick gives a card to someone who was waiting with none, or a card free of risk to someone who had none of those, the clock is told to stop. | pace.stet |
| An order is found to call for a stop just if it does the same for someone who was waiting with no chain booked, and still is. | pace.stet |
| When the autopilot has finished booking, the search has no chain for anyone whom it has left waiting. | autopilot.stet |

These go by the cards that the search finds. It's only tested that the page asks after each tick and each decision, and that its clock then stops.

The proofs don't rule out a panic, which is the code stopping with an error. They cover what the rules work out, and not how the page draws it.

### Checked on every call

The search and the forecast's matching aren't proved. Their answers go through checks that are, so nothing that breaks these rules is offered, booked or counted. A chain that fails is dropped or refused, and a forecast that fails panics.

- After each step of a chain, everyone's room meets their needs and has one sex. No step moves someone who is settled, admits someone who has a bed, or enters a closed room or an occupied bed.
- A chain moves each person once. It takes no bed or patient from a booked chain, and no bay that one holds for the other sex. That goes for kept beds too.
- A chain that's offered gives its patient a bed or keeps one for them. That's the one that she picked if she did, and it moves at most three others.
- A chain that's offered for being free of risk has no move that risks a bug.
- The forecast's beds are distinct, open and not held for anyone else, and suit their patients.

A search that offered nothing, or a forecast of none, would pass these checks. The tests rule those out.

### Only tested

- The search finds a shortest chain if there's one, whether for someone waiting, for someone leaving a room, or to an empty bed that she picks, and also a shortest that isn't risky. The forecast fits as many as can be fitted. Both are compared with trying everything, on random hospitals.
- That a shorter risky chain gets its card, and that the queue's label and the autopilot go by the first card.
- A chain that's offered can be booked and can always finish. If nothing else happens, it makes the moves on its card at the time that the card gave. The card's forecast comes true too, unless another chain has moved someone meanwhile.
- Whatever she has pressed, if nothing else happens, each chain is done at the time on its card, under way or on its button. A chain has a Clean first button just when pressing it would really get it done sooner.
- A card for tomorrow is ready when it says, and its patient is admitted then or at 07:00, whichever is later. Who "Needs a kept bed", and which releases are offered, is compared with trying everything.
- The rest of the order in which cleaners take beds, that they and the porters never dawdle, when nurses settle people, when chains are called off, and the other reasons for which the clock stops. Randomly managed shifts are compared with a plain version at every tick, in model.tests.
- A journal replays to the shift that was played, and Undo goes back to just before the last decision.
- When bugs are reported, that the figures add up the marked moves, and that one tab doesn't overwrite what another has saved.
- The made-up days, and all that the page shows, including the waits, the times, how many the forecast leaves out, the chart and the debrief. The layout of the tables, and where a pick scrolls to, are measured in Chromium at several sizes. That arrows pass behind tokens, the words on beds and the Bug sign is tested on pictures of two scenes.

slow/mistakes.txt lists mistakes that could be made, each with the proof or the tests that catch it. The gate doesn't run it, so run `slow/plant.py` after changing a claim or a test.

## Other rules that you'll notice

- A chain moves at most three other people, once each. Up to three chains are offered: the shortest, and those one move longer. A suspected bug can change which, as above.
- Moves take no time. Cleaning takes 30 minutes, or 90 after an isolated patient. Cleaners drop other work for a held bed, today's before tomorrow's, and there's just one from 21:00 to 06:00.
- A held bed keeps its bay for that patient's sex.
- A chain is called off if someone that it has yet to move goes home or is marked as settled, or if a bay that it's bound for is closed. Moves that were made stay made.
- Nurses mark people as settled between 21:00 and 23:00, but not while a move is booked for them or within an hour of one. The marks are lifted at 06:00.
- If someone has no card and no other hint applies, their panel points to a discharge only while someone in a bed is expected to go home, late or not. Otherwise it suggests a move of her own. It never goes by when people will really leave.
- Someone who is still waiting counts toward the mean and the longest wait. A wait of exactly four hours is within the target.
- Picking someone in the queue or the forecast scrolls the page as far as it takes to show their heading and their first card, or why they have none. Picking on the plan scrolls nothing.
- Tabs share one shift. A change in one stops the clock in the others, and an order, a skip or an Undo is refused if the shift has just changed elsewhere.
- Picking a scenario fills in its usual day, unless you've chosen a day number.

## The code

site/src/rules has no vars or views. desk.stet, selection.stet and dialogs.stet hold the page's state, and site/src/views draws it. What's saved is a journal of the manager's decisions, which is played again through the rules, so saved text can't put a hospital in a state that breaks one. A change to script.stet changes what each day number means, and most page tests rely on day 662.

The page uses Stet's look, icons, dialogs, toasts, tooltips, shortcuts and data tables. It leaves out extra/undo, since dropping the journal's last entry is already an undo, and one that outlasts a reload. It leaves out tabs, since the queue, the plan and the forecast have to be seen together.
