# Bed Moves

A hospital can have empty beds and still have nowhere to put the next arrival. This page is a simulator for a trainee bed manager. She runs thirty beds from Monday 08:00 to Tuesday 10:00, and it finds her short chains of moves that free a suitable one. Every patient is a made-up token, and it's not for running a real ward.

It's written in Stet, whose pages are experimental. It has no server, and saves the shift in the browser. It has only been tried in Chromium.

    stet run --watch    # serves it at http://127.0.0.1:8080, and needs Node 22.15 or later
    stet test           # runs the tests, a few of them in Chromium
    stet prove          # proves the claims
    stet release        # writes the site to site/dist

## How to use it

- **Book a chain** for someone who is waiting. Each one is drawn on the floor plan, and says when it will be done and what it costs. Each empty bed says why it won't do.
- **Run the clock,** or skip ahead. It stops when you're needed.
- **Close a bay** with its padlock, to contain a suspected stomach bug or to save its beds.
- **Pick anyone on the plan** to move them ahead of time, or from 18:00 to mark them as settled.
- **Watch the forecast** for Tuesday's planned admissions, and make room before people settle.

The shift ends with a comparison against an autopilot that played the same day. There are three scenarios, and a day number always gives the same day. Undo goes back to just before your last decision, and `?` lists the keys.

## Questions that the brief leaves open

- **Is a specialty strict?** Here it is. A patient either needs one ward or can sleep on any.
- **What does a closed bay stop?** Only people coming in. Those in it may stay or leave.
- **What does the forecast count?** Beds that are empty now, open and not held, even if they've yet to be cleaned. People who are waiting take any that suit them first. It assumes no moves, discharges or further emergencies, so it's what would fit as things stand, and not a best guess at the morning.

## The rules, and how each is kept

These are proved, for every input, in site/src/rules.

| Rule | Where |
|-|-|
| A move only goes into a bed that's empty, clean, open and not held for someone else. Nobody has two beds, and no bed is held for two people. | hospital.stet |
| A bed that's been left is dirty, and becomes clean only when all its minutes of cleaning are done. | hospital.stet |
| Everyone in a bed has the specialty, single room or isolation that they need, and no room has both women and men. | hospital.stet |
| A move that breaks none of the rules is never refused. | hospital.stet |
| Every chain that's proposed or booked keeps those room and bay requirements after each of its steps, and never moves anyone who is settled. The search isn't proved: each chain that it finds is rehearsed, and the rehearsal is. | chain.stet, search.stet, advice.stet |
| Someone who is settled isn't moved by a chain that was booked earlier either. | hospital.stet, staff.stet |
| The forecast never counts a bed that has someone in it, whenever they're expected to leave. | forecast.stet, tomorrow.stet |

That the forecast's beds are distinct and suit their patients is checked on every call, by the same rehearsal.

These are only tested.

- The search finds a shortest chain if there's one, and the forecast fits as many as can be fitted. Both are compared with trying everything, on random hospitals.
- A booked chain can always finish, nobody is lost, and each cleaner does five minutes' work in five minutes. These are checked through randomly managed shifts.
- A single or isolation room has just one bed.
- When people are settled and woken, when chains are called off, and when the clock stops.
- All that the page shows, including the waits, the times, the chart and the debrief.

## Other rules that you'll notice

- A chain moves at most three other people, once each. Up to three chains are offered: the shortest, and those one move longer.
- Moves take no time. Cleaning takes 30 minutes, or 90 after an isolated patient. Cleaners drop other work for a held bed, and there's just one from 21:00 to 06:00.
- A held bed keeps its bay for that patient's sex.
- A chain is called off if someone that it has yet to move goes home or is marked as settled, or if a bay that it's bound for is closed. Moves that were made stay made.
- Nurses mark people as settled between 21:00 and 23:00, but not while a move is booked for them or within an hour of one. The marks are lifted at 06:00.
- A move into a bay with a suspected bug, or from it to another bay, is allowed but counts against you.
- Someone who is still waiting counts toward the mean and the longest wait. A wait of exactly four hours is within the target.

## The code

site/src/rules has no vars or views. desk.stet, selection.stet and dialogs.stet hold the page's state, and site/src/views draws it. What's saved is a journal of the manager's decisions, which is played again through the rules, so saved text can't put a hospital in a state that breaks one. A change to script.stet changes what each day number means, and the page tests rely on day 662.

The page uses Stet's look, icons, dialogs, toasts, tooltips, shortcuts and data tables. It leaves out extra/undo, since dropping the journal's last entry is already an undo, and one that outlasts a reload. It leaves out tabs, since the queue, the plan and the forecast have to be seen together.
