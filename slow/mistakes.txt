# Mistakes for plant.py. A line in brackets names the check that has to catch those below it: either
# the proofs, or one file of tests. Each mistake has its file and title, the right text and the
# wrong, in which \n is a line break.

[prove]
rules/hospital.stet: a move reopens the bay that it leaves
- { @beds[from].state = left_by(move.patient) }
+ { @beds[from].state = left_by(move.patient); @closed.swap_remove(@beds[from].room) }
rules/hospital.stet: calling off a chain reopens every bay
- @booked.retain(move => move.goal != goal)
+ @booked.retain(move => move.goal != goal); @closed = Set()
rules/hospital.stet: reopening one bay reopens them all
- else { @closed.swap_remove(room) }
+ else { @closed = Set() }
rules/rooms.stet: an isolation room has two beds
- "Iso 2"    | 1
+ "Iso 2"    | 2
rules/hospital.stet: a held bed doesn't keep its bay for that sex
- @booked.any(move => move.patient.sex != patient.sex and
+ @booked.any(move => move.to == 0 and move.patient.sex != patient.sex and
rules/chain.stet: a chain is rehearsed without the holds of other chains
-   var trial = copy hospital\n  for step
+   var trial = copy hospital\n  trial.call_off(1)\n  for step
rules/search.stet: a chain needn't be for this patient
- and @last().patient == patient
+ and @last().patient.sex == patient.sex
rules/search.stet: a chain needn't end in the picked bed
- (to is none or to == @last().to)
+ (to is none or to != @last().from)
rules/search.stet: a chain may move four others
- most_displaced = 3
+ most_displaced = 4
rules/advice.stet: the cards ignore the picked bed
- proposals(shift, patient, to).map(proposal
+ proposals(shift, patient).map(proposal
rules/advice.stet: a card's forecast adds the expected discharges
- tomorrow.fit_after(shift, proposal.moves),
+ tomorrow.fit_after(shift, proposal.moves) + tomorrow.expected_discharges(shift).size,
rules/tomorrow.stet: the forecast after a chain takes a bed to be left
- admissions = forecast.kept(hospital, planned) + forecast.fit(hospital, waiting, planned)
+ var hoped = copy hospital\n  if hoped.beds.size > 0 { hoped.discharge(0) }\n  admissions = forecast.kept(hospital, planned) + forecast.fit(hoped, waiting, planned)
rules/tomorrow.stet: the forecast leaves out the queue if discharges are expected
- forecast.fit(shift.hospital, shift.unplaced(),
+ forecast.fit(shift.hospital, shift.unplaced().filter(_ => shift.script.departures.is_empty()),
rules/tomorrow.stet: the forecast shows someone in another's bed
- move.patient == patient)?.to
+ move.patient.sex == patient.sex)?.to
rules/staff.stet: a cleaner does a whole bed in a tick
- hospital.scrub(id, clock.tick)
+ hospital.scrub(id, 90)
rules/shift.stet: the cleaners go round twice in a tick
-   @now += clock.tick
+   staff.clean_for_a_tick(edit @hospital, cleaners, to_come)\n  @now += clock.tick
rules/shift.stet: the day's cleaners stay all night
- (cleaners, to_come) = (@cleaners(),
+ (cleaners, to_come) = (@script.rota.by_day,
rules/shift.stet: booking a bed cleans it
-   is_for_tomorrow =
+   @hospital.scrub(last.to, 90)\n  is_for_tomorrow =
rules/shift.stet: a discharge leaves a clean bed
-   @hospital.discharge(bed)
+   @hospital.discharge(bed)\n  @hospital.scrub(bed, 30)
rules/shift.stet: a bed is cleaned for the five minutes before it was left
-   staff.clean_for_a_tick(edit @hospital, cleaners, to_come)\n  @now += clock.tick\n  @make_ready_moves()
+   @now += clock.tick\n  @make_ready_moves()\n  staff.clean_for_a_tick(edit @hospital, cleaners, to_come)
rules/bed.stet: a sleeper's bed counts as empty
-   @state is not :taken(_)
+   @occupant()?.is_settled != false
rules/shift.stet: people are woken at midnight
- if @now == clock.night_end { @hospital.mark
+ if @now == clock.night_end or @now == clock.day { @hospital.mark
rules/clock.stet: the night ends at 05:00
- day + 6 * hour
+ day + 5 * hour
rules/shift.stet: marking someone twice wakes them
-   if patient.is_settled { return }
+   if patient.is_settled { @hospital.mark(bed, false); return }
rules/shift.stet: people go home when they were expected to
- it.actual == @now
+ it.expected == @now
rules/shift.stet: an admission drops others from the queue
- arrival.patient.id != move.patient.id
+ arrival.patient.id > move.patient.id
rules/shift.stet: a bay reopens by itself when its bug has gone
- { @record(:bug_cleared(bug.room)) }
+ { @record(:bug_cleared(bug.room)); @reopen(bug.room) }
rules/shift.stet: an order holds its beds without a rehearsal
-   chain.book(edit @hospital, moves)
+   for move in moves { @hospital.hold(move) }
rules/journal.stet: a refused order starts the day again
- catch _ { continue }
+ catch _ { shift = Shift(script.write(@scenario, @seed)); continue }
rules/shift.stet: someone is admitted as if a bay would do
- .first_where(it => it.id == id)
+ .first_where(it => it.id == id).map(it => Patient { ..it, needs: :bay })
rules/shift.stet: someone joins the queue without their specialty
- @waiting.push(arrival)
+ @waiting.push(Arrival { ..arrival, patient: Patient { ..arrival.patient, specialty: none } })
rules/chain.stet: a card's forecast counts the beds that another chain holds
-   var trial = hospital\n
+   var trial = hospital\n  trial.call_off(41)\n
rules/pace.stet: the clock only stops for the first person who had no way in
- or before.unplaced().any(
+ or before.unplaced()[..min(before.unplaced().size, 1)].any(
rules/pace.stet: a risky card is taken to be as good as a safe one
- had != :safe and
+ had == :no_card and
rules/pace.stet: the clock stops for someone whose own chain was called off
-   before.unplaced().any(patient => {
+   after.unplaced().any(patient => {
rules/autopilot.stet: the autopilot books one chain at each stop
- while first_on_offer
+ if first_on_offer
rules/suspicion.stet: someone who left before the report is a contact
- shift.log[report..]
+ shift.log[min(report, 0)..]
rules/suspicion.stet: a contact's move to a single room is a risk
- to.kind == :bay and
+ to.kind != :isolation and
rules/shift.stet: a contact's move to a single room isn't logged
-     @record(:moved(move, is_risky))
+     if @hospital.beds[move.to].room.kind != :single { @record(:moved(move, is_risky)) }
rules/advice.stet: a risky card is offered though it's no shorter
- best[0].displaced() < offered
+ best[0].displaced() <= offered
rules/advice.stet: someone whose chains are all risky has no way in
- if offered.is_empty() { return best }
+ if offered.is_empty() { return offered }
rules/shift.stet: someone planned is admitted as soon as their kept bed is clean
- staff.make_ready_moves(edit @hospital, to_come)
+ staff.make_ready_moves(edit @hospital, to_come[..0])
rules/shift.stet: a kept bed is let go when someone arrives
-     @record(:arrived(arrival.patient))
+     @record(:arrived(arrival.patient))\n    @hospital.call_off(71)
rules/staff.stet: a kept bed is cleaned in its turn, like any that's held
- (can_wait(hospital, id, to_come), rank(
+ (can_wait(hospital, id, []), rank(
rules/staff.stet: only the last bed of a chain for tomorrow gives way to the cleaners' other work
- it.id == move.goal
+ it.id == move.patient.id
rules/staff.stet: Clean first takes a chain for tomorrow past today's
- (can_wait(hospital, id, to_come), rank(hospital, id), turn,
+ (rank(hospital, id), can_wait(hospital, id, to_come), turn,
rules/staff.stet: Clean first only applies to a chain's last bed
- to_clean_first.find(move.goal) else hospital.to_clean_first.size\n}
+ to_clean_first.find(move.patient.id) else hospital.to_clean_first.size\n}
rules/hospital.stet: Clean first doesn't pass a chain that she asked for earlier
- [goal] + @to_clean_first.filter(other => other != goal)
+ @to_clean_first.filter(other => other != goal) + [goal]
rules/hospital.stet: Clean first forgets the chain that she asked for earlier
- [goal] + @to_clean_first.filter(other => other != goal)
+ [goal]
rules/hospital.stet: a chain that's done leaves its place to its patient's next one
-   @to_clean_first.retain(goal => goal != move.patient.id)\n
+ \n
rules/hospital.stet: a chain that's called off keeps its place
-   @to_clean_first.retain(other => other != goal)\n
+ \n
rules/hospital.stet: a chain loses its place at its first move
- goal != move.patient.id)
+ goal != move.goal)
rules/shift.stet: Clean first is offered though it would be no sooner
- some(due) and due <= at
+ some(due) and due < at

[rules/cleaning_first.tests]
rules/shift.stet: a chain that would outlast the shift can't be cleaned first
- if @done_at(goal) is some(due) and due <= at
+ if (@done_at(goal) else 0) <= at
rules/shift.stet: Clean first isn't offered to save five minutes
- some(due) and due <= at
+ some(due) and due <= at + 5

[cleaning_first.tests]
views/under_way.stet: the button shows the time that the chain already has
- {clock.time_of_day(at)}
+ {clock.time_of_day(desk.shift.done_at(goal) else at)}
views/under_way.stet: the focus is lost with the button
- tabindex="-1" aria-labelledby
+ aria-labelledby

[rules/keeping.tests]
rules/shift.stet: a bed can be kept partway through a chain
- and step != last {
+ and step != last and steps.size > 9 {
rules/staff.stet: a chain's time supposes that kept beds still give way after 07:00
- rota.on_duty(at), to_come)
+ rota.on_duty(at), still_to_come(arrivals, now))

[keeping.tests]
rules/tomorrow.stet: a card's forecast leaves out the beds that are already kept
- forecast.kept(hospital, planned) +
+ forecast.kept(hospital, []) +
views/under_way.stet: a kept bed that's ready is still under way
- hospital.under_way()
+ hospital.booked_chains()
rules/advice.stet: she's told to wait for a kept bed that's ready
- if not shift.hospital.under_way().is_empty() {
+ if not shift.hospital.booked.is_empty() {
views/patient_panel.stet: every kept bed has a release, whether or not it would help
- advice.releases(desk.shift, patient)
+ desk.shift.kept()
rules/advice.stet: releasing is said to help someone whom it wouldn't
- and could_releasing_help(shift, patient)
+ and not shift.kept().is_empty()
selection.stet: a picked bed hides the cards that a release opens up
- { choose(id) }
+ { @chosen = id }

[rules/search.tests]
rules/search.stet: nobody makes way by going to the room that's being left
- and not (draft.beds.is_empty() and mover.from is not none)
+ and not (draft.beds.is_empty() and mover.from is none)
rules/search.stet: someone makes way when a shorter chain would do
- and not is_leaving_it
+ and not is_leaving_it and i > 0
rules/search.stet: someone makes way for a contact who could have had their new bed
- not suspicion.is_risky(draft.avoiding, taker.patient.id, room)
+ not suspicion.is_contact(draft.avoiding, taker.patient.id)
rules/search.stet: the chain with less cleaning isn't preferred
- proposal.upgrades(hospital).size, cleaning)
+ proposal.upgrades(hospital).size, -cleaning)

[rules/model.tests]
rules/pace.stet: the clock doesn't stop for a chain that's called off
- :arrived(_) | :called_off(_, _) | :bug_found(_) => true
+ :arrived(_) | :bug_found(_) => true\n    :called_off(_, _) => false
rules/pace.stet: the clock stops for every discharge
- :went_home(_, _) => not shift.unplaced().is_empty()
+ :went_home(_, _) => true
rules/pace.stet: the clock stops for every move of a chain
- move.patient.id == move.goal and not
+ move.patient.id > 0 and not
rules/pace.stet: the clock stops when a bug leaves a bay that's open
- :bug_cleared(room) => shift.hospital.closed.has(room)
+ :bug_cleared(_) => true
rules/shift.stet: nurses settle someone who has a move booked
- or @hospital.booking_of(patient.id) is not none {
+ {
rules/shift.stet: closing a bay calls off every chain
- if @hospital.beds[move.to].room == room {
+ if @hospital.beds[move.to].room.ward == room.ward {
rules/staff.stet: cleaners take the longest job first
- turn, hospital.beds[id].cleaning_left())
+ turn, -hospital.beds[id].cleaning_left())
rules/journal.stet: undo leaves the clock where it was
- { @now = decision.at }
+ { @now = max(@now, decision.at) }

[rules/staff.tests]
rules/staff.stet: a card's time supposes that the day's cleaners stay
- rota.on_duty(at),
+ rota.on_duty(now),

[rules/advice.tests]
rules/search.stet: nobody makes way for a contact by going to a bay
- \n    and not suspicion.is_contact(draft.avoiding, mover.patient.id)\n
+ \n
rules/advice.stet: the queue's label gives the length of a risky last card
- if proposals(shift, patient).first()
+ if search.propose(shift.hospital, patient).first()
rules/advice.stet: a risky last card takes the place of two safe ones
- search.most_proposals - 1
+ search.most_proposals - 2
rules/staff.stet: a card has no time for a chain that ends with the shift
- now..=clock.shift_end
+ now..clock.shift_end

[rules/tomorrow.tests]
rules/tomorrow.stet: a card's forecast forgets the queue
- unplaced().filter(patient => hospital.bed_of(patient.id) is none)
+ unplaced().filter(patient => hospital.bed_of(patient.id) is not none)
rules/script.stet: the forecast knows about emergencies that are to come
- it.is_planned and it.at
+ it.at

[plan.tests]
views/token.stet: a token has the wrong ward's color
- data-ward={patient.specialty}
+ data-ward={patient.specialty else :medical}
rules/shift.stet: a discharge is late at its expected time
- is_late: expected < @now
+ is_late: expected <= @now
views/bed_tile.stet: a dirty bed is drawn as clean
- class.clean={bed.state == :clean}
+ class.clean={bed.is_empty()}
views/words.stet: a late discharge is still said to be expected
- if due.is_late {
+ if due.expected < shift.now - 1440 {
views/plan.stet: an empty bay is labeled for women
- else "either"
+ else "women"
app.stet: the lights go down by day
- class.dark={clock.is_night
+ class.dark={not clock.is_night
selection.stet: a dirty bed is said not to do
- if reason == :not_cleaned { none }
+ if reason == :occupied { none }
views/bed_tile.stet: a bed that won't do isn't dimmed
- class.unsuitable={@drawback is not none}
+ class.unsuitable={@drawback is none}
views/bed_tile.stet: the bed of someone who is settled doesn't say so
- if patient.is_settled { parts
+ if not patient.is_settled and patient.id > 99 { parts
views/bed_tile.stet: the picked bed isn't marked
- @is_selected or selection.target == id
+ @is_selected
views/arrows.stet: a booked chain has no arrows
- for move in desk.shift.hospital.booked key move.patient.id { <Arrow
+ for move in @proposed key move.patient.id { <Arrow
views/forecast.stet: a discharge is counted as late at its expected time
- discharge.is_late
+ discharge.expected <= desk.shift.now
views/token.stet: an isolated patient has the badge of a single room
- <PrivacyIcon kind={patient.needs}/>
+ <PrivacyIcon kind={:single}/>
views/plan.stet: tokens lie off their beds
- style.top="{spot.y}%"
+ style.top="{spot.x}%"
views/plan.stet: a ward counts only its clean beds as empty
- and bed.is_empty())
+ and bed.state == :clean)
views/bed_tile.stet: every dirty bed has a cleaner
- desk.shift.being_cleaned().has(id)
+ bed.state is :dirty(_)
views/arrows.stet: arrows point backward
- layout.arrow(desk.shift.hospital.beds[from], desk.shift.hospital.beds[move.to])
+ layout.arrow(desk.shift.hospital.beds[move.to], desk.shift.hospital.beds[from])

[beds.tests]
views/words.stet: a bay is said to be the other sex's
- patient.sex == :female
+ patient.sex == :male
views/bed_tile.stet: a dirty bed without a cleaner says that it's being cleaned
- if @has_cleaner { "Cleaning" } else { "Dirty" }
+ if @has_cleaner { "Cleaning" } else { "Cleaning" }
views/words.stet: a held bed is said to be closed
- :held => "Held"
+ :held => "Closed"
views/words.stet: a bay is said not to be isolated for someone who needs a single room
- else { "Shared" }
+ else { "Not isolated" }
views/bed_tile.stet: a deep clean is shown as half an hour
- {@drawback else "{minutes} min"}
+ {@drawback else "{min(minutes, 30)} min"}

[booking.tests]
views/clicks.stet: a double click counts twice
- click.click_count <= 1
+ click.click_count <= 2
views/chain_card.stet: a card names the wrong kind of room
- room.kind == :isolation
+ room.kind == :single
views/chain_card.stet: every card books the first chain
- { selection.book(card) }
+ { selection.book(selection.cards[0]) }
views/words.stet: a chain that outlasts the shift is given as done
- return "Not this shift"
+ return "In bed at once"
views/under_way.stet: every chain under way is given the first one's time
- desk.shift.done_at(goal)
+ desk.shift.done_at(desk.shift.hospital.booked[0].goal)
views/under_way.stet: Call off always ends the first chain
- :call_off(goal)
+ :call_off(desk.shift.hospital.booked[0].goal)
views/figures.stet: those with a chain booked aren't counted as waiting
- desk.shift.waiting.size
+ desk.shift.unplaced().size

[closing.tests]
views/alerts.stet: any closed bay is said to be clear of the bug
- is_closed and suspicion.has_had_bug(desk.shift, room) and
+ is_closed and
views/plan.stet: a bay with a bug isn't drawn as one
- class.infected={@has_bug}
+ class.infected={@is_closed}
views/alerts.stet: a bay is said to be clear while it has the bug
- and not has_bug {
+ {

[contacts.tests]
views/patient_panel.stet: everyone's panel says that they're a contact
- it.contacts.has(patient.id)
+ not it.contacts.is_empty()

[layout.tests]
views/token.css: a sleeper's badge sticks out over the bed's note on a phone
- .asleep { bottom:
+ .asleep { right: -30%; bottom:
views/debrief.css: the debrief's labels don't wrap on a phone
- white-space: normal
+ white-space: nowrap

[figures.tests]
views/chart.stet: the chart doesn't grow with the empty beds
- max(@longest_queue, @most_empty)
+ @longest_queue
views/chart.stet: the chart doesn't grow with the queue
- max(@longest_queue, @most_empty)
+ @most_empty
views/chart.stet: the chart's night starts in the evening
- x={across(clock.night_start)}
+ x={across(clock.evening)}
views/chart.stet: the chart's line for now stays at the start
- across(desk.shift.now)
+ across(clock.shift_start)
views/queue.stet: the bar under a wait fills at half the speed
- 100 * @wait.minutes
+ 50 * @wait.minutes
views/queue.stet: the bar under a wait overflows
- tally.target_wait, 100)
+ tally.target_wait, 1000)
views/waits.stet: the table flags a wait of exactly four hours
- row.waited > tally
+ row.waited >= tally
views/figures.stet: the figure for long waits is red from the start
- @figures.over_target > 0
+ @figures.over_target >= 0

[forecast.tests]
rules/tomorrow.stet: someone with a chain booked is said to be left out
- shift.unplaced().count(
+ shift.waiting.map(it => it.patient).count(
views/forecast.stet: one pip too many is filled
- i < placed
+ i <= placed
views/forecast.stet: the score is green though some don't fit
- placed == total
+ placed > 0
views/chain_card.stet: a worse forecast is shown as good news
- card.planned_fit > desk.planned_fit
+ card.planned_fit < desk.planned_fit
views/forecast.stet: the outcome comes an hour early
- desk.shift.now < clock.planned_arrive
+ desk.shift.now < clock.night_end

[debrief.tests]
rules/autopilot.stet: the autopilot books the shortest card, however risky
- advice.proposals(shift, patient).first()
+ advice.proposals(shift, patient).min_by(it => it.displaced())
views/debrief.stet: her worse figures are marked as better
- is_better={row.yours < row.theirs}
+ is_better={row.yours > row.theirs}
views/debrief.stet: a tie is marked as the autopilot's win
- row.theirs < row.yours
+ row.theirs <= row.yours
views/debrief.stet: moves and risky moves change places
- :risky_moves => figures.risky_moves
+ :risky_moves => figures.transfers
views/debrief.stet: Play this day again starts an ordinary day
- desk.start(desk.scenario, desk.seed)
+ desk.start(:ordinary, desk.seed)

[log.tests]
views/log.stet: a chain that's called off blames the wrong cause
- ", as {patient.name()} went home"
+ ", as {patient.name()} is settled"
views/log.stet: closing a bay is logged as reopening it
- "You closed
+ "You reopened
views/log.stet: the news has the time now, and not when it happened
- clock.time_of_day(latest.at)
+ clock.time_of_day(desk.shift.now)
views/log.stet: a bug that has cleared is logged as found
- "{room.label} is clear of the bug."
+ "A bug is suspected in {room.label}."

[panel.tests]
views/patient_panel.stet: one empty bed that won't do is said to do
- (1, 0) => "1 bed is empty, but it won't do
+ (1, 0) => "1 bed is empty, and it will do
views/patient_panel.stet: a full hospital is said to have a bed
- "No bed is empty."
+ "1 bed is empty."
views/patient_panel.stet: someone with a booked move is told of the wrong bed
- words.bed_name(desk.shift, move.to)} is {hold}
+ words.bed_name(desk.shift, move.from else 0)} is {hold}
rules/advice.stet: she's told to wait for 06:00 by day
- bed.occupant()?.is_settled == true
+ bed.occupant()?.is_settled == false
rules/advice.stet: she's told to wait for chains when none is under way
- if not shift.hospital.under_way().is_empty() {
+ if shift.hospital.under_way().is_empty() {
rules/advice.stet: the hint about a discharge goes by when people really leave
- not tomorrow.expected_discharges(shift).is_empty()
+ shift.script.departures.any(it => shift.now < it.actual <= clock.shift_end)
rules/advice.stet: a late discharge isn't worth waiting for
- not tomorrow.expected_discharges(shift).is_empty()
+ tomorrow.expected_discharges(shift).any(it => not it.is_late)
views/patient_panel.stet: she's told to move people at night
- and not clock.is_night(desk.shift.now)
+ and not clock.is_night(0)
views/patient_panel.stet: she's told to make room when everyone fits
- desk.planned_fit < desk.places.size
+ desk.planned_fit <= desk.places.size
selection.stet: the panel opens on someone who has no way in
- picked() else first_with_way_in() else desk.shift.unplaced().first()
+ picked() else desk.shift.unplaced().first() else first_with_way_in()

[stopping.tests]
desk.stet: a decision that gives a way in leaves the clock running
- pace.stops_for_order(@shift, trial)
+ pace.stops_for_order(trial, trial)
desk.stet: every decision stops the clock
- @is_running and pace.stops_for_order
+ @is_running or pace.stops_for_order
desk.stet: undo leaves the clock running
-   @is_running = false\n  var earlier
+   var earlier
desk.stet: skipping leaves the clock running
-   @is_running = false\n  go_to(ahead.now)
+   go_to(ahead.now)
views/top_bar.stet: the shift's progress bar is half as long
- 100.0 * clock
+ 50.0 * clock

[tabs.tests]
desk.stet: the clock runs on after another tab's change
- on.outside_change: pause()
+ on.outside_change: {}
desk.stet: an order is saved over another tab's
- if it != seen {
+ if it.now != seen.now {

[risks.tests]
views/chain_card.stet: a card blames the wrong person for the risk
- "Moving {move.patient.name()} could
+ "Moving {card.moves[0].patient.name()} could

[scrolling.tests]
views/patient_panel.css: a picked patient's heading is left behind the top bar
- scroll-margin-top: 8rem
+ scroll-margin-top: 6rem
scrolling.stet: a pick leaves the first card below the screen
-   Window.scroll_into_view(answer_id)\n
+ \n

[settling.tests]
views/patient_panel.stet: someone who is settled can be marked again
- can_settle() and not patient.is_settled
+ can_settle()

[new_shift.tests]
views/new_shift.stet: the form ignores the day number
- desk.start(@scenario, @seed else return)
+ desk.start(@scenario, journal.set_day(@scenario).seed)

[rules/pace.tests]
rules/pace.stet: the clock runs past 07:00 if everyone has a kept bed
- arrival.at == shift.now)
+ arrival.at == shift.now and not arrival.is_planned)
