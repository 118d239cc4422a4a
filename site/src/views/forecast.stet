// Whether tomorrow's planned admissions would fit, and once they've come, whether they did.
import ../desk
import ../rules/bed { BedId }
import ../rules/clock
import ../rules/patient { Patient }
import ../rules/tally
import ../rules/tomorrow { Place }
import ../scrolling
import ../selection
import ./token { Token }
import ./words

pub view Forecast() {
  <section class="panel forecast">
    if desk.shift.now < clock.planned_arrive { <Prediction/> } else { <Outcome/> }
  </section>
}

view Prediction() {
  live expected = tomorrow.expected_discharges(desk.shift)
  live when = if desk.shift.now < clock.day { "tomorrow" } else { "today" }
  live late = @expected.count(discharge => discharge.is_late)
  live left_out = tomorrow.left_out(desk.shift)

  <h2>"Planned for {@when} " <small>{clock.time_of_day(clock.planned_arrive)}</small></h2>
  <Score placed={desk.planned_fit} total={desk.places.size}>"would fit"</Score>
  if @left_out > 0 {
    people = @left_out.with_noun("person who is", "people who are")
    caveat = if desk.planned_fit > 0 { ", so this may fall" } else { "" }
    <p class="left-out">"No bed is set aside for {people} waiting{caveat}."</p>
  }
  <ul>
    for place in desk.places key place.patient.id {
      <li><Choice place={place}/></li>
    }
  </ul>
  <p class="hint">
    "This counts beds that are empty now, after those who are waiting, with no moves. "
    "Pick someone to keep a bed for them, ahead of anyone else."
  </p>
  if not @expected.is_empty() {
    <p class="hint uncounted">
      <strong>"Not counted: "</strong>
      {@expected.size.with_noun("expected discharge", "expected discharges")}
      if @late > 0 { ", {@late} running late" }
      "."
    </p>
  }
}

view Choice(place: Place) {
  <button
    id="planned-{place.patient.id}"
    class="plain row"
    aria-pressed={selection.patient?.id == place.patient.id}
    on.click={scrolling.bring_up(place.patient.id)}
  >
    <Planned patient={place.patient} bed={place.bed} has_booked_chain={place.has_booked_chain}/>
  </button>
}

view Outcome() {
  live waits = tally.waits(desk.shift).filter(wait => wait.arrival.is_planned)

  <h2>"Planned for today"</h2>
  <Score placed={@waits.count(wait => wait.bed is not none)} total={@waits.size}>"admitted"</Score>
  <ul>
    for wait in @waits key wait.arrival.patient.id {
      <li class="row"><Planned patient={wait.arrival.patient} bed={wait.bed}/></li>
    }
  </ul>
}

view Score(placed: Int, total: Int, children: view()) {
  <p class="score" class.all={placed == total}>
    <span><strong>"{placed} of {total} "</strong>children()</span>
    <span class="pips" aria-hidden="true">
      for i in 0..total { <span class.filled={i < placed}></span> }
    </span>
  </p>
}

view Planned(patient: Patient, bed: BedId?, has_booked_chain: Bool = false) {
  <Token patient={patient}/>
  <span class="needs">
    {patient.specialty?.label else "Any ward"}
    if patient.needs == :single { ", single" }
  </span>
  match (bed, has_booked_chain) {
    (some(id), true) => <span class="badge primary">"{words.bed_name(desk.shift, id)} kept"</span>
    (some(id), false) => <span class="badge success">{words.bed_name(desk.shift, id)}</span>
    (none, true) => <span class="badge warning">"Making room"</span>
    (none, false) => <span class="badge">"No bed"</span>
  }
}
