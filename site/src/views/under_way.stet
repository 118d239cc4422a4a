// The chains that have been booked and aren't done or ready yet.
import icons { Icon }
import ../desk
import ../rules/clock
import ../rules/patient { PatientId }
import ./clicks
import ./steps { Steps }
import ./words

pub view UnderWay() {
  live chains = desk.shift.hospital.under_way()

  if not @chains.is_empty() and not desk.is_over {
    <section class="panel under-way">
      <h2>"Under way"</h2>
      for goal, moves in @chains key goal {
        name = moves[moves.size - 1].patient.name()
        // It takes the focus when its Clean first button goes.
        <article id="chain-{goal}" tabindex="-1" aria-labelledby="chain-{goal}-heading">
          <header>
            <h3 id="chain-{goal}-heading">
              "For {name} "
              <small>{words.done_at(desk.shift, goal, desk.shift.done_at(goal))}</small>
            </h3>
            <button
              class="small ghost"
              aria-label="Call off the chain for {name}"
              on.click={if clicks.is_first(event) { desk.give(:call_off(goal)) }}
            >
              "Call off"
            </button>
          </header>
          <Steps moves={moves}/>
          <CleanFirst goal={goal}/>
        </article>
      }
    </section>
  }
}

view CleanFirst(goal: PatientId) {
  live sooner = desk.shift.sooner_at(goal)

  if @sooner is some(at) {
    <button
      class="small clean-first"
      aria-describedby="chain-{goal}-heading"
      on.click={if clicks.is_first(event) { desk.give(:clean_first(goal)) }}
    >
      <Icon name={icons.brush_cleaning}/>"Clean first: {clock.time_of_day(at)}"
    </button>
  }
}
