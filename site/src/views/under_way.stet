// The chains that have been booked and aren't done or ready yet.
import ../desk
import ./steps { Steps }
import ./words

pub view UnderWay() {
  live chains = desk.shift.hospital.under_way()

  if not @chains.is_empty() and not desk.is_over {
    <section class="panel under-way">
      <h2>"Under way"</h2>
      for goal, moves in @chains key goal {
        name = moves[moves.size - 1].patient.name()
        <article>
          <header>
            <h3>
              "For {name} "
              <small>{words.done_at(desk.shift, goal, desk.shift.done_at(goal))}</small>
            </h3>
            <button
              class="small ghost"
              aria-label="Call off the chain for {name}"
              on.click={if event.click_count <= 1 { desk.give(:call_off(goal)) }}
            >
              "Call off"
            </button>
          </header>
          <Steps moves={moves}/>
        </article>
      }
    </section>
  }
}
