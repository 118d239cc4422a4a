// Those who are waiting for a bed, with how long they've waited and how they could get one.
import ../desk
import ../rules/advice { Prospect }
import ../rules/clock
import ../rules/script { Arrival }
import ../rules/tally
import ../scrolling
import ../selection
import ./token { Token }
import ./words

pub view Queue() {
  <section class="panel queue">
    <h2>"Waiting for a bed"</h2>
    if selection.prospects.is_empty() { <p class="hint">"Nobody is waiting."</p> }
    <ul tabindex="-1">
      for (arrival, prospect) in selection.prospects key arrival.patient.id {
        <li><Waiter arrival={arrival} prospect={prospect}/></li>
      }
    </ul>
  </section>
}

view Waiter(arrival: Arrival, prospect: Prospect) {
  live wait = tally.wait_of(desk.shift, arrival)
  live share_of_target = min(100 * @wait.minutes / tally.target_wait, 100)

  <button
    id="waiter-{arrival.patient.id}"
    class="plain waiter"
    class.overdue={@wait.is_over_target()}
    aria-pressed={selection.patient?.id == arrival.patient.id}
    on.click={scrolling.bring_up(arrival.patient.id)}
  >
    <Token patient={arrival.patient}/>
    <span class="needs">{words.needs(arrival.patient)}</span>
    <span class="standing">
      match prospect {
        :booked(at) => <span class="badge primary">
          {words.done_at(desk.shift, arrival.patient.id, at)}
        </span>
        :way_in(0) => <span class="badge success">{words.chain_length(0)}</span>
        :way_in(displaced) => <span class="badge warning">{words.chain_length(displaced)}</span>
        :needs_kept_bed => <span class="badge danger">"Needs a kept bed"</span>
        :stuck => <span class="badge danger">"No way in"</span>
      }
      <span class="waited">{clock.span(@wait.minutes)}</span>
    </span>
    <span class="fuse" style.width="{@share_of_target}%"></span>
  </button>
}
