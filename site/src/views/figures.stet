// The running figures along the top of the page.
import ../desk
import ../rules/clock
import ../rules/tally

pub view Figures() {
  live figures = tally.count(desk.shift)
  live beds = desk.shift.hospital.beds
  live dirty = @beds.count(bed => bed.state is :dirty(_))
  live clean = @beds.count(bed => bed.state == :clean)

  <dl class="figures">
    <Figure name="Waiting" figure="{desk.shift.waiting.size}">
      "{@figures.admitted} admitted"
    </Figure>
    <Figure name="Mean wait" figure={clock.span(@figures.mean_wait)}>
      "longest {clock.span(@figures.longest_wait)}"
    </Figure>
    <Figure
      name="Over 4 hours"
      figure="{@figures.over_target}"
      class.bad={@figures.over_target > 0}
    >
      "of {@figures.arrived} so far"
    </Figure>
    <Figure name="Empty beds" figure="{@clean + @dirty}">"{@clean} clean, {@dirty} dirty"</Figure>
    <Figure name="Cleaners" figure="{desk.shift.cleaners()}">
      "{desk.shift.being_cleaned().size} busy"
    </Figure>
    <Figure name="Bed moves" figure="{@figures.transfers}">
      "{@figures.risky_moves.with_noun("bug risk", "bug risks")}"
    </Figure>
  </dl>
}

view Figure(name: Str, figure: Str, children: view(), ...div) {
  <div ...>
    <dt>{name}</dt>
    <dd><strong>"{figure} "</strong><small>children()</small></dd>
  </div>
}
