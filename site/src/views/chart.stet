// The queue and the empty beds over the whole shift. Wherever both are above zero, people were
// waiting while beds stood empty.
import ../desk
import ../rules/clock { Minute }
import ../rules/shift { Census }

const hours_between_labels = 4

pub view Chart() {
  live censuses = desk.shift.censuses + [desk.shift.census()]
  live longest_queue = @censuses.map(it => it.waiting).max() else 0
  live most_empty = @censuses.map(it => it.empty_beds).max() else 0
  live top = max(max(@longest_queue, @most_empty).ceil_div(2) * 2, 8)

  <section class="panel chart">
    <header>
      <h2>"The queue and the empty beds"</h2>
      <p class="key">
        <span class="waiting">"Waiting"</span><span class="beds">"Empty beds"</span>
      </p>
    </header>
    <div class="plot">
      <svg
        viewBox="0 0 100 {@top}"
        preserveAspectRatio="none"
        role="img"
        aria-label="The queue has reached {@longest_queue}, and the empty beds {@most_empty}."
      >
        <rect
          class="night"
          x={across(clock.night_start)}
          width={across(clock.night_end) - across(clock.night_start)}
          height={@top}
        />
        <path class="grid" d="M 0 0 H 100 M 0 {@top / 2} H 100 M 0 {@top} H 100"/>
        <path class="waiting" d="{staircase(@censuses, @top, it => it.waiting)} V {@top} H 0 Z"/>
        <path class="beds" d={staircase(@censuses, @top, it => it.empty_beds)}/>
        <path class="now" d="M {across(desk.shift.now)} 0 V {@top}"/>
      </svg>
      for count in [0, @top / 2, @top] {
        <span class="count" style.bottom="{100 * count / @top}%">{count}</span>
      }
      for at in clock.shift_start..=clock.shift_end by hours_between_labels * clock.hour {
        <span class="hour" style.left="{across(at)}%">{clock.time_of_day(at)}</span>
      }
    </div>
  </section>
}

fn across(at: Minute) -> F64 { 100.0 * clock.share_of_shift(at) }

// A path that stays level until the figure changes, and then steps to its new height.
fn staircase(censuses: [Census], top: Int, figure: fn(Census) -> Int) -> Text {
  var path = "M 0 {top - figure(censuses[0])}"
  for i in 1..censuses.size {
    if figure(censuses[i]) != figure(censuses[i - 1]) or i == censuses.size - 1 {
      path.add(" H {across(censuses[i].at).to_fixed(1)} V {top - figure(censuses[i])}")
    }
  }

  path
}
