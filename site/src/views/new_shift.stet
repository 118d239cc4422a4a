// The form that starts another shift.
import icons { Icon }
import widgets/dialog
import ../desk
import ../dialogs
import ../rules/journal
import ../rules/script { Scenario }
import ../selection

fn random_day() -> Int { 1 + Random.below(9999) }

pub view NewShift() {
  var scenario = desk.scenario
  var seed: Int? = if desk.is_over { random_day() } else { desk.seed }
  var has_chosen_day = false

  // Each scenario suggests a day, but not over one that she has chosen.
  fn pick(choice: Scenario) {
    @scenario = choice
    if not @has_chosen_day { @seed = journal.set_day(choice).seed }
  }

  fn roll() { (@seed, @has_chosen_day) = (random_day(), true) }

  fn start() {
    desk.start(@scenario, @seed else return)
    selection.clear()
    dialogs.close()
  }

  <dialog.Dialog aria-label="New shift" class="new-shift" on.close={dialogs.close()}>
    <h2>"New shift"</h2>
    <form on.submit={start()}>
      <fieldset aria-label="Scenario">
        for choice in Scenario.all {
          <label class="scenario">
            <input
              type="radio"
              name="scenario"
              aria-label={choice.label}
              checked={@scenario == choice}
              on.change={pick(choice)}
            />
            <span><strong>{choice.label}</strong><small>{summary(choice)}</small></span>
          </label>
        }
      </fieldset>
      <div class="day">
        <label>
          "Day number"
          <input inputmode="numeric" value={edit @seed} on.input={@has_chosen_day = true}/>
        </label>
        <button type="button" on.click={roll()}>
          <Icon name={icons.dices}/>"Random day"
        </button>
      </div>
      <p class="hint">
        "The same number always gives the same day, so a class can compare results."
        if desk.can_undo and not desk.is_over {
          <strong>" Starting ends the shift that you're in."</strong>
        }
      </p>
      <footer>
        <button type="button" class="ghost" on.click={dialogs.close()}>"Cancel"</button>
        <button class="primary" disabled={@seed is none}>"Start"</button>
      </footer>
    </form>
  </dialog.Dialog>
}

fn summary(scenario: Scenario) -> Text {
  cleaners = scenario.cleaners.with_noun("cleaner", "cleaners")
  bugs = scenario.bugs.with_noun("suspected bug", "suspected bugs")
  "{scenario.emergencies} emergencies, {scenario.planned} planned, {cleaners} by day, {bugs}"
}
