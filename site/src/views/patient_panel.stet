// The patient whom the manager is looking at, and what she can do for them.
import ../desk
import ../rules/patient { Patient }
import ../rules/search
import ../selection
import ./option_card { OptionCard }
import ./token { Token }
import ./words

pub view PatientPanel() {
  <section class="panel patient" tabindex="-1">
    if selection.patient is some(patient) {
      <header>
        <Token patient={patient}/>
        <hgroup>
          <h2>"A bed for {patient.name()}"</h2>
          <p class="hint">{words.needs(patient)}</p>
        </hgroup>
      </header>
      <Options patient={patient}/>
    } else {
      <h2>"Nothing to decide"</h2>
      <p class="hint">"Run the clock. It stops by itself when you're needed."</p>
    }
  </section>
}

view Options(patient: Patient) {
  if desk.shift.hospital.booking_of(patient.id) is some(move) {
    <p class="verdict">"{words.bed_name(desk.shift, move.to)} is held for {patient.name()}."</p>
  } else if selection.options.is_empty() {
    <p class="verdict">
      "No chain that moves up to {search.most_displaced} others would free a bed."
    </p>
  } else {
    <ol class="options">
      for index, option in selection.options key index {
        <OptionCard index={index} option={option}/>
      }
    </ol>
  }
}
