// One bed on the floor plan, with a word or two on what's happening to it.
import icons { Icon }
import ../desk
import ../rules/bed { Bed, BedId }
import ../rules/clock
import ../rules/patient { Patient }
import ../selection
import ./layout
import ./words

pub view BedTile(id: BedId, bed: Bed) {
  live area = layout.bed_area(bed)
  live has_cleaner = desk.shift.being_cleaned().has(id)
  live is_selected = bed.occupant() is some(patient) and selection.patient?.id == patient.id
  live drawback = if bed.is_empty() { drawback_of(id) } else { none }
  live description = describe(id, bed, @has_cleaner)

  <button
    id="bed-{id}"
    class="bed plain"
    class.clean={bed.state == :clean}
    class.dirty={bed.state is :dirty(_)}
    class.cleaning={@has_cleaner}
    class.unsuitable={@drawback is not none}
    style.left="{@area.left}%"
    style.top="{@area.top}%"
    style.width="{@area.width}%"
    style.height="{@area.height}%"
    aria-label={@description}
    aria-pressed={@is_selected or selection.target == id}
    data-tip={@description}
    on.click={selection.pick_bed(id)}
  >
    if bed.room.kind == :bay { <span class="name">{bed.name()}</span> }
    match bed.state {
      :taken(patient) => <Discharge patient={patient}/>
      :dirty(minutes) => {
        <span class="state">
          if @has_cleaner { "Cleaning" } else { "Dirty" }
        </span>
        <span class="note">{@drawback else "{minutes} min"}</span>
        if @has_cleaner {
          <span class="mop"><Icon name={icons.brush_cleaning}/></span>
        }
      }
      :clean => {
        <span class="state">"Empty"</span>
        if @drawback is some(drawback) { <span class="note">{drawback}</span> }
      }
    }
  </button>
}

view Discharge(patient: Patient) {
  discharge = desk.shift.expected_discharge(patient.id) else return

  <span class="note leaving" class.late={discharge.is_late}>
    <span>
      if discharge.is_late { "Late" } else { "Home" }
    </span>
    " {clock.time_of_day(discharge.expected)}"
  </span>
}

fn drawback_of(id: BedId) -> Text? {
  words.obstacle(try selection.obstacle(id), try selection.seeker)
}

fn describe(id: BedId, bed: Bed, has_cleaner: Bool) -> Text {
  state = match bed.state {
    :clean => "empty and clean"
    :dirty(minutes) if has_cleaner => "being cleaned, {minutes} min to go"
    :dirty(minutes) => "waiting for a cleaner, {minutes} min of work"
    :taken(patient) => describe_occupant(patient)
  }

  hold = desk.shift.hospital.booking_for(id).map(move => {
    " · {words.hold_for(desk.shift, move.patient.id).tip} {move.patient.name()}"
  })

  "{bed.name()}: {state}{hold else ""}"
}

fn describe_occupant(patient: Patient) -> Text {
  var parts: List<Text> = [patient.name(), words.needs(patient)]
  if patient.is_settled { parts.push("Settled for the night") }
  if words.discharge(desk.shift, patient) is some(discharge) { parts.push(discharge) }
  parts.join(" · ")
}
