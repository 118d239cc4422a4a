// The patient whom the manager is looking at, and what she can do for them.
import icons { Icon }
import ../desk
import ../dialogs
import ../rules/advice { Hint }
import ../rules/bed { BedId, Move }
import ../rules/clock
import ../rules/patient { Patient }
import ../rules/search
import ../rules/suspicion
import ../scrolling
import ../selection
import ./chain_card { ChainCard }
import ./clicks
import ./token { Token }
import ./words

pub view PatientPanel() {
  <section class="panel patient" tabindex="-1">
    if selection.patient is some(patient) {
      <Choices patient={patient}/>
    } else if desk.is_over {
      <h2 id={scrolling.heading_id}>"The shift is over"</h2>
      <button id={scrolling.answer_id} class="primary" on.click={dialogs.open(:debrief)}>
        "See the debrief"
      </button>
    } else {
      <Lull/>
    }
  </section>
}

view Lull() {
  <h2>"Nobody needs a chain"</h2>
  <p class="hint">"Run the clock, and it will stop when you're needed."</p>
  if desk.planned_fit < desk.places.size and not clock.is_night(desk.shift.now) {
    <p class="verdict">
      "The planned list doesn't fit yet. "
      "Pick a planned patient in the forecast to make room and keep a bed for them."
    </p>
  }
}

view Choices(patient: Patient) {
  bed = desk.shift.hospital.bed_of(patient.id)

  <Heading patient={patient} bed={bed}/>
  if bed is not none { <Stay patient={patient}/> } else { <EmptyBeds patient={patient}/> }
  if selection.target is some(target) {
    <p class="target">
      <span>"Only chains that end in {words.bed_name(desk.shift, target)}"</span>
      <button class="link" on.click={selection.choose(patient.id)}>"Any bed"</button>
    </p>
  }
  <Cards patient={patient}/>
  <Releases patient={patient}/>
  if not desk.can_undo and not selection.cards.is_empty() {
    <p class="hint">
      "Point at a chain to see it on the plan. Book the one you like, and then run the clock. "
      <button class="link" on.click={dialogs.open(:help)}>"Read the rules"</button>
    </p>
  }
}

view Heading(patient: Patient, bed: BedId?) {
  <header id={scrolling.heading_id}>
    <Token patient={patient}/>
    <hgroup>
      <h2>
        if bed is some(id) {
          "{patient.name()} in {words.bed_name(desk.shift, id)}"
        } else {
          "A bed for {patient.name()}"
        }
      </h2>
      <p class="hint">{words.needs(patient)}</p>
    </hgroup>
    if not selection.is_in_queue {
      <button class="ghost icon small" aria-label="Back to the queue" on.click={selection.clear()}>
        <Icon name={icons.x}/>
      </button>
    }
  </header>
}

view Stay(patient: Patient) {
  bays = suspicion.current(desk.shift).filter(it => it.contacts.has(patient.id)).map(it => it.bay)

  for bay in bays.sorted_by(it => Int(it)) {
    <p class="contact danger">
      <Icon name={icons.bug}/>"Has been in {bay.label}, where a bug is suspected."
    </p>
  }
  if words.discharge(desk.shift, patient) is some(discharge) {
    <p class="hint">"{discharge}. The bed isn't counted as free until they've gone."</p>
  }
  if desk.shift.can_settle() and not patient.is_settled {
    <button on.click={desk.give(:settle(patient.id))}>
      <Icon name={icons.moon}/>"Mark as settled for the night"
    </button>
  }
}

view EmptyBeds(patient: Patient) {
  live empty = desk.shift.hospital.bed_ids().filter(id => desk.shift.hospital.beds[id].is_empty())
  live suitable = @empty.count(id => selection.obstacle(id) is none)

  if selection.seeker is not none {
    <p class="empty-beds">
      match (@empty.size, @suitable) {
        (0, _) => "No bed is empty."
        (1, 0) => "1 bed is empty, but it won't do for {patient.name()}."
        (1, _) => "1 bed is empty, and it will do for {patient.name()}."
        (count, 0) => "{count} beds are empty, but none will do for {patient.name()}."
        (count, suitable) => "{count} beds are empty, and {suitable} will do for {patient.name()}."
      }
    </p>
  }
}

view Cards(patient: Patient) {
  if selection.cards.is_empty() {
    <p id={scrolling.answer_id} class="verdict">{why_no_cards(patient)}</p>
  } else {
    <ol class="options">
      for index, card in selection.cards key index {
        <ChainCard
          index={index}
          card={card}
          id={if index == 0 { scrolling.answer_id } else { none }}
        />
      }
    </ol>
  }
}

// A planned patient's own bed can be released, and so can any that would let in someone waiting.
view Releases(patient: Patient) {
  if desk.shift.kept().first_where(it => it.patient.id == patient.id) is some(own) {
    <Release kept={own} detail=""/>
  } else if selection.prospect == :needs_kept_bed {
    for kept in advice.releases(desk.shift, patient) key kept.goal {
      <Release kept={kept} detail=", kept for {kept.patient.name()}"/>
    }
  }
}

view Release(kept: Move, detail: Str) {
  <button on.click={if clicks.is_first(event) { selection.release(kept.goal) }}>
    "Release {words.bed_name(desk.shift, kept.to)}{detail}"
  </button>
}

fn why_no_cards(patient: Patient) -> Text {
  name = patient.name()
  if patient.is_settled {
    return "{name} is settled for the night, and can't be moved until 06:00."
  }

  if desk.shift.hospital.booking_of(patient.id) is some(move) {
    hold = words.hold_for(desk.shift, patient.id).word
    return "{words.bed_name(desk.shift, move.to)} is {hold} for {name}."
  }

  if selection.target is some(target) and selection.obstacle(target) is some(reason) {
    bed = words.bed_name(desk.shift, target)
    return "{bed} won't do for {name}. {words.obstacle(reason, patient)}."
  }

  if desk.shift.hospital.bed_of(patient.id) is not none {
    return "No other bed was found for {name}."
  }

  help = sentence_for(advice.hint(desk.shift, patient, selection.prospect))
  "No chain that moves up to {search.most_displaced} others would free a bed. {help}"
}

table sentence_for(hint: Hint) -> Str {
  :release_one        => "There would be one if you released a kept bed."
  :release_several    => "Releasing kept beds might help."
  :reopen             => "Reopening a bay might help."
  :wait_for_chains    => "There may be one when the chains under way are done."
  :wait_for_morning   => "There may be one at 06:00, when people can be moved again."
  :wait_for_discharge => "There may be one after a discharge."
  :move_someone       => "Nobody else is expected to go home. Moving someone yourself might help."
}
