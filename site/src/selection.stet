// Whom the manager is looking at, and their cards.
import ./desk
import ./rules/advice { Card, Prospect }
import ./rules/bed { BedId }
import ./rules/hospital { Refusal }
import ./rules/patient { Patient, PatientId }
import ./rules/search
import ./rules/shift { order_to_book }

var chosen: PatientId? = none
var previewed_index: Size = 0

// The one bed that she wants chains for, if she has picked one.
pub var target: BedId? = none

pub live prospects = desk.shift.waiting.map(it => (it, advice.prospect(desk.shift, it.patient)))

// Until she picks someone, it's the first in the queue that she can help.
pub live patient: Patient? = if desk.is_over {
  none
} else {
  picked() else first_with_way_in() else desk.shift.unplaced().first()
}

pub live cards: List<Card> = if @patient is some(patient) {
  advice.cards(desk.shift, patient, to: @target)
} else {
  []
}

// How the patient stands, if they're in the queue.
pub live prospect: Prospect? =
  @prospects.first_where(((arrival, _)) => arrival.patient.id == @patient?.id).map(it => it.1)

pub live is_in_queue = @prospect is not none

// The card that's drawn on the floor plan.
pub live previewed: Card? = @cards.get(@previewed_index) else @cards.first()

// The patient, unless they're settled or already have a bed held.
pub live seeker: Patient? = if @patient is some(patient)
    and search.can_be_moved(desk.shift.hospital, patient) {
  patient
} else {
  none
}

// What keeps the patient out of this bed, other than its cleaning.
pub fn obstacle(bed: BedId) -> Refusal? {
  reason = try desk.shift.hospital.obstacle(try @seeker, bed)
  if reason == :not_cleaned { none } else { reason }
}

fn picked() -> Patient? { desk.shift.patient(try @chosen) }

fn first_with_way_in() -> Patient? {
  (arrival, _) = try @prospects.first_where(((_, prospect)) => prospect is :way_in(_))
  arrival.patient
}

// The clock stops, so that the cards don't change while she reads them.
pub fn choose(id: PatientId) {
  desk.pause()
  clear()
  @chosen = id
}

// A bed with someone in it stands for them, and an empty one is somewhere for the patient to go.
// Picking either a second time lets it go.
pub fn pick_bed(bed: BedId) {
  if desk.shift.hospital.beds[bed].occupant() is some(occupant) {
    if @chosen == occupant.id { clear() } else { choose(occupant.id) }
  } else if @seeker is some(patient) {
    was_target = @target == bed
    choose(patient.id)
    if not was_target { @target = bed }
  }
}

pub fn preview(index: Size) { @previewed_index = index }

pub fn clear() { (@chosen, @target, @previewed_index) = (none, none, 0) }

live occupants = desk.shift.hospital.beds.map(bed => bed.occupant()?.id)

// A choice lasts until the clock moves, so that each new arrival comes to her attention. It also
// ends if anyone changes bed, as they can by Undo or from another tab, since hers may no longer be
// empty.
task clear_as_things_change {
  restart on desk.shift.now, @occupants

  clear()
}

pub fn book(card: Card) {
  desk.give(order_to_book(card.moves))
  clear()
}

// The clock stops and any picked bed is let go, so that she sees all the cards that this opens up.
pub fn release(kept_for: PatientId) {
  if @patient?.id is some(id) { choose(id) }
  desk.give(:call_off(kept_for))
}
