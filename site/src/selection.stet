// Whom the manager is looking at, and the chains that are on offer for them.
import ./desk
import ./rules/advice { Option, Prospect }
import ./rules/patient { Patient, PatientId }
import ./rules/shift { order_to_book }

var chosen: PatientId? = none
var previewed_index: Size = 0

pub live prospects = desk.shift.waiting.map(it => (it, advice.prospect(desk.shift, it.patient)))

// Until she picks someone, it's the first in the queue that she can help.
pub live patient: Patient? = picked() else first_with_way_in() else desk.shift.unplaced().first()

pub live options: List<Option> = if @patient is some(patient) {
  advice.options(desk.shift, patient)
} else {
  []
}

// The option that's drawn on the floor plan.
pub live previewed: Option? = @options.get(@previewed_index) else @options.first()

fn picked() -> Patient? { desk.shift.patient(try @chosen) }

fn first_with_way_in() -> Patient? {
  (arrival, _) = try @prospects.first_where(((_, prospect)) => prospect is :way_in(_))
  arrival.patient
}

// The clock stops, so that the options don't change while she reads them.
pub fn choose(id: PatientId) {
  desk.pause()
  clear()
  @chosen = id
}

pub fn preview(index: Size) { @previewed_index = index }

pub fn clear() { (@chosen, @previewed_index) = (none, 0) }

// A choice lasts until the clock moves, so that each new arrival comes to her attention.
task clear_as_time_passes {
  restart on desk.shift.now

  clear()
}

pub fn book(option: Option) {
  desk.give(order_to_book(option.moves))
  clear()
}
