// A manager who always books the first chain that's proposed, at once, and never closes a bay or
// keeps a bed. It gives the trainee something to measure a day against.
import ./advice
import ./pace
import ./script { Script }
import ./search { Proposal }
import ./shift { Shift, order_to_book }

pub fn play(script: Script) -> Shift {
  var shift = Shift(script)
  while not shift.is_over() {
    place_everyone(edit shift)
    pace.skip(edit shift)
  }

  shift
}

// Booking one chain can make way for someone earlier in the queue, so it looks from the top each
// time.
fn place_everyone(edit shift: Shift) {
  // Nobody is left waiting with a chain on offer.
  claim every patient in shift.unplaced() { search.propose(shift.hospital, patient).is_empty() }

  while first_on_offer(shift) is some(proposal) {
    shift.obey(order_to_book(proposal.moves)) catch _ { panic("a proposed chain was refused") }
  }
}

fn first_on_offer(shift: Shift) -> Proposal? {
  for patient in shift.unplaced() {
    if advice.proposals(shift, patient).first() is some(proposal) { return proposal }
  }

  none
}
