// A manager who always books the first chain that's proposed, at once, and never closes a bay. It
// gives the trainee something to measure a day against.
import ./pace
import ./script { Script }
import ./search
import ./shift { Shift, order_to_book }

pub fn play(script: Script) -> Shift {
  var shift = Shift(script)
  while not shift.is_over() {
    place_everyone(edit shift)
    pace.skip(edit shift)
  }

  shift
}

pub fn place_everyone(edit shift: Shift) {
  // Nobody is left waiting with a chain on offer.
  claim every patient in shift.unplaced() { search.propose(shift.hospital, patient).is_empty() }

  for patient in shift.unplaced() {
    proposal = search.propose(shift.hospital, patient).first() else continue
    shift.obey(order_to_book(proposal.moves)) catch _ { panic("a proposed chain was refused") }
  }
}
