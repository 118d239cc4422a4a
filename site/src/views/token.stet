// The counter that stands for a patient. Its shape is their sex, its color is their specialty, and
// its badges are their other needs.
import icons { Icon }
import ../rules/patient { Patient, Privacy }

pub view Token(patient: Patient) {
  <span class="token" data-sex={patient.sex} data-ward={patient.specialty}>
    {patient.name()}
    if patient.needs != :bay {
      <span class="need"><PrivacyIcon kind={patient.needs}/></span>
    }
    if patient.is_settled { <span class="asleep"><Icon name={icons.moon}/></span> }
  </span>
}

pub view PrivacyIcon(kind: Privacy) {
  match kind {
    :isolation => <Icon name={icons.biohazard} class="isolation"/>
    :single => <Icon name={icons.door_closed}/>
    :bay => <Icon name={icons.users}/>
  }
}
