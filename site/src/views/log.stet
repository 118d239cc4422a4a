// What has happened so far, in words.
import ../desk
import ../rules/bed { BedId }
import ../rules/clock
import ../rules/events { Cause, Event }
import ./words

pub view ShiftLog() {
  <section class="panel log">
    <h2>"Log"</h2>
    <ol tabindex="0" aria-label="Log, newest first">
      for i in reverse 0..desk.shift.log.size {
        entry = desk.shift.log.get(i) else continue
        <li class.fresh={entry.at == desk.shift.now}>
          <time>"{clock.time_of_day(entry.at)} "</time>
          <span>{describe(entry.event)}</span>
        </li>
      }
    </ol>
  </section>
}

// All that happened at the latest time that anything did, which says why the clock has stopped.
pub fn news() -> Text {
  latest = desk.shift.log.last() else return ""
  entries = desk.shift.log.filter(entry => entry.at == latest.at).reversed()
  "{clock.time_of_day(latest.at)} · {entries.map(entry => describe(entry.event)).join(" ")}"
}

fn describe(event: Event) -> Text {
  match event {
    :arrived(patient) => "{patient.name()} needs a bed."
    :booked(patient, to) => "You booked {bed(to)} for {patient.name()}."
    :kept(patient, id) => "You kept {bed(id)} for {patient.name()}."
    :released(patient, id) => "You released {bed(id)}, which was kept for {patient.name()}."
    :asked_clean_first(patient) =>
      "You asked for the beds for {patient.name()} to be cleaned first."
    :moved(move, is_risky) => {
      route = if move.from is some(from) { "moved from {bed(from)}" } else { "was admitted" }
      risk = if is_risky { ", risking the bug" } else { "" }
      "{move.patient.name()} {route} to {bed(move.to)}{risk}."
    }
    :called_off(patient, cause) => "The chain for {patient.name()} was called off{because(cause)}."
    :went_home(patient, from) => "{patient.name()} went home from {bed(from)}."
    :settled(patient) => "You marked {patient.name()} as settled."
    :closed(room) => "You closed {room.label}."
    :reopened(room) => "You reopened {room.label}."
    :bug_found(room) => "A bug is suspected in {room.label}."
    :bug_cleared(room) => "{room.label} is clear of the bug."
    :last_call => "People start to settle in an hour. Move anyone for tomorrow now."
    :night_fell => "People are starting to settle for the night."
    :morning_came => "It's morning, and people can be moved again."
  }
}

fn because(cause: Cause) -> Text {
  match cause {
    :asked => ""
    :went_home(patient) => ", as {patient.name()} went home"
    :settled(patient) => ", as {patient.name()} is settled"
    :closed(room) => ", as {room.label} is closed"
  }
}

fn bed(id: BedId) -> Text { words.bed_name(desk.shift, id) }
