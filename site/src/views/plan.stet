// The floor plan: three wards, with their rooms, their beds and the people in them.
import icons { Icon }
import ../desk
import ../rules/patient { Ward }
import ../rules/rooms { Room }
import ../rules/suspicion
import ./arrows { Arrows, Tags }
import ./bed_tile { BedTile }
import ./layout
import ./token { PrivacyIcon, Token }

pub view FloorPlan() {
  // Tokens keep their order in the page, so that one slides when its patient changes bed.
  live occupied = desk.shift.hospital.beds
    .filter_map(bed => bed.occupant().map(patient => (patient, layout.pillow(bed))))
    .sorted_by(((patient, _)) => patient.id)

  <section class="plan" aria-label="Floor plan">
    for ward in Ward.all { <WardArea ward={ward}/> }
    for room in Room.all {
      <RoomArea room={room}/>
      for id, bed in desk.shift.hospital.beds key id {
        if bed.room == room { <BedTile id={id} bed={bed}/> }
      }
    }
    for (patient, spot) in @occupied key patient.id {
      <div class="piece" aria-hidden="true" style.left="{spot.x}%" style.top="{spot.y}%">
        <Token patient={patient}/>
      </div>
    }
    <Arrows/>
    <Tags/>
  </section>
}

view Placed(area: layout.Area, children: view(), ...div) {
  <div
    style.position="absolute"
    style.left="{area.left}%"
    style.top="{area.top}%"
    style.width="{area.width}%"
    style.height="{area.height}%"
    ...
  >
    children()
  </div>
}

view WardArea(ward: Ward) {
  live empty = desk.shift.hospital.beds.count(bed => bed.room.ward == ward and bed.is_empty())

  <Placed area={layout.ward_area(ward)} class="ward" data-ward={ward}>
    <h2>"{ward.label} " <small>"{@empty} empty"</small></h2>
  </Placed>
}

view RoomArea(room: Room) {
  live is_closed = desk.shift.hospital.closed.has(room)
  live has_bug = suspicion.has_bug(desk.shift, room)

  <Placed
    area={layout.room_area(room)}
    class="room"
    class.closed={@is_closed}
    class.infected={@has_bug}
    data-kind={room.kind}
  >
    <header>
      <h3>
        if room.kind != :bay { <PrivacyIcon kind={room.kind}/> }
        {room.label}
        if room.kind == :bay {
          <small>" {desk.shift.hospital.sex_of(room)?.plural else "either"}"</small>
        }
      </h3>
      if room.kind == :bay { <Door room={room} is_closed={@is_closed}/> }
    </header>
    if @is_closed or @has_bug {
      <p class="sign">
        if @has_bug { <span class="bug"><Icon name={icons.bug}/>"Bug"</span> }
        if @is_closed { <span>"Closed"</span> }
      </p>
    }
  </Placed>
}

view Door(room: Room, is_closed: Bool) {
  live label = "{if is_closed { "Reopen" } else { "Close" }} {room.label}"

  <button
    class="plain door"
    aria-label={@label}
    data-tip={@label}
    disabled={desk.is_over}
    on.click={desk.give(if is_closed { :reopen(room) } else { :close(room) })}
  >
    <Icon name={if is_closed { icons.lock } else { icons.lock_open }}/>
  </button>
}
