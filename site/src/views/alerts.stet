// Messages from infection control, each with the button that answers it.
import icons { Icon }
import ../desk
import ../rules/rooms { Room }
import ../rules/shift { Order }
import ../rules/suspicion
import ./clicks

pub view Alerts() {
  <div class="alerts" role="status">
    for room in Room.all if not desk.is_over {
      is_closed = desk.shift.hospital.closed.has(room)
      has_bug = suspicion.has_bug(desk.shift, room)
      if has_bug and not is_closed {
        <Alert class="warn" button="Close it" order={:close(room)}>
          <strong>"Suspected stomach bug in {room.label}. "</strong>
          "Moving anyone in, or out to another bay, could spread it."
        </Alert>
      } else if is_closed and suspicion.has_had_bug(desk.shift, room) and not has_bug {
        <Alert class="clear" button="Reopen it" order={:reopen(room)}>
          <strong>"{room.label} is clear of the bug, "</strong>"but it's closed."
        </Alert>
      }
    }
  </div>
}

view Alert(button: Str, order: Order, children: view(), ...div) {
  <div ...>
    <Icon name={icons.bug}/>
    <p>children()</p>
    <button class="small" on.click={if clicks.is_first(event) { desk.give(order) }}>
      {button}
    </button>
  </div>
}
