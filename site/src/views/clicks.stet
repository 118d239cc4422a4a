// Makes a double click count once.

// Booking, calling off, releasing, cleaning first and answering an alert all rearrange the page. So
// a second click could land on a button that she hasn't seen, such as the next patient's Book or
// the next chain's Call off. A press from the keyboard has a count of 0.
pub fn is_first(click: PointerEvent) -> Bool { click.click_count <= 1 }
