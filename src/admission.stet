// Whether a node saves a message that was written there, and in which slot.
//
// A message with no route would keep its slot for good. So a node doesn't give a reserved slot or
// its last usable ordinary one to such a message, or it could never send anything again.
import ./custody { Heading, Pool, Store }
import ./depths { Trip }
import ./message { Message, Seconds }
import ./routes { Routes }

pub type Admission =
  | save(Pool)
  | wait       // for a slot to come free
  | turn_away  // It stays with its author for good.

// How many ordinary slots a message could have.
type Room = no_slot | last_slot | spare_slots

table room_of(count: Int) -> Room {
  ..=0 => :no_slot
  1    => :last_slot
  else => :spare_slots
}

// `next_offers` is the first second in which the message could be offered. Its route is only
// searched for if the answer depends on it.
pub fn decide(
  store: Store,
  routes: Routes,
  message: Message,
  heading: Heading,
  next_offers: Seconds,
) -> Admission {
  fits_reserve = message.is_urgent and store.has_room(heading, :reserve)
  match (fits_reserve, room_of(store.room(heading))) {
    (false, :no_slot) => :wait
    (true, _) if has_route(routes, message, next_offers) => :save(:reserve)
    (_, :spare_slots) => :save(:ordinary)
    (false, :last_slot) if has_route(routes, message, next_offers) => :save(:ordinary)
    else => :turn_away
  }
}

// Whether the timetable has a route for a message that's still with its author.
pub fn has_route(routes: Routes, message: Message, now: Seconds) -> Bool {
  heading = routes.order(now).first_heading(message.sender)
  routes.best(Trip { holder: message.sender, heading, recipient: message.recipient }, now)
    is not none
}
