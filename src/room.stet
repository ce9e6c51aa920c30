// Shares out the server's connections, so that nobody can take them all and keep the others out
// past the deadline. Each connection has a seat. One more than its holder may have takes the place
// of that holder's oldest, so a newcomer is never turned away for connections that were left open.
must only panic explicitly

import tasks

const seats_per_member = 10
const unseated = tasks.Notify.new()

pub type SeatId = distinct Int

// Until they sign in, clients can't be told apart, so they count as one holder.
pub type Holder = strangers | member(name: Text)

data Seat { id: SeatId, holder: Holder }

pub shared port Room = Seating { seat_stranger, seat_member, leave, is_seated }

// The seats are in the order that their holders took them.
pub type Seating { max_connections: Int, seats: List<Seat> = [], last_id: Int = 0 }
  // Strangers never fill the server, unless members have left them no more than one seat.
  claim @seats.size < @max_connections or @seats.count(seat => seat.holder is :strangers) <= 1

pub fn new(max_connections: Int) -> Seating { Seating { max_connections } }

pub fn Seating.seat_stranger(edit self) -> SeatId {
  @last_id = @last_id +% 1  // An id only has to differ from those that are still in use.
  id = SeatId(@last_id)
  @take_seat(Seat { id, holder: :strangers }, @max_connections / 2)
  id
}

pub fn Seating.seat_member(edit self, id: SeatId, name: Str) {
  @leave(id)
  @take_seat(Seat { id, holder: :member(name) }, seats_per_member)
}

fn Seating.take_seat(edit self, take seat: Seat, limit: Int) {
  is_at_limit = @seats.count(other => other.holder == seat.holder) >= limit
  if is_at_limit and @seats.first_where(other => other.holder == seat.holder)?.id is some(oldest) {
    @leave(oldest)
    unseated.derive(Int(oldest)).wake_all()
  }

  @seats.push(seat)
}

pub fn Seating.leave(edit self, id: SeatId) { @seats.retain(seat => seat.id != id) }

pub fn Seating.is_seated(self, id: SeatId) -> Bool { @seats.any(seat => seat.id == id) }

// Dropping this frees the seat, however its connection ends.
pub unique type Ticket { pub readonly seat: SeatId } cleanup Room.leave(seat)

pub fn enter() -> Ticket { Ticket { seat: Room.seat_stranger() } }

pub fn wait_until_unseated(seat: SeatId) {
  _ = unseated.derive(Int(seat)).wait_until(forever, () => not Room.is_seated(seat))
}
