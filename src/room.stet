// Shares out the server's connections, so that nobody can take them all and keep the others out
// past the deadline. Each connection has a seat. One more than its holder may have takes the place
// of that holder's oldest, so a newcomer is never turned away for connections that were left open.
must only panic explicitly

import tasks

const seats_per_member = 10

// A connection that has lost its seat may take a second to close, so members who arrive together
// each need a spare one.
const spare_seats = 32

const unseated = tasks.Notify.new()

pub type SeatId = distinct Int

// Until they sign in, clients can't be told apart, so they count as one holder.
pub type Holder = strangers | member(name: Text)

data Seat { id: SeatId, holder: Holder }

pub shared port Room = Seating { seat_stranger, seat_member, leave, is_seated }

// The seats are in the order that their holders took them.
pub type Seating { max_connections: Size, seats: List<Seat> = [], last_id: Int = 0 }
  // Strangers never fill the server, unless members have left them no more than one seat.
  claim @seats.size < @max_connections or @seats.count(seat => seat.holder == :strangers) <= 1

pub fn new(max_connections: Size) -> Seating { Seating { max_connections } }

pub fn Seating.seat_stranger(edit self) -> SeatId {
  // No member makes way for a stranger.
  claim every seat in old @seats { seat.holder == :strangers or @seats.has(seat) }

  @last_id = @last_id +% 1  // An id only has to differ from those that are still in use.
  id = SeatId(@last_id)
  @seats.push(Seat { id, holder: :strangers })
  limit_strangers(edit @seats, @max_connections)
  id
}

pub fn Seating.seat_member(edit self, id: SeatId, name: Str) {
  @leave(id)
  @seats.push(Seat { id, holder: :member(name) })
  unseat_oldest(edit @seats, :member(name), seats_per_member)
  limit_strangers(edit @seats, @max_connections)  // The client may have just lost its old seat.
}

// The listener turns a newcomer away before anyone can make way, so strangers have to leave some of
// the seats that members aren't using. One may always stay, or nobody could sign in.
fn limit_strangers(edit seats: List<Seat>, max_connections: Size) {
  claim seats.size < max_connections or seats.count(seat => seat.holder == :strangers) <= 1

  unclaimed = max_connections - seats.count(seat => seat.holder != :strangers)
  limit = min(max_connections / 2, unclaimed - min(spare_seats, unclaimed / 2))
  unseat_oldest(edit seats, :strangers, max(limit, 1))
}

fn unseat_oldest(edit seats: List<Seat>, holder: Holder, limit: Size) {
  spec others = old seats.count(seat => seat.holder != holder)
  claim seats.count(seat => seat.holder == holder) <= limit and seats.size <= others + limit

  while seats.count(seat => seat.holder == holder) > limit {
    invariant seats.count(seat => seat.holder != holder) == others

    oldest = seats.find_where(seat => seat.holder == holder) else panic("the holder has a seat")
    unseated.derive(Int(seats.remove(oldest).id)).wake_all()
  }
}

pub fn Seating.leave(edit self, id: SeatId) { @seats.retain(seat => seat.id != id) }

pub fn Seating.is_seated(self, id: SeatId) -> Bool { @seats.any(seat => seat.id == id) }

// Dropping this frees the seat, however its connection ends.
pub unique type Ticket { pub readonly seat: SeatId } cleanup Room.leave(seat)

pub fn enter() -> Ticket { Ticket { seat: Room.seat_stranger() } }

pub fn wait_until_unseated(seat: SeatId) {
  _ = unseated.derive(Int(seat)).wait_until(forever, () => not Room.is_seated(seat))
}
