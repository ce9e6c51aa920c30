fn Seating.add_members(edit self, count: Int) {
  for i in 0..count {
    id = @seat_stranger()
    @seat_member(id, "player-{i}")
  }
}

test "strangers leave seats to spare, and the oldest of them make way" {
  (members, kept) = each((0, 352), (320, 352), (353, 319), (650, 27), (702, 1), (703, 1))
  var seating = new(704)
  seating.add_members(members)
  var strangers = List<SeatId>()
  for _ in 0..400 { strangers.push(seating.seat_stranger()) }
  expect strangers.filter(id => seating.is_seated(id)) == strangers.last_items(kept)
  expect seating.seats.size == members + kept
}

test "if a member signs in just after losing a seat, a stranger makes way" {
  var seating = new(10)
  seating.add_members(4)
  var arrivals = List<SeatId>()
  for _ in 0..5 { arrivals.push(seating.seat_stranger()) }
  expect arrivals.map(id => seating.is_seated(id)) == [false, false, true, true, true]
  for id in arrivals[..2] { seating.seat_member(id, "ann") }
  expect arrivals.map(id => seating.is_seated(id)) == [true, true, false, true, true]
}
