// Who sits at which table. The seats are dealt in order, like cards, round the fewest tables that
// hold them. Seats, tables and the places at a table all count from 0.
import ./weather { PlayerCount, max_players, min_players }

pub const max_class_size = 60

pub type ClassSize = Int where min_players <= it <= max_class_size

pub data Seating { seats: ClassSize }

pub fn Seating.tables(self) -> Size {
  // They hold everyone, and one fewer wouldn't.
  claim (result - 1) * max_players < @seats <= result * max_players

  @seats.ceil_div(max_players)
}

pub fn Seating.size_of(self, table: Size) -> PlayerCount {
  require table < @tables()
  claim never panics  // So no table is too small or too large for a market.

  (@seats - table).ceil_div(@tables())
}

pub fn Seating.table_of(self, seat: Size) -> Size { seat % @tables() }

pub fn Seating.place_of(self, seat: Size) -> Size { seat / @tables() }

pub fn Seating.seat_at(self, table: Size, place: Size) -> Size { place * @tables() + table }

// Every seat has a place at a table.
pub proof fn seat_has_place(seating: Seating, seat: Size) {
  require seat < seating.seats
  claim seating.table_of(seat) < seating.tables()
  claim seating.place_of(seat) < seating.size_of(seating.table_of(seat))
  claim seating.seat_at(seating.table_of(seat), seating.place_of(seat)) == seat
}

// Every place at a table has a seat of its own.
pub proof fn place_has_seat(seating: Seating, table: Size, place: Size) {
  require table < seating.tables() and place < seating.size_of(table)
  claim seating.seat_at(table, place) < seating.seats
  claim seating.table_of(seating.seat_at(table, place)) == table
  claim seating.place_of(seating.seat_at(table, place)) == place
}

test "every class is seated as dealing cards would seat it" {
  seats = each(3..61)
  var hands: List<List<Int>> = [[]]
  while hands.size * 6 < seats { hands.push([]) }
  var next = 0
  for seat in 0..seats {
    hands[next].push(seat)
    next = if next + 1 == hands.size { 0 } else { next + 1 }
  }

  seating = Seating { seats }
  expect seating.tables() == hands.size
  for table, hand in hands {
    expect seating.size_of(table) == hand.size
    for place, seat in hand {
      expect seating.seat_at(table, place) == seat
      expect seating.table_of(seat) == table and seating.place_of(seat) == place
    }
  }
}
