// A set of votes' members, with one bit for each. So a vote's members can be added 64 at a time.

import bitset { BitSet }

// A member, by the number of its vote and its place in that vote's column. A Cell would know it by
// its signal's number, but a vote's places run from 0 with no gaps, so they pack into bits.
pub data Seat { vote: Size, place: Size }

pub type Seats { places: Map<Size, BitSet> }

// The prover can't tell that two BitSets with the same numbers are equal, so this spells it out.
Seats is Equal {
  fn equals(self, other: Seats) -> Bool {
    claim result == every seat: Seat { @has(seat) == other.has(seat) }
    claim never panics
    claim terminates

    @has_all(other) and other.has_all(self)
  }
}

pub fn Seats.new() -> Seats {
  claim every seat: Seat { not result.has(seat) }

  Seats { places: Map() }
}

pub fn Seats.has(self, seat: Seat) -> Bool {
  @places.get(seat.vote) is some(places) and places.has(seat.place)
}

pub fn Seats.has_vote(self, vote: Size) -> Bool { @places.has(vote) }

// Makes these the places that it has in a vote.
pub fn Seats.put(edit self, vote: Size, take places: BitSet) { @places[vote] = places }

// Adds the seats that another set has in one vote.
pub fn Seats.add_from(edit self, other: Seats, vote: Size) {
  claim every seat: Seat {
    @has(seat) == ((old self).has(seat) or (seat.vote == vote and other.has(seat)))
  }

  places = other.places.get(vote) else return
  @places.get_or_insert(vote, BitSet.new()).add_all(places)
}

fn Seats.has_all(self, other: Seats) -> Bool {
  claim result == every seat: Seat { @has(seat) or not other.has(seat) }
  claim never panics
  claim terminates

  for vote, places in other.places {
    invariant every seat: Seat { _rest.has(seat.vote) or @has(seat) or not other.has(seat) }

    var missing = copy places
    if @places.get(vote) is some(known) { missing.remove_all(known) }
    if missing.first_from(0) is some(place) {
      prove other.has(Seat { vote, place }) and not @has(Seat { vote, place })
      return false
    }
  }

  true
}
