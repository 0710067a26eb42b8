// The numbers that the union chooses, and what they decide.

pub type RefusalLimit = Int where it >= 1

pub data Rules {
  short_km: Size = 100,        // The longest trip that counts as short.
  short_trips: Size = 2,       // How many short trips a truck may make on one turn.
  refusals: RefusalLimit = 3,  // How many refusals in a row lose a place.
}

pub type RuleChange = short_km(Size) | short_trips(Size) | refusals(RefusalLimit)

pub fn Rules.change(edit self, change: RuleChange) {
  match change {
    :short_km(km) => @short_km = km
    :short_trips(trips) => @short_trips = trips
    :refusals(limit) => @refusals = limit
  }
}

pub fn Rules.keeps_place(self, km: Int, short_trips_made: Size) -> Bool {
  // No truck can stay at the head of the line for ever, and a long trip always uses up its turn.
  claim if result { short_trips_made + 1 <= @short_trips }
  claim if km > @short_km { not result }

  // Nor does a short trip use the turn of a truck that has made fewer than it may.
  claim if km <= @short_km and short_trips_made + 1 <= @short_trips { result }

  km <= @short_km and short_trips_made < @short_trips
}

expect Rules {}.keeps_place(100, 1)
expect not Rules {}.keeps_place(101, 0)
expect not Rules {}.keeps_place(1, 2)
