import random
import ./model { Pass, next_passes }
import ./samples { booking, busy_fleet, drawn_need, named, sample_need }
import ./satellites { catalog }
import ./supply { free_passes, passes_on_offer }

// The satellite that's bought next for January, which has had this many of Weaver's passes.
fn next_satellite(weavers: Int, width_km: need.Kilometers, limit_on_bills: Int) -> Text? {
  asked = Need { ..sample_need(), pace: :three_days, width_km, confidence: 95 }
  on_offer = passes_on_offer(asked, [named("Weaver"), named("Sunbird")])
  bookings = [
    booking("Weaver", List.filled_by(weavers, day => Day(day))),
    booking("Sunbird", [0, 3, 6, 9, 12, 15]),
  ]
  next_bargain(asked, bookings, on_offer, limit_on_bills)
    .map(one => copy on_offer[one.supplier].satellite.name)
}

// Weaver adds 55% to an empty period, and Sunbird 66% for $380.
test next_satellite {
  0, 10, 9999  => "Sunbird"  // Weaver's first pass takes its minimum of $2,400.
  1, 10, 4680  => "Weaver"   // That has paid for the next.
  20, 10, 9999 => "Weaver"   // Beyond it, they're $120.
  20, 10, 4799 => none
  7, 60, 9999  => "Sunbird"  // Three scenes are $360, which is more for each percent.
  7, 60, 5179  => "Weaver"   // But it's all that's affordable.
}

test "each pass is the best value for the weakest period that can be helped" (seed: u32) {
  set_time_limit(120s)
  var rng = random.new(seed)
  asked = drawn_need(edit rng, most_months: 2)
  (fleet, limit_on_bills) = if rng.below(2) == 0 {
    (catalog, rng.below(20_000))
  } else {
    (busy_fleet(edit rng), rng.below(500))
  }

  on_offer = passes_on_offer(asked, fleet)
  var bookings = free_passes(on_offer)
  while next_bargain(asked, bookings, on_offer, limit_on_bills) is some(bargain) {
    pass = Pass { satellite: on_offer[bargain.supplier].satellite, day: bargain.day }
    expect next_passes(asked, fleet, bookings, limit_on_bills).has(pass)
    bookings[bargain.supplier].days.add(bargain.day)
  }

  expect next_passes(asked, fleet, bookings, limit_on_bills) == []
}
