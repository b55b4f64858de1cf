// What an order costs.
part of promises

pub spec fn price_of_pass(need: Need, satellite: Satellite) -> Int {
  scenes_a_pass(need, satellite) * satellite.scene_price
}

pub spec fn cost_of(need: Need, satellite: Satellite, passes: Int) -> Int {
  scenes_for(need, satellite, passes) * satellite.scene_price
}

// What one more pass would add to the bill.
pub spec fn added_cost(need: Need, booking: Booking) -> Int {
  cost_of(need, booking.satellite, booking.days.size + 1)
    - cost_of(need, booking.satellite, booking.days.size)
}

pub spec fn sum_of_bills(need: Need, bookings: [Booking]) -> Int {
  bookings.sum(booking => cost_of(need, booking.satellite, booking.days.size))
}

// The least whole number of dollars that pays these bills and this percentage more.
pub spec fn total_with_tax(bills: Int, rate: Int) -> Int {
  (bills * (100 + rate) + 99).floor_div(100)
}
