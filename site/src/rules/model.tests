// A slow, plain model of the adviser, for any fleet and season. It's written from README.md's
// rules, and has to go on sharing no chance, cost or search code with the adviser. It finds five
// things:
//
// - `least_cost`, the least that it costs to meet a need
// - `costs_of_covering`, the least that it costs to cover each number of periods
// - `next_passes`, the passes that what's left of a short budget might buy next
// - `better_moves`, the paid passes that would do better on another day
// - `idle_passes`, the paid passes that add nothing
//
// A bill depends only on how many passes each satellite sells. So the first two list the tallies
// that would do for each period, and then try every way of adding them up. every_set_model.tests
// checks `least_cost` against a still plainer model.
import big
import ./calendar { Period }
import ./chance { Booking }
import ./need { Need }
import ./satellites { Satellite }

// The number of passes that are bought from each satellite of a fleet.
type Tally = List<Int>

// Returns none if the need can't be met for `limit_on_bills` or less.
pub fn least_cost(need: Need, satellites: [Satellite], limit_on_bills: Int) -> Int? {
  fleet = satellites.filter(satellite => shows_subject(need, satellite))

  // Once a minimum is filled, each pass adds the same. So tallies stop counting there, and only the
  // cheapest way to each is kept.
  filled = fleet.map(satellite => satellite.minimum_scenes.ceil_div(grid(need, satellite)))
  var costs = Map<Tally, Int>()
  costs[List.filled(fleet.size, 0)] = 0
  for period in need.periods() {
    enough = tallies_that_do(need, fleet, period, allowed_miss(need, fleet, period), limit_on_bills)
    var next = Map<Tally, Int>()
    for so_far, cost in costs {
      paid = bill(need, fleet, so_far)
      for more in enough {
        sum = List.filled_by(fleet.size, i => so_far[i] + more[i])
        total = cost + bill(need, fleet, sum) - paid
        if total > limit_on_bills { continue }
        edit least =
          next.get_or_insert(List.filled_by(fleet.size, i => min(sum[i], filled[i])), total)
        least = min(least, total)
      }
    }

    costs = next
  }

  costs.values().min()
}

// The least that it costs to cover 0, 1, 2… periods, for as far as `limit_on_bills` goes.
pub fn costs_of_covering(need: Need, satellites: [Satellite], limit_on_bills: Int) -> List<Int> {
  fleet = satellites.filter(satellite => shows_subject(need, satellite))
  filled = fleet.map(satellite => satellite.minimum_scenes.ceil_div(grid(need, satellite)))

  // This is as above, except that any period may be left, and those that aren't are counted.
  var costs = Map<(Int, Tally), Int>()
  costs[(0, List.filled(fleet.size, 0))] = 0
  for period in need.periods() {
    enough =
      tallies_that_do(need, fleet, period, F64(100 - need.confidence) / 100.0, limit_on_bills)
    var next = copy costs
    for (covered, so_far), cost in costs {
      paid = bill(need, fleet, so_far)
      for more in enough {
        sum = List.filled_by(fleet.size, i => so_far[i] + more[i])
        total = cost + bill(need, fleet, sum) - paid
        if total > limit_on_bills { continue }
        capped = List.filled_by(fleet.size, i => min(sum[i], filled[i]))
        edit least = next.get_or_insert((covered + 1, capped), total)
        least = min(least, total)
      }
    }

    costs = next
  }

  var least = Map<Int, Int>()
  for (covered, _), cost in costs { least[covered] = min(cost, least.get(covered) else cost) }
  List.filled_by(least.size, covered => least.get(covered) else panic("fewer can't cost more"))
}

// The tallies within the limit that leave no more than this chance of missing the period, and have
// no pass to spare.
fn tallies_that_do(
  need: Need,
  fleet: [Satellite],
  period: Period,
  most_miss: F64,
  limit_on_bills: Int,
) -> List<Tally> {
  allowed = most_miss + 1e-12

  // The least chance of no view that each tally can have by this day. No more than one pass is
  // bought on a day, since they'd share its sky.
  var misses = Map<Tally, F64>()
  misses[List.filled(fleet.size, 0)] = 1.0
  for day in period.first..period.end {
    free = miss_on(need, fleet.filter(satellite => satellite.scene_price == 0), period, day)
    var next = Map.of(misses.keys(), tally => (tally, (misses.get(tally) else 1.0) * free))
    for i, satellite in fleet {
      bought = miss_on(need, [satellite], period, day)
      if bought >= free { continue }
      for tally, miss in misses {
        if miss <= allowed { continue }
        more = changed(tally, i, by: 1)
        if bill(need, fleet, more) > limit_on_bills { continue }
        edit least = next.get_or_insert(more, 1.0)
        least = min(least, miss * bought)
      }
    }

    misses = next
  }

  enough = Set.of(misses.keys().filter(tally => (misses.get(tally) else 1.0) <= allowed))
  enough.keys()
    .filter(tally => every i in 0..fleet.size { not enough.has(changed(tally, i, by: -1)) })
}

fn changed(tally: Tally, satellite: Int, by: Int = 0) -> Tally {
  var result = copy tally
  result[satellite] += by
  result
}

fn allowed_miss(need: Need, fleet: [Satellite], period: Period) -> F64 {
  wanted = F64(100 - need.confidence) / 100.0
  var least = 1.0
  for day in period.first..period.end { least *= miss_on(need, fleet, period, day) }
  if least <= wanted + 1e-12 { return wanted }
  if need.buys_long_shots { least } else { 1.0 }
}

// The chance that none of these satellites sees the ground on this day.
fn miss_on(need: Need, fleet: [Satellite], period: Period, day: Int) -> F64 {
  cloudy = 100 - need.place.clear_days(period.month)
  sensors = fleet
    .filter(satellite => (day + Int(need.place)) % satellite.revisit_days == 0)
    .map(satellite => satellite.sensor)
  if sensors.has(:radar) { return 0.0 }
  if sensors.has(:infrared) { return F64(cloudy - cloudy / 4) / 100.0 }
  if sensors.has(:camera) { F64(cloudy) / 100.0 } else { 1.0 }
}

fn shows_subject(need: Need, satellite: Satellite) -> Bool {
  3 * satellite.pixel_cm <= 100 * need.subject_meters
    and not (need.needs_color and satellite.sensor == :radar)
}

fn grid(need: Need, satellite: Satellite) -> Int {
  need.width_km.ceil_div(satellite.scene_km) * need.length_km.ceil_div(satellite.scene_km)
}

fn bill(need: Need, fleet: [Satellite], tally: Tally) -> Int {
  var total = 0
  for i, satellite in fleet {
    if tally[i] == 0 { continue }
    total += max(tally[i] * grid(need, satellite), satellite.minimum_scenes) * satellite.scene_price
  }

  total
}

pub data Pass { satellite: Satellite, day: Int }

fn passes_in(bookings: [Booking], period: Period) -> List<Pass> {
  bookings
    .flat_map(booking => booking.days.map(day => Pass { satellite: booking.satellite, day }))
    .filter(pass => period.first <= pass.day < period.end)
}

// The passes that what's left of a budget might buy next. There are several if they tie.
pub fn next_passes(
  need: Need,
  satellites: [Satellite],
  bookings: [Booking],
  limit_on_bills: Int,
) -> List<Pass> {
  fleet = satellites.filter(satellite => shows_subject(need, satellite))
  tally = fleet.map(satellite => bookings.sum(one => if one.satellite == satellite {
    Int(one.days.size)
  } else {
    0
  }))

  // Each affordable pass that would help an uncovered period, with that period's chance of no view,
  // and the dollars that it takes for the chance that it adds.
  var helpful = List<(Pass, F64, F64)>()
  for period in need.periods() {
    passes = passes_in(bookings, period)
    miss = rough_miss(need, passes, period)
    if miss <= F64(100 - need.confidence) / 100.0 + 1e-12 { continue }
    for i, satellite in fleet {
      total = bill(need, fleet, changed(tally, i, by: 1))
      for day in period.first..period.end {
        pass = Pass { satellite, day }
        gain = miss - rough_miss(need, passes + [pass], period)
        if total <= limit_on_bills and gain > 1e-12 {
          helpful.push((pass, miss, F64(total - bill(need, fleet, tally)) / gain))
        }
      }
    }
  }

  // A period's chance is rounded to billionths, so those that are nearer than that may tie.
  weakest = helpful.filter(one => every other in helpful { other.1 <= one.1 + 1e-7 })
  weakest
    .filter(one => every other in weakest {
      period_of(need, other.0) != period_of(need, one.0) or one.2 <= other.2 * (1.0 + 1e-9)
    })
    .map(one => one.0)
}

fn period_of(need: Need, pass: Pass) -> Period? {
  need.periods().first_where(period => period.first <= pass.day < period.end)
}

fn rough_miss(need: Need, passes: [Pass], period: Period) -> F64 {
  var miss = 1.0
  for day in period.first..period.end {
    miss *= miss_on(
      need,
      passes.filter(pass => pass.day == day).map(pass => pass.satellite),
      period,
      day,
    )
  }

  miss
}

// Tries every move of one paid pass within its period, and describes those that would raise its
// chance, or keep a chance that's under 100% and widen its gaps.
pub fn better_moves(need: Need, bookings: [Booking]) -> List<Text> {
  var found = List<Text>()
  for period in need.periods() {
    passes = passes_in(bookings, period)
    miss = exact_miss(need, passes, period)
    for i, pass in passes {
      if pass.satellite.scene_price == 0 { continue }
      for day in period.first..period.end {
        if (day + Int(need.place)) % pass.satellite.revisit_days != 0 { continue }
        if passes.has(Pass { ..pass, day }) { continue }
        var moved = copy passes
        moved[i].day = day
        change = exact_miss(need, moved, period).compare(miss)
        if change < 0 or (change == 0 and not miss.is_zero() and gaps(moved) > gaps(passes)) {
          found.push("{pass.satellite.name} from day {pass.day} to {day}")
        }
      }
    }
  }

  found
}

// Describes each paid pass that could be dropped, and leave its period the same chance.
pub fn idle_passes(need: Need, bookings: [Booking]) -> List<Text> {
  var found = List<Text>()
  for period in need.periods() {
    passes = passes_in(bookings, period)
    miss = exact_miss(need, passes, period)
    for pass in passes {
      without = exact_miss(need, passes.filter(other => other != pass), period)
      if pass.satellite.scene_price > 0 and without.compare(miss) == 0 {
        found.push("{pass.satellite.name} on day {pass.day}")
      }
    }
  }

  found
}

// The product of each day's percent chance of no view. Nothing is rounded, so a tie is a tie.
fn exact_miss(need: Need, passes: [Pass], period: Period) -> big.Integer {
  cloudy = 100 - need.place.clear_days(period.month)
  var misses: List<Int> = List.filled(period.end - period.first, 100)
  for pass in passes {
    edit today = misses[pass.day - period.first]
    today = min(today, match pass.satellite.sensor {
      :camera => cloudy
      :infrared => cloudy - cloudy / 4
      :radar => 0
    })
  }

  var product = big.Integer.from_int(1)
  for today in misses { product = product.mul_int(today) }
  product
}

// The distances between successive days that have any pass, smallest first.
fn gaps(passes: [Pass]) -> List<Int> {
  days = Set.of(passes.map(pass => pass.day)).keys().sorted()
  List.filled_by(days.size - 1, i => days[i + 1] - days[i]).sorted()
}
