// Values that the tests of the rules share.
import random
import ./calendar { Day, Month, Pace }
import ./chance { Booking }
import ./need { Kilometers, Need }
import ./places { Place }
import ./satellites { Satellite, catalog }
import ./sky { Sensor }
import ./subjects { Subject }

pub fn named(name: Str) -> Satellite {
  catalog.first_where(satellite => satellite.name == name) else panic("no satellite has this name")
}

pub fn booking(name: Str, days: [Day]) -> Booking {
  Booking { satellite: named(name), days: Set.of(days) }
}

// January in the Atlas foothills, where 55% of days are clear and every orbit starts on day 0.
pub fn sample_need() -> Need {
  Need {
    subject_meters: 30,
    needs_color: false,
    pace: :ten_days,
    place: :atlas,
    width_km: 10,
    length_km: 10,
    months: Set.of([:jan]),
    confidence: 80,
  }
}

// A small area all year makes nearly every supplier's minimum matter, which is hard on both
// searches. This one tries the search that has no limit.
pub fn hard_need_for_no_limit() -> Need {
  Need {
    ..sample_need(),
    pace: :three_days,
    width_km: 1,
    months: Set.of(Month.all),
    confidence: 90,
  }
}

// This one is cloudier, and tries the search that chooses periods for a short budget.
pub fn hard_need_for_a_short_budget() -> Need {
  Need { ..hard_need_for_no_limit(), place: :ashanti, width_km: 10, buys_long_shots: false }
}

// Minimum orders matter most for small areas, and these sides fall on and just past the scenes'
// own.
const sides: List<Kilometers> = [1, 10, 11, 12, 13, 25, 26, 40, 41, 50, 51, 60, 61, 120, 300, 1000]

// Generated values lean toward the ends of their ranges, where there's nothing to buy. These are
// spread evenly.
pub fn drawn_need(edit rng: random.Rng, most_months: Int) -> Need {
  var months = Month.all.list()
  rng.shuffle(edit months)
  Need {
    subject_meters: Subject.all[1 + rng.below(Subject.all.size - 2)].meters,
    needs_color: rng.below(2) == 0,
    pace: Pace.all[rng.below(Pace.all.size)],
    place: Place.all[rng.below(Place.all.size)],
    width_km: sides[rng.below(8)],
    length_km: sides[rng.below(sides.size)],
    months: Set.of(months[..1 + rng.below(most_months)]),
    confidence: 50 + rng.below(50),
    buys_long_shots: rng.below(2) == 0,
  }
}

// Most days have several of these to choose from, at prices and minimums that are often tied.
fn busy_satellite(edit rng: random.Rng, name: Str) -> Satellite {
  is_free = rng.below(8) == 0
  Satellite {
    name,
    supplier: name,
    sensor: [Sensor.camera, :camera, :infrared, :radar][rng.below(4)],
    pixel_cm: 50,
    revisit_days: 1 + rng.below(if is_free { 12 } else { 3 }),
    scene_km: [12, 25, 60][rng.below(3)],
    scene_price: if is_free { 0 } else { 1 + rng.below(9) },
    minimum_scenes: 1 + rng.below(30),
  }
}

pub fn busy_fleet(edit rng: random.Rng) -> List<Satellite> {
  var fleet = List<Satellite>()
  for name in ["a", "b", "c", "d"] { fleet.push(busy_satellite(edit rng, name)) }
  fleet
}
