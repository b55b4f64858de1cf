// The satellites that pictures can be ordered from. All of them are invented.
import ./calendar { Day, Month, Pace }
import ./places { Place }
import ./sky { Sensor }

// No size or count here comes near a million, and the limit keeps their products from overflowing.
pub type Positive = Int where 1 <= it <= 1_000_000
pub type Dollars = Int where it >= 0

// Each satellite has a supplier of its own, who sells its pictures in square scenes.
pub data Satellite {
  key name: Text,
  supplier: Text,
  sensor: Sensor,
  pixel_cm: Positive,
  revisit_days: Positive,
  scene_km: Positive,
  scene_price: Dollars,
  minimum_scenes: Positive,
}

pub fn Satellite.is_free(self) -> Bool { @scene_price == 0 }

pub fn Satellite.minimum_bill(self) -> Dollars { @minimum_scenes * @scene_price }

// Its orbit repeats exactly, and each place has its own point in the cycle.
pub fn Satellite.passes_over(self, place: Place, day: Int) -> Bool {
  (day + Int(place)) % @revisit_days == 0
}

// The first day on which it's overhead, counting from this one. It comes just once in each cycle.
spec fn Satellite.next_pass(self, place: Place, from: Day) -> Int {
  claim from <= result < from + @revisit_days and @passes_over(place, result)
  claim every day in from..from + @revisit_days { @passes_over(place, day) == (day == result) }

  last = from + @revisit_days - 1
  last - (last + Int(place)) % @revisit_days
}

pub fn have_distinct_names(satellites: [Satellite]) -> Bool {
  every later in 0..satellites.size {
    every earlier in 0..later { satellites[earlier].name != satellites[later].name }
  }
}

// These go from the sharpest to the coarsest.
pub const catalog: List<Satellite> = [
  Satellite {
    name: "Kestrel",
    supplier: "Highveld Imaging",
    sensor: :camera,
    pixel_cm: 50,
    revisit_days: 3,
    scene_km: 12,
    scene_price: 900,
    minimum_scenes: 5,
  },
  Satellite {
    name: "Fish Owl",
    supplier: "Atlantic Radar",
    sensor: :radar,
    pixel_cm: 100,
    revisit_days: 2,
    scene_km: 10,
    scene_price: 1900,
    minimum_scenes: 3,
  },
  Satellite {
    name: "Bateleur",
    supplier: "Savanna Optics",
    sensor: :camera,
    pixel_cm: 150,
    revisit_days: 4,
    scene_km: 40,
    scene_price: 700,
    minimum_scenes: 4,
  },
  Satellite {
    name: "Weaver",
    supplier: "Flock Labs",
    sensor: :camera,
    pixel_cm: 300,
    revisit_days: 1,
    scene_km: 25,
    scene_price: 120,
    minimum_scenes: 20,
  },
  Satellite {
    name: "Nightjar",
    supplier: "Equator Microwave",
    sensor: :radar,
    pixel_cm: 300,
    revisit_days: 4,
    scene_km: 50,
    scene_price: 1400,
    minimum_scenes: 4,
  },
  Satellite {
    name: "Sunbird",
    supplier: "Harmattan Space",
    sensor: :infrared,
    pixel_cm: 500,
    revisit_days: 3,
    scene_km: 60,
    scene_price: 380,
    minimum_scenes: 6,
  },
  Satellite {
    name: "Ibis",
    supplier: "Open Earth Program",
    sensor: :camera,
    pixel_cm: 1000,
    revisit_days: 5,
    scene_km: 110,
    scene_price: 0,
    minimum_scenes: 1,
  },
  Satellite {
    name: "Hamerkop",
    supplier: "Public Radar Mission",
    sensor: :radar,
    pixel_cm: 2000,
    revisit_days: 12,
    scene_km: 250,
    scene_price: 0,
    minimum_scenes: 1,
  },
  Satellite {
    name: "Marabou",
    supplier: "Weather Commons",
    sensor: :infrared,
    pixel_cm: 25000,
    revisit_days: 1,
    scene_km: 1500,
    scene_price: 0,
    minimum_scenes: 1,
  },
]

// A satellite is unticked by its name, and a minimum order is its supplier's, so neither is shared.
pub proof fn catalog_has_no_repeats() {
  claim have_distinct_names(catalog)
  claim every one in catalog {
    every other in catalog {
      if one.supplier == other.supplier { one.name == other.name }
    }
  }
}

// The longest wait between views that each pace's label asks for.
table days_asked(pace: Pace) -> Int {
  :three_days => 3
  :five_days  => 5
  :ten_days   => 10
  :half_month => 15
  :month      => 31
}

// No month is blind, and nothing has to be bought, just because of where its periods are cut: a
// satellite that comes as often as was asked has a pass in every one.
pub proof fn frequent_satellites_miss_no_period(
  satellite: Satellite,
  place: Place,
  month: Month,
  pace: Pace,
) {
  require catalog.has(satellite) and satellite.revisit_days <= days_asked(pace)
  claim every period in month.periods(pace) {
    satellite.next_pass(place, period.first) < period.end
  }
}

// Nor is a period stretched to make that so.
pub proof fn no_period_is_too_long(month: Month, pace: Pace) {
  claim every period in month.periods(pace) { period.end - period.first <= days_asked(pace) + 1 }
}
