// Values that the tests of the rules share.
import ./calendar { Day }
import ./chance { Booking }
import ./need { Need }
import ./satellites { Satellite, catalog }

pub fn named(name: Str) -> Satellite {
  catalog.first_where(satellite => satellite.name == name) else panic("no satellite has this name")
}

pub fn booking(name: Str, days: [Day]) -> Booking {
  Booking { satellite: named(name), days: Set.of(days) }
}

// January in the Atlas foothills, where 55% of days are clear and every orbit starts on day 0.
pub fn sample_need() -> Need {
  Need {
    subject_meters: 30,
    needs_color: false,
    pace: :ten_days,
    place: :atlas,
    width_km: 10,
    length_km: 10,
    months: Set.of([:jan]),
    confidence: 80,
  }
}
