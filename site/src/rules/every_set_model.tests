// A second model, which tries every set of passes that could be bought, for three satellites over
// one month. It checks both the mix and the quicker model in model.tests, so it has to go on
// sharing no chance or cost code with either.
import ./calendar { Month, Pace, Period }
import ./mix { recommend }
import ./model { least_cost }
import ./need { Confidence, Need }
import ./places { Place }
import ./samples { sample_need }
import ./satellites { Satellite }
import ./sky { Sensor }

type Small = Int where 1 <= it <= 6

data Sketch {
  sensor: Sensor,
  is_coarse: Bool,
  revisit: Small,
  scene: Small,
  price: Small,
  minimum: Small,
  is_free: Bool,
}

data Pass { satellite: Int, day: Int }

// These pass rarely enough that a month has no more than 4,096 sets of their passes.
fn sketched(index: Int, sketch: Sketch) -> Satellite {
  Satellite {
    name: "{index}",
    supplier: "",
    sensor: sketch.sensor,
    pixel_cm: if sketch.is_coarse and index == 0 { 1001 } else { 1000 },
    revisit_days: 7 + sketch.revisit,
    scene_km: 3 * sketch.scene,
    scene_price: if sketch.is_free and index == 1 { 0 } else { 10 * sketch.price },
    minimum_scenes: sketch.minimum * sketch.minimum,
  }
}

fn model_chance(need: Need, fleet: [Satellite], bought: [Pass], period: Period) -> F64 {
  clear = need.place.clear_days(period.month)
  var miss = 1.0
  for day in period.first..period.end {
    sensors = bought
      .filter(pass => pass.day == day and fleet[pass.satellite].pixel_cm <= 1000)
      .map(pass => fleet[pass.satellite].sensor)
    if sensors.has(:radar) and not need.needs_color {
      miss = 0.0
    } else if sensors.has(:infrared) {
      miss *= F64(100 - clear - (100 - clear) / 4) / 100.0
    } else if sensors.has(:camera) {
      miss *= F64(100 - clear) / 100.0
    }
  }

  1.0 - miss
}

fn model_cost(need: Need, fleet: [Satellite], bought: [Pass]) -> Int {
  var total = 0
  for i, satellite in fleet {
    grid = need.width_km.ceil_div(satellite.scene_km) * need.length_km.ceil_div(satellite.scene_km)
    scenes = grid * bought.count(pass => pass.satellite == i)
    if scenes > 0 {
      total += max(scenes, satellite.minimum_scenes) * satellite.scene_price
    }
  }

  total
}

fn model_meets(need: Need, fleet: [Satellite], all: [Pass], bought: [Pass]) -> Bool {
  wanted = F64(need.confidence) / 100.0
  need.periods().all(period => {
    best = model_chance(need, fleet, all, period)
    is_given_up = best < wanted - 1e-12 and not need.buys_long_shots
    is_given_up or model_chance(need, fleet, bought, period) >= min(wanted, best) - 1e-12
  })
}

test "no set of passes meets the need for less" (
  sketches: (Sketch, Sketch, Sketch),
  place: Place,
  month: Month,
  pace: Pace,
  confidence: Confidence,
  needs_color: Bool,
  buys_long_shots: Bool,
) {
  set_time_limit(120s)
  asked = Need {
    ..sample_need(),
    place,
    months: Set.of([month]),
    pace,
    confidence,
    needs_color,
    buys_long_shots,
  }

  fleet = [sketched(0, sketches.0), sketched(1, sketches.1), sketched(2, sketches.2)]
  var all = List<Pass>()
  for satellite in 0..3 {
    for day in month.first_day..month.end_day() {
      if (day + Int(place)) % fleet[satellite].revisit_days == 0 {
        all.push(Pass { satellite, day })
      }
    }
  }

  advice = recommend(asked, fleet)
  chosen = all.filter(
    pass => advice.bookings.any(
      booking => booking.satellite == fleet[pass.satellite] and booking.days.has(pass.day)
    )
  )
  expect chosen.size == advice.bookings.sum(booking => booking.days.size)
  expect model_meets(asked, fleet, all, chosen)
  expect model_cost(asked, fleet, chosen) == advice.sum_of_bills

  // The quicker model, which the larger cases rely on, has to agree too.
  expect least_cost(asked, fleet, limit_on_bills: 2 * advice.sum_of_bills) == advice.sum_of_bills

  for set in 0..(1 << all.size) {
    var bought = List<Pass>()
    for i, pass in all {
      if (set >> i) & 1 == 1 { bought.push(pass) }
    }

    if model_cost(asked, fleet, bought) < advice.sum_of_bills {
      expect not model_meets(asked, fleet, all, bought)
    }
  }
}
