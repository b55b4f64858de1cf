// How one satellite measures up to a question.
import fields
import ./advice { Advice }
import ./chance { Chance, period_chance }
import ./cost { pass_price }
import ./need { Need }
import ./satellites { Satellite }
import ./sky { Sensor }
import ./supply { every_pass }

pub table Standing | title: Str {
  in_mix           | "In the mix"
  not_chosen       | "Not chosen"
  left_out         | "Left out"
  colorless        | "Can't see color"
  too_coarse       | "Too coarse"
}

pub fn Standing.is_unusable(self) -> Bool { self is :too_coarse | :colorless }

pub data Comparison {
  name: Text,
  pixel_cm: Int,
  revisit_days: Int,
  sensor: Sensor,
  pass_price: Int,
  minimum_bill: Int,
  chance_alone: Chance,
  standing: Standing,
}

pub Comparison is fields.Fields

pub fn compare(advice: Advice, left_out: Set<Text>, satellite: Satellite) -> Comparison {
  Comparison {
    name: satellite.name,
    pixel_cm: satellite.pixel_cm,
    revisit_days: satellite.revisit_days,
    sensor: satellite.sensor,
    pass_price: pass_price(advice.need, satellite),
    minimum_bill: satellite.minimum_bill(),
    chance_alone: average_chance_alone(advice.need, satellite),
    standing: standing(advice, left_out, satellite),
  }
}

fn average_chance_alone(need: Need, satellite: Satellite) -> Chance {
  periods = need.periods()
  if periods.is_empty() { return 0 }
  alone = [every_pass(need, satellite)]
  periods.sum(period => Int(period_chance(need, alone, period))) / periods.size
}

fn standing(advice: Advice, left_out: Set<Text>, satellite: Satellite) -> Standing {
  match advice.need.fit(satellite) {
    :too_coarse => :too_coarse
    :colorless => :colorless
    :usable if left_out.has(satellite.name) => :left_out
    :usable if advice.bookings.any(booking => booking.satellite == satellite) => :in_mix
    :usable => :not_chosen
  }
}
