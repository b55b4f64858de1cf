// One possible year of weather, to show what the chances mean.
import ./advice { Advice }
import ./calendar { Day, Month, Period, days_in_year }
import ./chance
import ./places { Place }
import ./sky { Sensor }
import ./timeline

pub table Sky | title: Str {
  clear       | "Clear"
  haze        | "Haze"
  cloud       | "Cloud"
}

// Each day has one roll, from 0 to 99, which every satellite shares. A low roll is a good sky.
pub data Weather { rolls: List<Int> } where rolls.size == days_in_year

pub fn Weather.sky(self, place: Place, month: Month, day: Day) -> Sky {
  clear = place.clear_days(month)
  if @rolls[day] < Sensor.camera.chance(clear) { return :clear }
  if @rolls[day] < Sensor.infrared.chance(clear) { :haze } else { :cloud }
}

pub fn Weather.gives_view(self, advice: Advice, period: Period) -> Bool {
  any day in period.first..period.end {
    @rolls[day] < timeline.chance_on(advice, period.month, day)
  }
}

pub fn Weather.periods_seen(self, advice: Advice) -> Int {
  advice.outlooks().count(outlook => @gives_view(advice, outlook.period))
}

// The number of periods that would be seen in an average year, to the nearest one.
pub fn periods_expected(advice: Advice) -> Int {
  (advice.outlooks().sum(outlook => Int(outlook.chance)) + chance.certain / 2) / chance.certain
}
