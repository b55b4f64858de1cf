// Cloud, and what it hides from each kind of sensor.

pub type Percent = Int where 0 <= it <= 100

// Each sensor sees on every day that the one above it does, and on some more.
pub table Sensor | title: Str | sees: Str {
  camera         | "Camera"   | "Clear sky only"
  infrared       | "Infrared" | "Through haze"
  radar          | "Radar"    | "Through any cloud"
}

// The chance that this sensor sees the ground, where `clear` percent of days have a clear sky. A
// quarter of the other days have only haze or thin cloud.
pub fn Sensor.chance(self, clear: Percent) -> Percent {
  claim result >= clear
  claim if self == :camera { result == clear }
  claim if self == :radar { result == 100 }

  // Infrared gains a quarter of the cloudy days, to the whole percent below.
  claim if self == :infrared { 0 <= (100 - clear) - 4 * (result - clear) < 4 }

  match self {
    :camera => clear
    :infrared => clear + (100 - clear) / 4
    :radar => 100
  }
}

expect Sensor.infrared.chance(20) == 40
expect Sensor.infrared.chance(90) == 92
