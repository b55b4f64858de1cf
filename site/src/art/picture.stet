// What a satellite would make of a subject: its landscape, averaged over each pixel.
import ../rules/satellites { Satellite }
import ../rules/subjects { Subject }
import ./landscapes { Landscape, landscape_of }

// A picture is this many subjects wide.
const span = 5

// A thumbnail can't show any more detail than this.
const most_pixels = 45

const samples_a_side = 3

pub data Color { red: Int, green: Int, blue: Int }

// The picture is `size` pixels square. Each color has an SVG path of its pixels.
pub data Picture { size: Int, paths: Map<Color, Text> }

pub fn picture_of(subject: Subject, satellite: Satellite) -> Picture {
  size = (span * 100 * subject.meters / satellite.pixel_cm).clamp(1, most_pixels)
  landscape = landscape_of(subject)
  var paths = Map<Color, Text>()
  for row in 0..size {
    for column in 0..size {
      color = average_color(landscape, column, row, size)
      seen = if satellite.sensor == :radar { color.gray() } else { color }
      paths.get_or_insert(seen, "").add("M{column} {row}h1v1h-1z")
    }
  }

  Picture { size, paths }
}

fn average_color(landscape: Landscape, column: Int, row: Int, size: Int) -> Color {
  var red = 0, green = 0, blue = 0
  for down in 0..samples_a_side {
    for across in 0..samples_a_side {
      ground = landscape.ground_at(position(column, across, size), position(row, down, size))
      red += ground.red
      green += ground.green
      blue += ground.blue
    }
  }

  count = samples_a_side * samples_a_side
  Color { red: red / count, green: green / count, blue: blue / count }
}

// Where a pixel's sample falls in the landscape, whose middle is 0.
fn position(pixel: Int, sample: Int, size: Int) -> F64 {
  fraction = (F64(pixel * samples_a_side + sample) + 0.5) / F64(size * samples_a_side)
  (fraction - 0.5) * F64(span)
}

fn Color.gray(self) -> Color {
  level = (3 * @red + 6 * @green + @blue) / 10
  Color { red: level, green: level, blue: level }
}
