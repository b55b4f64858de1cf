// A map of Africa made of dots, each shaded by the cloud at the places around it.
import ../rules/calendar { Month }
import ../rules/places { Place }

// The map's edges, in degrees.
pub const west = -19.0
pub const north = 39.0
pub const width = 72.0
pub const height = 75.0

// The cloud is drawn in this many shades, from the clearest.
pub const shades = 5

const dot_spacing = 1.5

// Each coast is a rough ring of longitudes and latitudes.
const mainland = coast("""
  -5.8,35.8 -2,35.1 1,36.5 10,37.3 11,36.8 10.2,34 15.2,32.3 19,30.3 20.2,32.2 22,32.9 29,30.9
  32.3,31.3 32.6,29.5 35.6,23.9 37.2,21 38.5,18 39.6,15.3 43.2,12.4 43.2,11.4 44.6,10.4 51.2,11.9
  50.8,9.3 47.8,4.3 43,0.2 40,-3.2 38.8,-6.3 40.5,-10.6 40.7,-14.8 37,-17.7 34.7,-20 35.5,-24
  32.7,-25.7 32.4,-28.7 28,-33 25.7,-34 20,-34.8 18.3,-34 18.2,-31.7 15.2,-27 14.4,-22.3 11.7,-18
  12.4,-13.6 13.8,-11 12.2,-6 8.8,-1 9.8,3 8.5,4.6 6,4.3 4.4,6.3 1,6 -2,4.7 -4.5,5.2 -7.6,4.3
  -12.9,7.8 -16.7,12.2 -17.5,14.7 -16.1,18 -17,21.2 -14.5,26.2 -9.7,30 -9.3,32.5 -6.9,34.1
  """)

const madagascar =
  coast("49.3,-12 50.5,-15.5 47.1,-24.9 45.2,-25.6 43.3,-22.4 44.4,-19.8 44.2,-16.3 47,-15")

data Point { longitude: F64, latitude: F64 }

fn coast(pairs: Str) -> List<Point> {
  pairs.words().list().map(pair => {
    (longitude, latitude) = pair.cut(',')
    Point { longitude: degrees(longitude), latitude: degrees(latitude else "") }
  })
}

fn degrees(text: Str) -> F64 { text.to_float() else panic("a coast has a mistyped point") }

// A line from a point that's inside crosses the coast an odd number of times.
fn Point.is_inside(self, ring: [Point]) -> Bool {
  var crossings = 0
  for i, from in ring {
    to = ring[(i + 1) % ring.size]
    if (from.latitude > @latitude) == (to.latitude > @latitude) { continue }
    along = (@latitude - from.latitude) / (to.latitude - from.latitude)
    if @longitude < from.longitude + along * (to.longitude - from.longitude) { crossings += 1 }
  }

  crossings % 2 == 1
}

const land = land_dots()

fn land_dots() -> List<Point> {
  var dots = List<Point>()
  for row in 0..(height / dot_spacing).to_int_clamped() {
    for column in 0..(width / dot_spacing).to_int_clamped() {
      dot = Point {
        longitude: west + dot_spacing * F64(column),
        latitude: north - dot_spacing * F64(row),
      }

      if dot.is_inside(mainland) or dot.is_inside(madagascar) { dots.push(dot) }
    }
  }

  dots
}

fn Point.squared_distance(self, place: Place) -> F64 {
  (east, up) = (@longitude - place.longitude, @latitude - place.latitude)
  east * east + up * up
}

pub fn nearest_place(longitude: F64, latitude: F64) -> Place {
  point = Point { longitude, latitude }
  Place.all.min_by(place => point.squared_distance(place)) else panic("there are no places")
}

// The share of cloudy days in these months, or in the whole year if there are none.
pub fn cloudy_percent(place: Place, months: [Month]) -> Int {
  counted = if months.is_empty() { Month.all.list() } else { months.list() }
  counted.sum(month => 100 - place.clear_days(month)) / counted.size
}

// Returns an SVG path for each shade, whose y is the latitude with its sign changed.
pub fn dots_by_shade(months: [Month]) -> List<Text> {
  clouds = Place.all.map(place => F64(cloudy_percent(place, months)))
  var paths = List.filled(shades, Text())
  for dot in land {
    shade = (dot.blend(clouds) * F64(shades) / 100.0).to_int_clamped(0, shades - 1)
    paths[shade].add("M{dot.longitude} {-dot.latitude}h0")
  }

  paths
}

// Averages a figure that each place has, with most weight on those that are near.
fn Point.blend(self, figures: [F64]) -> F64 {
  var total = 0.0, total_weight = 0.0
  for i, place in Place.all {
    distance = 1.0 + @squared_distance(place)
    weight = 1.0 / (distance * distance)
    total += weight * figures[i]
    total_weight += weight
  }

  total / total_weight
}
