// The places that a question can be about. Their cloud follows each region's real seasons, but the
// figures are invented.
import ./calendar { Month }
import ./sky { Percent }

pub table Place | title: Str               | latitude: F64 | longitude: F64 {
  atlas         | "Atlas foothills"        | 32.5          | -6.0
  nile_delta    | "Nile Delta"             | 30.5          | 31.0
  sahara        | "Central Sahara"         | 23.0          | 7.0
  senegal       | "Senegal River"          | 16.0          | -14.0
  inner_niger   | "Inner Niger Delta"      | 15.0          | -4.0
  lake_chad     | "Lake Chad"              | 13.0          | 14.0
  gezira        | "Gezira plain"           | 14.5          | 33.0
  ethiopia      | "Ethiopian Highlands"    | 9.0           | 38.5
  ashanti       | "Ashanti forest"         | 6.9           | -1.8
  benue         | "Niger–Benue confluence" | 7.8           | 6.8
  shebelle      | "Shebelle Valley"        | 4.0           | 45.0
  congo         | "Congo Basin"            | 0.0           | 21.0
  kigali        | "Rwandan hills"          | -2.0          | 30.0
  rift          | "Kenyan Rift Valley"     | -0.3          | 36.2
  angola        | "Angolan plateau"        | -12.5         | 16.0
  zambia        | "Zambian maize belt"     | -15.0         | 28.0
  zambezi       | "Lower Zambezi"          | -17.5         | 35.3
  madagascar    | "Eastern Madagascar"     | -18.5         | 48.0
  kalahari      | "Kalahari"               | -23.5         | 22.0
  cape          | "Western Cape"           | -33.0         | 19.7
}

// The share of days with a clear sky, from January to December.
table clear_by_month(place: Place) -> [Percent; 12] {
  :atlas       => [55, 55, 55, 60, 65, 80, 90, 85, 75, 65, 55, 55]
  :nile_delta  => [60, 65, 70, 75, 85, 95, 95, 95, 90, 80, 70, 60]
  :sahara      => [85, 85, 85, 85, 85, 85, 90, 80, 80, 85, 85, 85]
  :senegal     => [70, 75, 75, 80, 75, 60, 45, 35, 45, 65, 70, 70]
  :inner_niger => [75, 75, 70, 65, 60, 50, 35, 30, 40, 65, 80, 75]
  :lake_chad   => [80, 80, 70, 65, 55, 50, 30, 25, 40, 65, 85, 85]
  :gezira      => [85, 85, 80, 75, 65, 55, 35, 30, 45, 65, 85, 85]
  :ethiopia    => [70, 65, 55, 45, 45, 25, 10, 10, 25, 55, 75, 75]
  :ashanti     => [45, 40, 30, 25, 25, 15, 10, 5, 10, 20, 35, 45]
  :benue       => [60, 55, 45, 35, 30, 20, 10, 10, 15, 30, 55, 65]
  :shebelle    => [75, 75, 65, 40, 40, 50, 45, 55, 55, 40, 45, 65]
  :congo       => [30, 30, 25, 20, 25, 25, 20, 15, 15, 15, 15, 25]
  :kigali      => [30, 30, 20, 15, 25, 55, 65, 55, 40, 25, 15, 25]
  :rift        => [60, 60, 45, 25, 30, 40, 35, 35, 45, 40, 30, 45]
  :angola      => [20, 20, 20, 40, 75, 90, 90, 85, 60, 30, 20, 20]
  :zambia      => [15, 20, 30, 55, 75, 80, 85, 90, 85, 65, 35, 20]
  :zambezi     => [20, 20, 30, 45, 60, 60, 60, 70, 70, 60, 45, 25]
  :madagascar  => [15, 15, 15, 25, 30, 25, 25, 25, 35, 40, 35, 20]
  :kalahari    => [55, 55, 60, 70, 85, 90, 95, 95, 85, 75, 65, 60]
  :cape        => [80, 80, 75, 60, 50, 45, 45, 45, 50, 60, 70, 75]
}

pub fn Place.clear_days(self, month: Month) -> Percent { clear_by_month(self)[Int(month)] }

expect Place.zambia.clear_days(:jan) == 15
expect Place.zambia.clear_days(:dec) == 20
