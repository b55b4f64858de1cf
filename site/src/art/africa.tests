test "every place is on land, and is the nearest to itself" (place: Place) {
  point = Point { longitude: place.longitude, latitude: place.latitude }
  expect point.is_inside(mainland) or point.is_inside(madagascar)
  expect nearest_place(place.longitude, place.latitude) == place
}

expect not Point { longitude: 0.0, latitude: 0.0 }.is_inside(mainland)

test "the rains move south with the season" {
  zambia = "M27.5 15h0"
  expect dots_by_shade([:jan])[4].contains(zambia)
  expect dots_by_shade([:aug])[0].contains(zambia)
}
