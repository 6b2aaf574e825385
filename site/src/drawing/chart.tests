import ../rules/fixtures { kochi }

const whole_sky = Frame { middle_hour: 18, columns: 24 }

test "the hours run from right to left, through 0h" {
  phone = Frame { middle_hour: 23, columns: 4 }
  expect phone.hours() == [0, 23, 22, 21]
  expect phone.corner(patches.at(23, 16)) == Point { x: 40.0, y: 28.0 }
  expect phone.shows(patches.at(0, 3)) and not phone.shows(patches.at(1, 3))
}

test "a line never crosses the chart to join its two edges" {
  expect whole_sky.trace([Position { ra: 85.0, dec: 0.0 }, Position { ra: 95.0, dec: 0.0 }]) == ""
}

test "the horizon is drawn where the altitude is that of the hills" {
  place = Observatory { ..kochi, latitude: each(33.56, -31.3) }
  on_chart = whole_sky.visible_sky(place, 200.0).filter(point => 0.0 < point.y < height)
  expect on_chart.size > 200
  for point in on_chart {
    (ra, dec) = (450.0 - point.x * 0.375, 90.0 - point.y / 2.8)
    expect sky.altitude(200.0 - ra, dec, place.latitude).is_near(5.0, 0.001)
  }
}

test "the patch under a point is the one that's drawn there" {
  frame = Frame { middle_hour: each(-3, 0, 18, 40), columns: each(10, 24) }
  shown = patches.all.filter(patch => frame.shows(patch))
  expect shown.size == frame.columns * 18
  expect shown.all(patch => frame.patch_at(frame.locate(patch.center())) == patch)
  expect frame.patch_at(Point { x: -1.0, y: 10.0 }) is none
}
