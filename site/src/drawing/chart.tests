import ../rules/fixtures { kochi, kochi_with }
import ../rules/obstacles { Obstacle }
import ../rules/skyline_model
import ./filling { Filling }

const whole_sky = Frame { middle_hour: 18, columns: 24 }

test "the hours run from right to left, through 0h" {
  phone = Frame { middle_hour: 23, columns: 4 }
  expect phone.hours() == [0, 23, 22, 21]
  expect phone.corner(patches.at(23, 16)) == Point { x: 40.0, y: 28.0 }
  expect phone.shows(patches.at(0, 3)) and not phone.shows(patches.at(1, 3))
}

test "a line never crosses the chart to join its two edges" {
  expect whole_sky.trace([Position { ra: 85.0, dec: 0.0 }, Position { ra: 95.0, dec: 0.0 }]) == ""
}

test "the horizon is drawn where the altitude is that of the hills" {
  place = Observatory { ..kochi, latitude: each(33.56, -31.3) }
  on_chart = whole_sky.visible_sky(place, 200.0).filter(point => 0.0 < point.y < height)
  expect on_chart.size > 200
  for point in on_chart {
    (ra, dec) = (450.0 - point.x * 0.375, 90.0 - point.y / 2.8)
    expect sky.altitude(200.0 - ra, dec, place.latitude).is_near(5.0, 0.001)
  }
}

test "the patch under a point is the one that's drawn there" {
  frame = Frame { middle_hour: each(-3, 0, 18, 40), columns: each(10, 24) }
  shown = patches.all.filter(patch => frame.shows(patch))
  expect shown.size == frame.columns * 18
  expect shown.all(patch => frame.patch_at(frame.locate(patch.center())) == patch)
  expect frame.patch_at(Point { x: -1.0, y: 10.0 }) is none
}

fn expect_shaded_where_hidden(frame: Frame, place: Observatory, time: Minute) {
  shaded = Filling(frame.hidden_sky(place, time).area)
  for patch in patches.all.filter(it => frame.shows(it)) {
    direction = place.direction(patch.center(), time)
    if (direction.altitude - F64(place.horizon)).abs() < 0.5 { continue }
    if place.obstacles.any(it => skyline_model.is_near_edge(it, direction)) { continue }
    expect shaded.covers(frame.locate(patch.center()))
      == (direction.altitude > F64(place.horizon)
        and place.obstacles.any(it => skyline_model.is_inside(it, direction)))
  }
}

test "the shade lies just on the sky that's behind an obstacle" (
  one: Obstacle,
  other: Obstacle,
  degrees: u8,
  minutes: u16,
) {
  set_time_limit(2m)

  place = Observatory { ..kochi_with([one, other]), latitude: F64(degrees % 181) - 90.0 }
  expect_shaded_where_hidden(whole_sky, place, minutes)
}

test "it does so round the pole and through it, and on a phone" {
  (from, to, tall) =
    each((125, 70, 90), (300, 360, 60), (0, 180, 90), (181, 180, 34), (350, 10, 40))
  place = Observatory {
    ..kochi_with([Obstacle { name: "", from, to, height: tall }]),
    latitude: each(33.56, 34.0, -34.0, 0.0, 90.0),
    horizon: each(0, 5),
  }

  expect_shaded_where_hidden(each(whole_sky, Frame { middle_hour: 3, columns: 8 }), place, 500)
}
