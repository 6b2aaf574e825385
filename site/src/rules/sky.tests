// The expected figures are worked examples from Meeus's Astronomical Algorithms, and eclipses.
import ./fixtures { utc }

test "sidereal time at Greenwich" {
  expect sidereal_angle(utc("1987-04-10 19:21"), 0.0).is_near(128.73787, 0.001)
}

test "the Sun's position" {
  found = sun(utc("1992-10-13 00:00"))
  expect found.ra.is_near(198.378, 0.02) and found.dec.is_near(-7.784, 0.02)
}

test "the Moon's position" {
  expect separation(moon(utc("1992-04-12 00:00")), Position { ra: 134.688, dec: 13.768 }) < 0.5
}

test "the Moon is new at a solar eclipse and full at a lunar one" {
  expect moon_phase(utc("2024-04-08 18:18")) < 0.001
  expect moon_phase(utc("2022-11-08 10:59")) > 0.999
}

test "Venus as it was seen from Washington" {
  hour_angle = sidereal_angle(utc("1987-04-10 19:21"), -77.0656) - 347.3193
  expect altitude(hour_angle, -6.7199, 38.9214).is_near(15.125, 0.01)
  expect azimuth(hour_angle, -6.7199, 38.9214).is_near(248.034, 0.01)
}
