import ./fixtures { japan, kochi }

test "the Sun rises in Tokyo at 06:51 on New Year's Day" {
  tokyo = Observatory { ..kochi, latitude: 35.66, longitude: 139.74 }

  // Its upper edge appears while its center is still 0.83° down.
  expect tokyo.sun_altitude(japan("2027-01-01 06:50")) < -0.83
  expect tokyo.sun_altitude(japan("2027-01-01 06:52")) > -0.83
}

test "on a March morning Vega's patch is up and rising, and Orion's has set" {
  morning = japan("2027-03-02 05:00")
  vega = patches.at(18, 12)
  expect kochi.is_dark(morning) and kochi.is_up(vega, morning) and kochi.is_rising(vega, morning)
  expect not kochi.is_up(patches.at(5, 9), morning)
}

test "every point of a patch that's up is above the horizon" (degrees: u8, minutes: u16) {
  place = Observatory { ..kochi, latitude: F64(degrees % 181) - 90.0 }
  for patch in patches.all.filter(patch => place.is_up(patch, minutes)) {
    for step in 0..25 {
      point = patch.point(F64(step % 5) / 4.0, F64(step / 5) / 4.0)
      expect place.direction(point, minutes).altitude > 5.0 - 1e-9
    }
  }
}
