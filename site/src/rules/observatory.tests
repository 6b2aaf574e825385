import ./fixtures { japan, kochi, kochi_with, ridge, vega }
import ./skyline_model

test "the Sun rises in Tokyo at 06:51 on New Year's Day" {
  tokyo = Observatory { ..kochi, latitude: 35.66, longitude: 139.74 }

  // Its upper edge appears while its center is still 0.83° down.
  expect tokyo.sun_altitude(japan("2027-01-01 06:50")) < -0.83
  expect tokyo.sun_altitude(japan("2027-01-01 06:52")) > -0.83
}

test "on a March morning Vega's patch is up and rising, and Orion's has set" {
  morning = japan("2027-03-02 05:00")
  expect kochi.is_dark(morning) and kochi.is_up(vega, morning) and kochi.is_rising(vega, morning)
  expect not kochi.is_up(patches.at(5, 9), morning)
}

test "every point of a patch that's up is above the horizon" (degrees: u8, minutes: u16) {
  place = Observatory { ..kochi, latitude: F64(degrees % 181) - 90.0 }
  for patch in patches.all.filter(patch => place.is_up(patch, minutes)) {
    for step in 0..25 {
      point = patch.point(F64(step % 5) / 4.0, F64(step / 5) / 4.0)
      expect place.direction(point, minutes).altitude > 5.0 - 1e-9
    }
  }
}

test "a mast hides a patch though it covers none of its corners, nor its middle" {
  (patch, time) = (patches.at(20, 9), japan("2027-03-02 05:15"))
  mast = Obstacle { name: "Mast", from: 100, to: 101, height: 60 }
  for (east, north) in [(0.0, 0.0), (0.0, 1.0), (1.0, 0.0), (1.0, 1.0), (0.5, 0.5)] {
    expect mast.distance_to(kochi.direction(patch.point(east, north), time)) > 1.0
  }

  expect kochi.is_clear(patch, time) and not kochi_with([ridge, mast]).is_clear(patch, time)
}

test "a low roof leaves a patch clear, with one corner over it and another lower than it" {
  (height, is_clear) = each((11, true), (17, false))
  place = kochi_with([Obstacle { name: "Roof", from: 60, to: 90, height }])
  for minute in 0..=10 {
    expect place.is_clear(patches.at(20, 9), japan("2027-03-02 05:15") + minute) == is_clear
  }
}

fn expect_as_modeled(place: Observatory, obstacle: Obstacle, time: Minute) {
  up = patches.all.filter(patch => place.is_up(patch, time))
  for (patch, clearance) in skyline_model.clearances(place, obstacle, up, time) {
    if place.is_behind(obstacle, patch, time) {
      expect clearance < 1.0
    } else {
      // The sky turns this far in half a minute.
      expect clearance > 0.126
    }
  }
}

test "a patch is hidden if it touches an obstacle, and never from 1° off" (
  obstacle: Obstacle,
  degrees: u8,
  minutes: u16,
) {
  set_time_limit(2m)

  place = Observatory { ..kochi, latitude: F64(degrees % 181) - 90.0, horizon: 0 }
  expect_as_modeled(place, obstacle, minutes)
}

test "that holds for masts, for walls through north, and at the zenith and the poles" {
  set_time_limit(2m)

  place = Observatory { ..kochi, latitude: each(33.56, 0.0, 90.0, -90.0), horizon: 0 }
  (from, to, height) =
    each((100, 101, 60), (359, 0, 90), (360, 1, 34), (350, 10, 1), (125, 70, 90), (181, 180, 89))
  expect_as_modeled(place, Obstacle { name: "", from, to, height }, japan("2027-03-02 05:15"))
}
