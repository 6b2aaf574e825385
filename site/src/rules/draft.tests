import ./fixtures { japan, kochi, kochi_with, ridge, sweep }
import ./obstacles { Obstacle }

test "a patch that rises straight behind an obstacle is never in sight" {
  // Its middle is 2° down at 03:55, and 8° up an hour later.
  session = sweep("2027-03-02 03:55", [patches.at(22, 12)])
  expect count_out_of_sight(session, kochi) == 0
  expect count_out_of_sight(session, kochi_with([ridge])) == 1
}

test "a patch that passes from one obstacle to the next is in sight if there's any gap" {
  span = Span { start: japan("2027-03-02 00:00"), end: japan("2027-03-02 05:00") }
  session = Session { ..sweep("2027-03-02 00:00", [patches.at(14, 7)]), span }
  (from, count) = each((170, 1), (171, 0))
  walls = [
    Obstacle { ..ridge, to: 170, height: 90 },
    Obstacle { ..ridge, from, to: 300, height: 90 },
  ]
  expect count_out_of_sight(session, kochi_with(walls)) == count
}

// From Hamamatsu's latitude, its middle is up from 21:26 to 22:32. The first session's nine
// moments include 22:30, and the second's go from 21:15 to 22:45.
test "a patch that's up only between a session's nine moments is out of sight" {
  (from, count) = each(("2027-03-01 18:00", 0), ("2027-03-01 18:15", 1))
  (hamamatsu, skimmer) = (Observatory { ..kochi, latitude: 34.71 }, patches.at(8, 3))
  span = Span { start: japan(from), end: japan(from) + 12 * 60 }
  expect hamamatsu.direction(skimmer.center(), japan("2027-03-01 22:00")).altitude > 0.0
  expect count_out_of_sight(Session { ..sweep(from, [skimmer]), span }, hamamatsu) == count
}
