import ./fixtures { japan, kochi, kochi_with, ridge, sweep }
import ./obstacles { Obstacle }

test "a patch that rises straight behind an obstacle is never in sight" {
  // Its middle is 2° down at 03:55, and 8° up an hour later.
  session = sweep("2027-03-02 03:55", [patches.at(22, 12)])
  expect count_out_of_sight(session, kochi) == 0
  expect count_out_of_sight(session, kochi_with([ridge])) == 1
}

test "a patch that passes from one obstacle to the next is in sight if there's any gap" {
  span = Span { start: japan("2027-03-02 00:00"), end: japan("2027-03-02 05:00") }
  session = Session { ..sweep("2027-03-02 00:00", [patches.at(14, 7)]), span }
  (from, count) = each((170, 1), (171, 0))
  walls = [
    Obstacle { ..ridge, to: 170, height: 90 },
    Obstacle { ..ridge, from, to: 300, height: 90 },
  ]
  expect count_out_of_sight(session, kochi_with(walls)) == count
}
