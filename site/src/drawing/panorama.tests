import ../rules/fixtures { ridge }

test "only an obstacle that runs through north is drawn in two parts" {
  expect parts(Obstacle { ..ridge, from: 350, to: 10 }) == [(350, 360), (0, 10)]
  expect parts(Obstacle { ..ridge, from: 300, to: each(0, 360) }) == [(300, 360)]
  expect parts(Obstacle { ..ridge, from: each(0, 360), to: 10 }) == [(0, 10)]
}

test "a name stands just above its obstacle, and a long one is cut short" {
  [label] = labels([ridge]) else panic("there's one")
  expect label.at.x == 50.0 and 0.0 < y_of(20) - label.at.y <= line_height
  expect labels([Obstacle { ..ridge, name: "山".repeat(50) }])[0].text == "山".repeat(10) + "…"
}

test "36 names stay in the picture and off each other, even if they're all in one place" {
  apart = each(0, 10)
  found = labels(List.filled_by(36, i => Obstacle {
    name: "Obstacle",
    from: i * apart,
    to: i * apart + 1,
    height: 20,
  }))

  for i, label in found {
    expect label.width / 2.0 <= label.at.x <= width - label.width / 2.0
    expect found[..i].all(other => not label.overlaps(other))
  }
}

test "a low obstacle's name doesn't cover its tall neighbor" {
  found = labels([
    Obstacle { ..ridge, from: 80, to: 82, height: 5 },
    ridge,
    Obstacle { ..ridge, from: 82, to: 150 },
  ])
  expect found.all(label => label.at.y < y_of(20))
}
