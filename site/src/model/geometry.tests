test "a step is one hand long, and is on its heading, whichever way that is" {
  from = Point { x: 300, y: -700 }
  for heading in -720..=720 {
    to = from.step(heading)
    expect 99 * 99 < from.distance_squared(to) < 101 * 101
    expect normalized(from.heading_to(to) - heading) == 0
  }
}

test "headings run clockwise from straight up" {
  origin = Point { x: 0, y: 0 }
  ends = [0, 90, 180, 270].map(heading => origin.step(heading)).map(end => (end.x, end.y))
  expect ends == [(0, 100), (100, 0), (0, -100), (-100, 0)]
}

test "a tip that points straight away from its goal goes on curling, on either side" {
  expect turned_toward(-187, -7, 29) == -216 and turned_toward(187, 7, 29) == 216
}
