fn crossing(tension: Int, spacing: Int, drift: Int) -> Crossing {
  Crossing { tension, spacing, drift }
}

fn locks_of(crossings: [Crossing]) -> List<Lock> {
  lay_locks(crossings, Track(crossings, 100.0, 10.0), 50.0, 20.0)
}

test "a crossing is as long as its spacing says" {
  locks = locks_of([crossing(0, 0, 0), crossing(0, 40, 0), crossing(0, -40, 0)])
  expect locks.map(lock => (lock.center.x, lock.length))
    == [(105.0, 10.0), (116.0, 12.0), (126.0, 8.0)]
}

test "a tight crossing is narrow, and a loose one is wide and sheds a hair" {
  locks = locks_of([crossing(20, 0, 0), crossing(-20, 0, 0)])
  expect locks[0].half_width < 20.0 < locks[1].half_width
  expect locks.map(lock => lock.is_loose) == [false, true]
}

test "a drift to the left lifts the braid, as it lifts the chart's dots" {
  locks = locks_of([crossing(0, 0, 0), crossing(0, 0, 30), crossing(0, 0, 30)])
  expect locks[0].center.y == 50.0 and 50.0 > locks[1].center.y > locks[2].center.y
}

test "each x belongs to the crossing that's drawn there, or to the nearer end" {
  track = Track([crossing(0, 0, 0), crossing(0, 40, 0), crossing(0, -40, 0)], 100.0, 10.0)
  expect [0.0, 109.9, 110.1, 121.9, 122.1, 999.0].map(x => track.crossing_at(x))
    == [0, 0, 1, 1, 2, 2]
}
