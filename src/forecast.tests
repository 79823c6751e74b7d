fn hours_on(day: Size, hours: Size) -> Session { Session { day, minutes: hours * 60 } }

test "hours go to the oldest laptop, and what's left over goes to the next" {
  sessions = [hours_on(4, 2), hours_on(1, 4), hours_on(4, 1)]
  expect ready_days([180, 0, 60, 120, 90, 0], sessions) == [2, 0, 2, 5, none, 0]
}

test "a quick job waits behind an older, longer one" {
  expect ready_days([600, 15], [hours_on(0, 4)]) == [none, none]
}

test "the forecast stops at its horizon" {
  expect ready_days([60, 60], [hours_on(horizon - 1, 1), hours_on(horizon, 1)]) == [horizon, none]
}

type Few = Int where 0 <= it <= 6

test "the forecast agrees with spending one minute at a time" (
  queue: List<Few>,
  shifts: List<(Few, Few)>,
) {
  var left: List<Int> = queue.map(minutes => Int(minutes))
  var expected: List<Day?> = queue.map(minutes => if minutes == 0 { some(Day(0)) } else { none })
  for (day, minutes) in shifts.sorted() {
    for _ in 0..minutes {
      oldest = left.find_where(it => it > 0) else continue
      left[oldest] -= 1
      if left[oldest] == 0 { expected[oldest] = day + 1 }
    }
  }

  sessions = shifts.map(((day, minutes)) => Session { day, minutes })
  expect ready_days(queue.map(minutes => Size(minutes)), sessions) == expected
}
