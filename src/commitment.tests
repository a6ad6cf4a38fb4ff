test "a suspension extends a commitment by its length, wherever in the term it begins" {
  first = each(100, 150, 199)
  expect end_of(100, 100, [Suspension { first, last: first + 13 }]) == 214
}

test "a suspension doesn't bring back a commitment that has ended, or that never was" {
  expect end_of(100, 100, [Suspension { first: 200, last: 230 }]) == 200
  expect end_of(100, 0, [Suspension { first: 90, last: 130 }]) == 100
}

test "only the days from the start of the term count" {
  expect end_of(100, 100, [Suspension { first: 80, last: 99 }]) == 200
  expect end_of(100, 100, [Suspension { first: 80, last: 104 }]) == 205
}

test "a suspension in the extension extends it again" {
  suspensions = [Suspension { first: 190, last: 199 }, Suspension { first: 205, last: 207 }]
  expect end_of(100, 100, suspensions) == 213
}

type FewDays = Int where 0 <= it <= 40

test "it agrees with counting off the days served" (
  start: FewDays,
  term_days: FewDays,
  gaps_and_lengths: List<(FewDays, FewDays)>,
) {
  var suspensions = List<Suspension>(), next = 0
  for (gap, length) in gaps_and_lengths {
    suspensions.push(Suspension { first: next + gap, last: next + gap + length })
    next += gap + length + 1
  }

  var day: Int = start, served = 0
  while served < term_days {
    if not suspensions.any(suspension => suspension.first <= day <= suspension.last) { served += 1 }
    expect days_left(start, term_days, suspensions, day) == term_days - served
    day += 1
  }

  expect end_of(start, term_days, suspensions) == day
  expect days_left(start, term_days, suspensions, day - 1) == 0
}
