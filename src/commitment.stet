// How suspensions extend a commitment. A minimum term is a number of days to serve, and a suspended
// day isn't served.
import ./calendar { Day }

// Both days are suspended.
pub data Suspension { first: Day, last: Day } where first <= last

// In order of date, with no day suspended twice.
pub fn are_in_order(suspensions: [Suspension]) -> Bool {
  every j in 0..suspensions.size {
    every i in 0..j { suspensions[i].last < suspensions[j].first }
  }
}

spec fn overlap(suspension: Suspension, from: Int, to: Int) -> Int {
  max(min(suspension.last + 1, to) - max(suspension.first, from), 0)
}

// How many of the days `from..to` are suspended.
pub spec fn suspended_in(suspensions: [Suspension], from: Int, to: Int) -> Int {
  suspensions.sum(suspension => overlap(suspension, from, to))
}

pub spec fn is_suspended(suspensions: [Suspension], day: Int) -> Bool {
  any suspension in suspensions { suspension.first <= day <= suspension.last }
}

// How many of the days `from..to` are served, counted one by one.
pub spec fn served_in(suspensions: [Suspension], from: Int, to: Int) -> Int {
  range_list(from, to).count(day => not is_suspended(suspensions, day))
}

// Returns the first day that's no longer committed, for a term of `term_days` from `start`.
pub fn end_of(start: Day, term_days: Size, suspensions: [Suspension]) -> Int {
  proved require are_in_order(suspensions)

  // It's extended by exactly the days that are suspended before it ends.
  claim result == start + term_days + suspended_in(suspensions, start, result)

  // Nobody is held by a suspension that comes after they've served their term.
  claim result == start
    or every suspension in suspensions { not (suspension.first <= result - 1 <= suspension.last) }
  claim result >= start + term_days and (term_days > 0 or result == start)

  var end = start + term_days
  for suspension in suspensions {
    first = max(suspension.first, start)
    if first < end and first <= suspension.last { end += suspension.last + 1 - first }
  }

  end
}

// How many days of the term are still to be served when the service ends on `last_day`.
pub fn days_left(start: Day, term_days: Size, suspensions: [Suspension], last_day: Day) -> Int {
  proved require are_in_order(suspensions)
  claim 0 <= result <= term_days
  claim if last_day + 1 >= end_of(start, term_days, suspensions) { result == 0 }
  claim result == max(term_days - served_in(suspensions, start, last_day + 1), 0)

  (from, end) = (max(last_day + 1, start), end_of(start, term_days, suspensions))
  proof served_or_suspended(suspensions, start, from)
  proof served_or_suspended(suspensions, start, end)
  if from >= end { return 0 }

  proof at_most_every_day(suspensions, start, from)
  proof at_most_every_day(suspensions, from, end)
  prove suspended_in(suspensions, start, end)
    == suspended_in(suspensions, start, from) + suspended_in(suspensions, from, end)
  end - from - suspensions.sum(each => max(min(each.last + 1, end) - max(each.first, from), 0))
}

proof fn at_most_every_day(suspensions: [Suspension], from: Int, to: Int) {
  require are_in_order(suspensions), from <= to
  claim 0 <= suspended_in(suspensions, from, to) <= to - from

  if suspensions.last() is some(latest) {
    earlier = suspensions[..suspensions.size - 1]
    cut = max(min(latest.first, to), from)
    at_most_every_day(earlier, from, cut)
  }
}

pub proof fn served_or_suspended(suspensions: [Suspension], from: Int, to: Int) {
  require are_in_order(suspensions), from <= to
  claim served_in(suspensions, from, to) + suspended_in(suspensions, from, to) == to - from
  decreases to - from

  if from < to {
    served_or_suspended(suspensions, from, to - 1)
    at_most_every_day(suspensions, to - 1, to)
    prove suspended_in(suspensions, from, to)
      == suspended_in(suspensions, from, to - 1) + suspended_in(suspensions, to - 1, to)
    prove is_suspended(suspensions, to - 1) == (suspended_in(suspensions, to - 1, to) > 0)
  }
}

// Recording a suspension moves the end on by its days, and removing it moves the end back by as
// many. That's if they all begin before the term ends without it, or it could bring in a later one.
pub proof fn one_suspension_adds_its_days(
  start: Day,
  term_days: Size,
  suspensions: [Suspension],
  at: Size,
) {
  require are_in_order(suspensions), at < suspensions.size, start <= suspensions[at].first

  spec others = suspensions.without(at)
  spec end_without = end_of(start, term_days, others)
  spec end = end_of(start, term_days, suspensions)
  spec all_begin_in_term = every suspension in suspensions { suspension.first < end_without }
  claim if all_begin_in_term {
    end == end_without + suspensions[at].last + 1 - suspensions[at].first
  }

  if all_begin_in_term {
    prove suspended_in(suspensions, start, end)
      == suspended_in(others, start, end) + overlap(suspensions[at], start, end)
    prove every other in others { other.last < end_without - 1 }
    if end < end_without {
      at_most_every_day(others, end, end_without - 1)
      prove suspended_in(others, start, end_without)
        == suspended_in(others, start, end) + suspended_in(others, end, end_without - 1)
    }
  }
}
