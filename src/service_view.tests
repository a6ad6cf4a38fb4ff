import ./model
import ./samples { day, notice, phone, started }
import ./service { Notice }

data ShownDates is Json { given_on: Date, given_before: List<Date> }

// What an agent can read of when a notice was given, with `given_on` last.
fn days_shown(line: Service) -> List<Day> {
  shown = json.parse(json.encode(of("", line, model.today))).at("notice").decode<ShownDates>()
  (shown.given_before + [shown.given_on]).map(date => date.day_number())
}

type DaysLater = Int where 0 <= it <= 5

// The moves are in any order, since a clock can be set back.
test "a notice shows each day on which it was given or moved, once" (moves: List<DaysLater>) {
  first = day("2027-03-01")
  var line = started(phone()), days: List<Day> = [first + 2]
  line.give_notice(notice("2027-03-03", "2027-09-30"), days[0])
  for later in moves {
    line.move_notice(day("2027-09-30"), first + later)
    days.push(first + later)
  }

  latest = days[days.size - 1]
  var others = List<Day>()
  for each in first..=first + 5 {
    if each != latest and days.has(each) { others.push(each) }
  }

  expect days_shown(line) == others + [latest]
}

test "the dates that a notice shows are enough to work out its fee" (seed: u64) {
  for line in model.any_services(seed) {
    last_day = line.notice?.last_day else continue
    fees = days_shown(line).map(given => line.exit_fee(Notice { given, last_day }))
    expect fees.min() == model.exit_fee(line)
  }
}
