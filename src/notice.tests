import ./model
import ./samples { day, increase, notice, phone, started, suspension }

fn Service.fee(self) -> Int { @exit_fee(@notice else panic("it has no notice")) }

// Given on March 1, and moved on April 1, May 1 and June 1.
fn Service.give_notice_and_move_it(edit self) {
  @give_notice(notice("2027-03-01", "2027-07-31"), today)
  for on in ["2027-04-01", "2027-05-01", "2027-06-01"] { @move_notice(day("2027-08-31"), day(on)) }
}

// ## Free windows and the exit fee

test "a price increase opens a window, which includes its first and last days" {
  var line = started(phone())
  line.raise_price(increase("2027-03-01", "2027-03-31"), today)
  line.raise_price(increase("2027-03-10", "2027-03-12"), today)
  expect line.free_through(day(each("2027-02-28", "2027-04-01"))) is none
  expect line.free_through(day(each("2027-03-01", "2027-03-11", "2027-03-31"))) == day("2027-03-31")
}

test "the exit fee shrinks with each day served, and suspended days aren't served" {
  var line = started(phone())
  expect line.exit_fee(notice("2027-03-01", "2027-03-31")) == 13561  // 180.00 * 275 / 365
  expect line.exit_fee(notice("2027-03-01", "2027-12-30")) == 49
  expect line.exit_fee(notice("2027-03-01", "2027-12-31")) == 0

  line.suspend(suspension("2027-07-01", "2027-07-10"))
  expect line.exit_fee(notice("2027-03-01", "2027-03-31")) == 13561
  expect line.exit_fee(notice("2027-03-01", "2027-12-31")) == 493
  expect line.exit_fee(notice("2027-03-01", "2028-01-10")) == 0
}

test "notice in a window is free, even after an upgrade, and a day outside it isn't" {
  var line = started(phone())
  line.raise_price(increase("2027-03-01", "2027-03-31"), today)
  if each(false, true) {
    line.upgrade(Deal { start: day("2027-03-15"), offer: phone() })
  }

  expect line.exit_fee(notice(each("2027-03-01", "2027-03-31"), "2027-08-01")) == 0
  expect line.exit_fee(notice(each("2027-02-28", "2027-04-01"), "2027-08-01")) > 0
}

test "a price increase can't be removed from under a notice that relies on it" {
  var line = started(phone())
  line.raise_price(increase("2027-03-01", "2027-03-31"), today)
  line.raise_price(increase("2027-03-10", "2027-03-31"), today)
  line.give_notice(notice("2027-03-20", "2027-04-19"), today)
  line.remove_increase(day("2027-03-01"))
  expect line.remove_increase(day("2027-03-10")) fails :relied_on
}

// ## Giving notice

test "notice is given once, for a date after the notice period" {
  var line = started(phone())
  expect line.give_notice(notice("2027-03-01", "2027-03-30"), today) fails :too_soon
  expect line.give_notice(notice("2026-10-01", "2026-12-31"), today) fails :too_soon
  expect line.give_notice(notice("2027-06-02", "2027-12-31"), today) fails :in_the_future
  line.give_notice(notice("2027-03-01", "2027-03-31"), today)
  expect line.give_notice(notice("2027-03-01", "2027-04-30"), today) fails :under_notice
  expect line.suspend(suspension("2027-04-01", "2027-04-02")) fails :not_running
}

test "no upgrade is added until notice is withdrawn, and a booked one then counts again" {
  var line = started(phone())
  line.upgrade(Deal { start: day("2027-09-01"), offer: phone() })
  line.give_notice(notice("2027-03-01", "2027-03-31"), today)
  expect line.end_of_latest() == day("2028-01-01")
  expect line.upgrade(Deal { start: day("2027-10-01"), offer: phone() }) fails :under_notice

  line.withdraw_notice()
  expect line.end_of_latest() == day("2028-09-01")
  expect line.withdraw_notice() fails :not_recorded
}

test "under notice, an upgrade can be removed if it starts after the last day and has no increase" {
  var line = started(phone())
  for start in ["2027-03-30", "2027-03-31", "2027-04-01", "2027-05-01"] {
    line.upgrade(Deal { start: day(start), offer: phone() })
  }

  line.raise_price(increase("2027-05-01", "2027-05-31"), today)
  line.give_notice(notice("2027-03-01", "2027-03-31"), today)
  expect line.remove_upgrade(day(each("2027-03-30", "2027-03-31"))) fails :under_notice
  expect line.remove_upgrade(day("2027-05-01")) fails :has_increase
  line.remove_upgrade(day("2027-04-01"))
  expect line.deals.size == 4 and line.notice == notice("2027-03-01", "2027-03-31")
}

// ## Moving it

test "a move can name the recorded last day or a later one, however near it is" {
  var line = started(phone())
  line.give_notice(notice("2027-05-01", "2027-06-01"), today)
  last_day = day(each("2027-06-01", "2027-06-02", "2999-12-31"))
  line.move_notice(last_day, today)
  expect line.notice?.given == today and line.notice?.last_day == last_day
}

test "a move to an earlier day needs the notice that would be needed today" {
  var line = started(phone())
  line.upgrade(Deal { start: day("2027-06-10"), offer: Offer { ..phone(), notice_days: 2 } })
  line.give_notice(notice("2027-03-01", "2027-09-30"), today)
  expect line.move_notice(day("2027-06-11"), today) fails :too_soon
  expect line.notice == notice("2027-03-01", "2027-09-30")
  line.move_notice(day("2027-06-12"), today)

  var booked = started(phone(), on: "2027-08-01")
  booked.give_notice(notice("2027-06-01", "2027-09-30"), today)
  expect booked.move_notice(day("2027-07-31"), today) fails :too_soon
  booked.move_notice(day("2027-08-01"), today)
}

test "only a notice whose last day hasn't passed can be moved" {
  var line = started(phone())
  last_day = day(each("2027-05-30", "2027-05-31", "2027-12-31"))
  expect line.move_notice(last_day, today) fails :not_recorded
  line.give_notice(notice("2027-03-01", "2027-05-31"), today)
  expect line.move_notice(last_day, today) fails :already_ended
  expect line.notice == notice("2027-03-01", "2027-05-31")
}

test "a move past a booked upgrade has that deal's exit fee, unless that's more" {
  var line = started(phone())
  line.upgrade(Deal { start: day("2028-01-01"), offer: phone() })
  line.give_notice(notice("2027-03-01", "2027-09-30"), today)
  expect line.fee() == 4536  // 180.00 * 92 / 365
  expect line.move_notice(day(each("2028-01-01", "2028-09-29")), today) fails :raises_fee
  expect line.move_notice(day("2028-01-01"), day("2027-10-01")) fails :already_ended
  line.move_notice(day("2028-09-30"), today)
  expect line.fee() == 4524  // 180.00 * 92 / 366

  // An earlier day may still cost more.
  line.move_notice(day("2028-01-01"), today)
  expect line.fee() == 17950  // 180.00 * 365 / 366
}

test "a notice that was given or moved in a window stays free, whenever the window is recorded" {
  on = each("2027-03-01", "2027-04-01", "2027-05-01", "2027-06-01")
  var line = started(phone())
  is_recorded_first = each(true, false)
  if is_recorded_first { line.raise_price(increase(on, on), today) }
  line.give_notice_and_move_it()
  if not is_recorded_first { line.raise_price(increase(on, on), today) }
  expect line.fee() == 0
  expect line.remove_increase(day(on)) fails :relied_on

  line.withdraw_notice()
  line.give_notice(notice("2027-05-15", "2027-08-31"), today)
  expect line.fee() == 6016  // 180.00 * 122 / 365
}

test "a window that falls between a notice's moves doesn't free it" {
  var line = started(phone())
  line.raise_price(increase("2027-03-02", "2027-03-31"), today)
  line.give_notice_and_move_it()
  expect line.fee() == 6016
  line.remove_increase(day("2027-03-02"))
}

test "a moved notice that has two windows needs only one of them" {
  var line = started(phone())
  line.give_notice_and_move_it()
  (first, second) = each(("2027-03-01", "2027-06-01"), ("2027-06-01", "2027-03-01"))
  for on in [first, second] { line.raise_price(increase(on, on), today) }
  line.remove_increase(day(first))
  expect line.fee() == 0
  expect line.remove_increase(day(second)) fails :relied_on
}

test "a later last day is refused just when it would cost more in the model" (seed: u64) {
  for recorded in model.any_services(seed) {
    was = recorded.notice
      else Notice { given: model.today - 40, last_day: max(model.today, recorded.start()) }
    if was.last_day < model.today { continue }
    unmoved = Service { ..recorded, notice: was }
    for last_day in was.last_day..was.last_day + 300 by 7 {
      renewed = Notice {
        given: model.today,
        last_day,
        replaced_days: was.replaced_days + [was.given],
      }

      (agreed, asked) =
        (model.exit_fee(unmoved), model.exit_fee(Service { ..recorded, notice: renewed }))
      var line = copy unmoved
      line.move_notice(last_day, model.today) catch _ {}
      expect line.fee() == min(agreed, asked)
      expect if asked > agreed { line == unmoved } else { line.notice?.last_day == last_day }
    }
  }
}
