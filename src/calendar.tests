import tzdata

fn period(from: Str, to: Str, zone_name: Str, now: Str = "2028-01-01T00:00:00Z") -> Period {
  zone = tzdata.load(zone_name) else panic("no such zone")
  moment = time.parse_moment(now) else panic("not a time")
  period_of(Dates { from: Date.read(from), to: Date.read(to) }, zone, moment, 31)
}

fn sizes(period: Period) -> List<Int> { period.days.map(day => day.span.size()) }

test "a day is as long as the clocks make it" {
  expect sizes(period("2027-03-27", "2027-03-29", "Europe/Berlin")) == [1440, 1380, 1440]
  expect sizes(period("2027-10-31", "2027-10-31", "Europe/Berlin")) == [1500]
  expect sizes(period("2011-12-29", "2011-12-31", "Pacific/Apia")) == [1440, 0, 1440]
}

test "minutes that haven't ended are left out" {
  around_now = period("2027-02-28", "2027-03-02", "Asia/Kathmandu", now: "2027-03-01T09:00:59Z")
  expect sizes(around_now) == [1440, 885, 0]
  expect around_now.days.map(day => day.is_over) == [true, false, false]
  expect around_now.span.size() == 1440 + 885 and not around_now.is_over
}

test "with no dates, the period is the week that ends on the owner's today" {
  week = period("", "", "America/Los_Angeles", now: "2027-03-01T07:59:00Z")
  expect "{week.from} {week.to}" == "2027-02-22 2027-02-28"
}

test "a period can't run backward or be too long" {
  expect period("2027-01-01", "2027-01-31", "UTC").days.size == 31
  expect period("2027-01-01", "2027-02-01", "UTC") fails error.Error { status: 400, .. }
  expect period("2027-01-02", "2027-01-01", "UTC") fails error.Error { status: 400, .. }
}
