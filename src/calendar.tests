import tzdata

pub fn calendar_in(name: Str, unit: Unit) -> Calendar {
  Calendar { unit, zone: tzdata.load(name) else panic("there's no zone {name}") }
}

fn instant(written: Str) -> Moment { time.parse(written) else panic("{written} isn't a time") }

fn Calendar.name_at(self, moment: Moment) -> Text { @name_of(@period_of(:at(moment))) }

test "a period starts at midnight on the zone's clocks, in winter and in summer" {
  (name, unit, start, before, after) = each(
    ("UTC", Unit.month, "2027-01-01T00:00:00Z", "2026-12", "2027-01"),
    ("UTC", Unit.month, "2028-03-01T00:00:00Z", "2028-02", "2028-03"),
    ("UTC", Unit.week, "1969-12-29T00:00:00Z", "1969-12-22", "1969-12-29"),
    ("Europe/Berlin", Unit.month, "2026-02-28T23:00:00Z", "2026-02", "2026-03"),
    ("Europe/Berlin", Unit.month, "2026-03-31T22:00:00Z", "2026-03", "2026-04"),
    ("Europe/Berlin", Unit.month, "2500-06-30T22:00:00Z", "2500-06", "2500-07"),
    ("Europe/Berlin", Unit.week, "2026-03-29T22:00:00Z", "2026-03-23", "2026-03-30"),
    ("America/New_York", Unit.week, "2027-01-04T05:00:00Z", "2026-12-28", "2027-01-04"),
    ("Asia/Kathmandu", Unit.month, "2026-02-28T18:15:00Z", "2026-02", "2026-03"),
    // These clocks skipped midnight, went back just before it, and showed it twice.
    ("America/Asuncion", Unit.month, "2023-10-01T04:00:00Z", "2023-09", "2023-10"),
    ("Africa/Cairo", Unit.month, "2024-10-31T22:00:00Z", "2024-10", "2024-11"),
    ("America/Havana", Unit.month, "2026-11-01T04:00:00Z", "2026-10", "2026-11"),
  )

  calendar = calendar_in(name, unit)
  expect calendar.name_at(instant(start) - 1us) == before
  expect calendar.name_at(instant(start)) == after
}

test "a month that has begun goes on, though the clocks go back to October 31" {
  calendar = calendar_in("America/St_Johns", :month)
  midnight = instant("2009-11-01T00:00:00-02:30")
  expect calendar.name_at(midnight - 1us) == "2009-10"
  expect calendar.name_at(midnight + each(0s, 1m, 30m, 1h)) == "2009-11"
}

test "no change of any zone's clocks goes back to an earlier day" {
  for name in tzdata.names() {
    clocks = calendar_in(name, :month).zone
    var change = instant("1800-01-01T00:00:00Z")
    while clocks.next_change(change) is some(next) and next < instant("2040-01-01T00:00:00Z") {
      expect date_at(next - 1us, clocks) <= date_at(next, clocks)
      change = next
    }
  }
}

test "a date alone is that date in any zone" {
  name = each("UTC", "Pacific/Kiritimati", "Pacific/Pago_Pago")
  (unit, written, period) = each(
    (Unit.month, "2026-03-01", "2026-03-01"),
    (Unit.month, "2026-03-31", "2026-03-01"),
    (Unit.week, "2026-03-01", "2026-02-23"),
    (Unit.week, "2026-03-02", "2026-03-02"),
  )

  date = Date.parse(written) else panic("it's a date")
  expect "{calendar_in(name, unit).period_of(:on(date))}" == period
}

test "the first and last periods take the times beyond the years 0 to 9999" {
  expect calendar_in("Asia/Tokyo", :month).name_at(instant("9999-12-31T23:59:59Z")) == "9999-12"
  expect calendar_in("America/Lima", :week).name_at(instant("0000-01-01T00:00:00Z")) == "0000-01-01"
}
