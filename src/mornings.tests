import time

fn on(text: Str) -> Date { Date.parse(text) else panic("it's a date") }

test "9:00 follows the family's clocks, as they go forward and back" {
  (day, zone_name, expected) = each(
    ("2027-03-13", "America/New_York", "2027-03-13T14:00:00Z"),
    ("2027-03-14", "America/New_York", "2027-03-14T13:00:00Z"),
    ("2027-11-07", "America/New_York", "2027-11-07T14:00:00Z"),
    ("2027-03-02", "Asia/Kathmandu", "2027-03-02T03:15:00Z"),
    ("2027-03-02", "Pacific/Kiritimati", "2027-03-01T19:00:00Z"),
    ("2027-03-02", "Pacific/Pago_Pago", "2027-03-02T20:00:00Z"),
    ("9999-12-31", "Pacific/Pago_Pago", "9999-12-31T20:00:00Z"),
  )

  expect nine_on(on(day), zone_name) == time.parse(expected)
}

test "in every zone, each day of a year has a 9:00 of its own" {
  for zone_name in tzdata.names() {
    for day in on("2027-01-01").through(on("2027-12-31")) {
      expect zone_named(zone_name).format("%F %T", nine_on(day, zone_name)) == "{day} 09:00:00"
    }
  }
}

test "the first date of all has passed, in every zone" {
  for zone_name in tzdata.names() { expect nine_on(on("0000-01-01"), zone_name) < Moment.epoch() }
}

test "the next 9:00 is today's until that has struck" {
  nine = nine_on(on("2027-03-02"), "Asia/Tokyo")
  expect [-9h, -1ms, 0s, 15h].map(since => "{day_of_next_nine(nine + since, "Asia/Tokyo")}")
    == ["2027-03-02", "2027-03-02", "2027-03-03", "2027-03-03"]
}
