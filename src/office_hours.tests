import time

// A moment in March 2027, when the 1st is a Monday. `clock` is in UTC, as in "09:00" or "13:59:59".
pub fn march(day: Int, clock: Str) -> Moment {
  date = time.Date.of(2027, 3, day) else panic("March has no such day")
  date.at(time.TimeOfDay.parse(clock) else panic("that isn't a time of day"))
}

test "a team gets 16 office hours, or 4 if the request is urgent" {
  expect deadline("UTC", march(1, "09:00"), false) == march(2, "17:00")
  expect deadline("UTC", march(1, "10:00"), false) == march(3, "10:00")
  expect deadline("UTC", march(5, "15:00"), true) == march(8, "11:00")
  expect deadline("UTC", march(6, each("00:00", "12:00", "23:59")), true) == march(8, "13:00")
}

test "hours that run out at closing time aren't carried over to the morning" {
  expect deadline("UTC", march(5, "13:00"), true) == march(5, "17:00")
  expect deadline("UTC", march(5, "13:00:00.001"), true) == march(8, "09:00:00.001")
  expect deadline("UTC", march(1, each("17:00", "23:00")), true) == march(2, "13:00")
}

test "office hours follow the zone's clocks when they change" {
  due = deadline("America/New_York", march(12, "20:00"), false)
  expect due == march(16, "19:00")
  expect in_words(zone_named("America/New_York"), due).words
    == "Tue 16 Mar 2027, 15:00 America/New_York"
}

test "a day that the zone skipped has no office hours" {
  // Samoa went from Thursday 29 December 2011 to Saturday the 31st.
  thursday_at_four = time.parse("2011-12-29T16:00:00-10:00") else panic("that's a time")
  expect deadline("Pacific/Apia", thursday_at_four, true) == time.parse("2012-01-02T12:00:00+14:00")
}

// A plain model, which looks at the office's clock every quarter of an hour.
fn counted_out(zone_name: Str, start: Moment, hours: Int) -> Moment {
  office = zone_named(zone_name)
  var at = start, quarters = 0
  while quarters < 4 * hours {
    wall = office.to_local(at)
    if wall.date.weekday() is 1..=5 and wall.time.hour is 9..=16 { quarters += 1 }
    at += 15m
  }

  at
}

// These reach some 1,900 years ahead.
type Quarters = Int where 0 <= it < 1 << 26

test "a deadline in any zone matches the model" (pick: u16, later: Quarters, is_urgent: Bool) {
  names = tzdata.names()
  (name, start) = (names[Int(pick) % names.size], march(1, "00:00") + 15m * later)
  expect deadline(name, start, is_urgent)
    == counted_out(name, start, if is_urgent { 4 } else { 16 })
}

// Cairo changes its clocks on weekdays, and Lord Howe by half an hour.
test "a deadline on each day of a year matches the model" {
  name = each("America/New_York", "Africa/Cairo", "Australia/Lord_Howe", "Pacific/Kiritimati")
  for day in 0..365 {
    start = march(1, "00:00") + 24h * day + 15m * (day % 96)
    expect deadline(name, start, false) == counted_out(name, start, 16)
  }
}
