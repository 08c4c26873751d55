import time

fn is_near(date: Str, latitude: F64, longitude: F64, hour: Int, minute: Int) -> Bool {
  day = time.Date.parse(date) else panic("that's a date")
  found = sunset_in_utc(day, latitude, longitude) else return false
  (found - (hour * 60 + minute)).abs() <= 2
}

test "sunsets are within two minutes of those from NOAA's fuller formulas" {
  expect is_near("2027-06-21", 51.51, -0.13, 20, 21)  // London, 9:21 pm in summer time.
  expect is_near("2027-12-21", 51.51, -0.13, 15, 53)
  expect is_near("2027-06-21", 40.71, -74.01, 24, 31)  // New York, 8:31 pm.
  expect is_near("2027-11-03", 40.71, -74.01, 21, 50)  // The sundial is furthest ahead on this day.
  expect is_near("2027-12-21", -33.87, 151.21, 9, 5)   // Sydney, 8:05 pm.
}

test "there's no sunset in the midnight sun or the polar night" {
  for date in ["2027-06-21", "2027-12-21"] {
    expect sunset_in_utc(time.Date.parse(date) else panic("that's a date"), 78.2, 15.6) is none
  }
}
