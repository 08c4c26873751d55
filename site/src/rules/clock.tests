import time

expect show(12 * 60) == "12:00 pm"
expect show(15 * 60 + 5) == "3:05 pm"
expect show(24 * 60 + 30) == "12:30 am"
expect show_hour(11 * 60) == "11 am"
expect show_range(15 * 60, 15 * 60 + 40) == "3:00–3:40 pm"
expect show_range(11 * 60 + 30, 13 * 60) == "11:30 am–1:00 pm"
expect [59, 60, 135].map(show_length) == ["59 min", "1 h", "2 h 15 min"]

test "one in the morning comes after the evening" {
  one = time.TimeOfDay.of(1, 0, 0) else panic("that's a time")
  expect from_reading(one) == 25 * 60
}

test "a minute comes back from its clock reading" (minute: Minute) {
  expect from_reading(reading(minute)) == minute
}
