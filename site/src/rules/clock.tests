import time

expect show(12 * 60) == "12:00 pm"
expect show(15 * 60 + 5) == "3:05 pm"
expect show(24 * 60 + 30) == "12:30 am"
expect show_hour(11 * 60) == "11 am"
expect show_range(15 * 60, 15 * 60 + 40) == "3:00–3:40 pm"
expect show_range(11 * 60 + 30, 13 * 60) == "11:30 am–1:00 pm"
expect [59, 60, 135].map(show_length) == ["59 min", "1 h", "2 h 15 min"]

test "one in the morning comes after the evening" {
  one = time.TimeOfDay.of(1, 0, 0) else panic("that's a time")
  expect from_reading(one) == 25 * 60
}

test "a minute comes back from its clock reading" (minute: Minute) {
  expect from_reading(reading(minute)) == minute
}

test "every minute of the day is shown as a clock would read it" {
  var minute = dawn
  for hour in [
    "4 am", "5 am", "6 am", "7 am", "8 am", "9 am", "10 am", "11 am", "12 pm", "1 pm", "2 pm",
    "3 pm", "4 pm", "5 pm", "6 pm", "7 pm", "8 pm", "9 pm", "10 pm", "11 pm", "12 am", "1 am",
    "2 am", "3 am",
  ] {
    for past in 0..60 {
      expect show(minute) == hour.replace(" ", ":{past / 10}{past % 10} ")
      minute += 1
    }
  }

  expect minute == last_minute + 1
}

// A reader takes a start with no am or pm to be the last time that the dial showed it.
test "a range leaves out its first am or pm only where that can't be misread" {
  for start in dawn..=last_minute by 20 {
    for end in start + 20..=last_minute + 1 by 20 {
      is_plain = end - start < 12 * 60 and show(start).last_bytes(2) == show(end).last_bytes(2)
      expect show_range(start, end)
        == "{if is_plain { digits(start) } else { show(start) }}–{show(end)}"
    }
  }
}
