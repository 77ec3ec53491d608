import ./samples { cube, steady_600 }

// Reads "26:05:05" as a number of seconds.
fn seconds_in(text: Str) -> Int {
  [hours, minutes, seconds] =
    text.split(':').filter_map(part => part.to_int()) else panic("a time has three numbers")
  expect minutes < 60 and seconds < 60 and text[text.size - 6] == ':'
  (hours * 60 + minutes) * 60 + seconds
}

test "a time reads back as the same second" (start_hour: site.HourOfDay, seconds: u32) {
  campground = cube("{steady_600}start_level 0\ndemand 0\nstart_hour {start_hour}")
  ["day", day, time] = clock(campground, seconds).words().list() else panic("it has three words")
  days = (day.to_int() else panic("the day is a number")) - 1
  expect time.size == 8 and seconds_in(time) < 86_400
  expect days * 86_400 + seconds_in(time) == start_hour * 3600 + seconds
  expect seconds_in(duration(seconds)) == seconds
}
