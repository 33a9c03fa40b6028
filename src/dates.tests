test "weekdays agree with the standard calendar" (date: time.Date) {
  expect Int(weekday(date.day_number())) + 1 == date.weekday()
}

test "dates and times read back as they're printed" (date: time.Date, minute: Minute) {
  expect parse_day(date_text(date.day_number())) == date.day_number()
  expect parse_minute(minute_text(minute)) == minute
}

test "a time is read exactly when it has an hour and two digits of minutes" {
  (hour_part, hour) =
    each(("", none), ("0", some(0)), ("9", 9), ("09", 9), ("23", 23), ("24", none), ("009", none))
  (minute_part, minute) =
    each(("", none), (":", none), (":5", none), (":05", some(5)), (":59", 59), (":60", none))
  seconds = if minute is none { "" } else { each("", ":00") }
  expected: Int? = if hour is some(hours) and minute is some(minutes) {
    60 * hours + minutes
  } else {
    none
  }

  expect parse_minute("{hour_part}{minute_part}{seconds}") == expected
}

expect parse_day("2027-02-29") is none
expect parse_minute("9:05") == 545
expect parse_minute("9:05:00") == 545
expect parse_minute(":30") is none
expect parse_minute(each("", "24:00", "9", "09:05:30", "9h05")) is none

expect parse_weekdays("mon-Wed Friday Tue") == [:monday, :tuesday, :wednesday, :friday]
expect parse_weekdays("Sat-Mon") == [:saturday, :sunday, :monday]
expect parse_weekdays("Daily")?.size == 7
expect parse_weekdays(each("", "Mon-", "Mo")) is none

expect parse_spans("1970-01-02 1970-01-05..1970-01-06")
  == [Span { first: 1, last: 1 }, Span { first: 4, last: 5 }]

expect parse_spans(each("1970-01-06..1970-01-05", "Christmas")) is none
