// Dates, weekdays and clock times, as timetables and calendars give them.
import time

// A date, as the number of days since 1970-01-01. A night has the date on which it begins.
pub type Day = Int

// A time on the local clock, in minutes since midnight.
pub type Minute = Int where 0 <= it < 24 * 60

// A run of dates that includes both of its ends.
pub data Span { first: Day, last: Day } where first <= last

pub fn Span.has(self, day: Day) -> Bool { @first <= day <= @last }

pub fn Span.day_count(self) -> Int { @last - @first + 1 }

pub fn Span.overlaps(self, other: Span) -> Bool {
  claim result == (other.has(@first) or @has(other.first))

  @first <= other.last and other.first <= @last
}

pub fn covers(spans: [Span], day: Day) -> Bool {
  claim result == any span in spans { span.first <= day <= span.last }

  spans.any(span => span.has(day))
}

pub table Weekday | label: Str | is_weekend: Bool {
  monday          | "Mon"      | false
  tuesday         | "Tue"      | false
  wednesday       | "Wed"      | false
  thursday        | "Thu"      | false
  friday          | "Fri"      | false
  saturday        | "Sat"      | true
  sunday          | "Sun"      | true
}

// Day 0 was a Thursday.
pub fn weekday(day: Day) -> Weekday { Weekday.all[(day.floor_mod(7) + 3) % 7] }

pub fn parse_day(text: Str) -> Day? { (try time.Date.parse(text)).day_number() }

// Reads a time such as 09:05, or 9:05 as a spreadsheet saves it.
pub fn parse_minute(text: Str) -> Minute? {
  clock = try time.TimeOfDay.parse(if text.find(':') == 1 { "0{text}" } else { "{text}" })
  if clock.second != 0 or clock.ms != 0 { return none }
  clock.hour * 60 + clock.minute
}

fn parse_weekday(word: Str) -> Weekday? {
  Weekday.all.first_where(day => {
    word.equals_no_case_ascii(day.label) or word.equals_no_case_ascii(day.name)
  })
}

// Reads "daily", or days and runs of days such as "Mon-Wed Fri". A run may cross the weekend.
pub fn parse_weekdays(text: Str) -> List<Weekday>? {
  if text.equals_no_case_ascii("daily") { return Weekday.all.map(day => day) }
  var days = List<Weekday>()
  for word in text.words() {
    (start, end) = word.cut('-')
    first = Int(try parse_weekday(start))
    last = Int(try parse_weekday(end else start))
    for step in 0..=(last - first).floor_mod(7) {
      days.push_unique(Weekday.all[(first + step) % 7])
    }
  }

  if days.is_empty() { none } else { days }
}

// Reads dates and runs of dates, such as "2027-11-11 2027-12-24..2027-12-26".
pub fn parse_spans(text: Str) -> List<Span>? {
  var spans = List<Span>()
  for word in text.words() {
    (start, end) = word.cut_text("..")
    first = try parse_day(start)
    last = try parse_day(end else start)
    if last < first { return none }
    spans.push(Span { first, last })
  }

  spans
}

pub fn date_text(day: Day) -> Text { "{time.Date.from_day_number(day)}" }

pub fn day_text(day: Day) -> Text { "{weekday(day).label} {date_text(day)}" }

pub fn minute_text(minute: Minute) -> Text {
  "{(minute / 60).zero_pad(2)}:{(minute % 60).zero_pad(2)}"
}
