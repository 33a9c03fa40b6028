import random { Rng }
import ./audit
import ./offices { Office, Period }
import ./dates { Span, date_text }
import ./samples { Sample, sept }

fn mistake_in(sample: Sample) -> Text {
  _ = sample.board() catch mistake { return "{mistake}" }
  "none"
}

test "reads every column, and finds a place by its code or its name" {
  board = Sample {
    calendars: "*,term,SEPT\nayr,Closed,2027-09-07,2027-09-08\nb,keep-free,2027-09-09,2027-09-09",
    flights: "n1,Hub,B,Tue,10:00,9:40,99.50,SEPT,2027-09-14",
    owed: "A,Speech,5,2\nB,speech,0,0",
    weather: "B,SEPT,25",
  }.board()

  [hub, ayr, bay] = List.filled_by(3, at => PlaceId.at(board.places, at)) else panic("three")
  month = Span { first: sept(1), last: sept(30) }

  expect board.places.all(place => place.terms == [month])
  expect board.places[ayr].closures == [Span { first: sept(7), last: sept(8) }]
  expect board.places[bay].kept_free == [Span { first: sept(9), last: sept(9) }]
  expect board.places[bay].weather == [Weather { dates: month, risk: 25 }]
  expect board.flights == [
    Flight {
      number: "N1",
      from: hub,
      to: bay,
      departs: 600,
      arrives: 580,
      fare: 99.50,
      weekdays: [:tuesday],
      dates: month,
      exceptions: [Span { first: sept(14), last: sept(14) }],
    },
  ]
  expect board.lodgings[0] == Lodging { place: ayr, name: "Inn", beds: 1, rate: 50, nights: month }
  expect board.specialists == [
    Specialist {
      name: "Ann",
      service: "speech",
      home: hub,
      longest_tour: 10,
      rest_days: 2,
      allowance: 10,
    },
  ]
  expect board.needs == [Need { place: ayr, service: "speech", days: 5, visits: 2 }]
}

test "refuses what's listed twice" {
  expect mistake_in(Sample { places: "H,Hub\nA,h" }) == "places.csv, line 3: h is listed already"
  expect mistake_in(Sample { beds: "A,Inn,1,50,SEPT\nA,INN,2,50,2027-09-30,2027-10-30" })
    == "beds.csv, line 3: INN is listed already for some of these nights"
  expect mistake_in(Sample { beds: "A,Inn,1,50,SEPT\nA,Inn,2,50,2027-10-01,2027-10-30" }) == "none"
  expect mistake_in(Sample { specialists: "Ann,speech,H,9,0,0\nann,reading,H,9,0,0" })
    == "specialists.csv, line 3: ann is listed already"
  expect mistake_in(Sample { owed: "A,speech,2,1\nAyr,Speech,3,1" })
    == "owed.csv, line 3: speech is listed already for Ayr"
}

test "refuses a flight that's listed twice for a date, and names the first such date" {
  summer = "N1,H,A,daily,09:00,09:45,310,SEPT,"
  winter = "n1,Hub,Ayr,daily,08:00,08:45,340,2027-09-20,2028-07-31,2027-09-23"
  expect mistake_in(Sample { flights: "{summer}\nN2,A,H,daily,17:00,17:45,310,SEPT,\n{winter}" })
    == "flights.csv, line 4: N1 from Hub to Ayr is listed already for 2027-09-20"
}

test "a flight may have two rows if their weekdays or exceptions keep them apart" {
  (days, except) = each(("daily", "2027-09-06"), ("Tue-Sun", ""))
  extra = "N1,H,A,Mon,13:00,13:45,340,2027-09-01,2027-09-10,"
  expect mistake_in(Sample { flights: "N1,H,A,{days},09:00,09:45,310,SEPT,{except}\n{extra}" })
    == "none"
}

test "rows that run for centuries are compared to their ends" {
  always = "N1,H,A,Mon,09:00,09:45,310,2027-09-01,9999-12-31,"
  expect mistake_in(Sample { flights: "{always}\n{always.replace("Mon", "Tue")}" }) == "none"
  expect mistake_in(Sample { flights: "{always}\n{always}2027-09-01..9999-12-20" })
    == "flights.csv, line 3: N1 from Hub to Ayr is listed already for 9999-12-27"
}

// A row of flights.csv, and the days of September on which it runs.
type Listing { leg: Text, row: Text, days: List<Int> }

fn some_listing(edit rng: Rng) -> Listing {
  (number, from, to) = match rng.below(8) {
    0 => ("N2", "Hub", "Ayr")
    1 => ("N1", "Bay", "Ayr")
    2 => ("N1", "Hub", "Bay")
    else => ("N1", "Hub", "Ayr")
  }

  first = rng.between(1, 15)
  last = rng.between(first, 30)
  breaks =
    List.filled_by(rng.below(3), _ => rng.between(1, 30)).map(day => (day, day + rng.below(9)))
  names = ["Wed", "Thu", "Fri", "Sat", "Sun", "Mon", "Tue"]  // The 1st is a Wednesday.
  weekdays = rng.sample(names, rng.between(1, 5))

  period = "{date_text(sept(first))},{date_text(sept(last))}"
  except = breaks.map(((start, end)) => "{date_text(sept(start))}..{date_text(sept(end))}")
  Listing {
    leg: "{number} from {from} to {to}",
    row: "{number},{from},{to},{weekdays.join(" ")},09:00,10:00,1,{period},{except.join(" ")}",
    days: List.filled_by(last - first + 1, at => first + at).filter(day => {
      weekdays.has(names[(day - 1) % 7]) and not breaks.any(((start, end)) => start <= day <= end)
    }),
  }
}

// Returns whether the timetable was refused.
fn check_listings(seed: u32) -> Bool {
  var rng = random.new(seed)
  listings = List.filled_by(rng.between(2, 4), _ => some_listing(edit rng))
  found = mistake_in(Sample { flights: listings.map(listing => listing.row).join("\n") })
  for at, later in listings {
    twice = later.days.first_where(day => {
      listings[..at].any(earlier => earlier.leg == later.leg and earlier.days.has(day))
    })

    date = date_text(sept(twice else continue))
    expect found == "flights.csv, line {at + 2}: {later.leg} is listed already for {date}"
    return true
  }

  expect found == "none"
  false
}

test "a timetable is refused exactly when it has a flight twice on some date" {
  seeds = List.filled_by(1000, seed => u32(seed))

  // Both answers have to be common, or this shows little.
  expect 200 <= seeds.count(seed => check_listings(seed)) <= 800
}

// The rows are short and close together, so that they often touch, overlap or hold one another.
test "each school is open on just the dates that the calendar gives it, in any order of rows" (
  seed: u32,
) {
  var rng = random.new(seed), office = Office {}
  for _ in 0..rng.between(1, 8) {
    first = sept(rng.between(1, 20))
    office.calendar.push(offices.CalendarRow {
      place: if rng.chance(0.5) { none } else { offices.places[rng.below(2)] },
      kind: if rng.chance(0.7) { :term } else if rng.chance(0.5) { :closed } else { :keep_free },
      period: Period { first, last: first + rng.below(8) },
    })
  }

  for place in office.sample(edit rng).board().places {
    for day in sept(0)..sept(30) {
      expect place.is_open(day) == audit.is_open(office, place.name, day)
      expect dates.covers(place.kept_free, day)
        == audit.is_listed(office, :keep_free, place.name, day)
    }
  }
}

test "refuses what can't be meant" {
  expect mistake_in(Sample { calendars: "Ary,keep-free,SEPT" })
    == "calendars.csv, line 2: place should be a code or name in places.csv, but is \"Ary\""
  expect mistake_in(Sample { calendars: "A,free,SEPT" })
    == "calendars.csv, line 2: kind should be term, closed or keep-free, but is \"free\""
  expect mistake_in(Sample { calendars: "A,term,SEPT\nB,term,2028-09-01,2028-09-01" })
    .starts_with("calendars.csv, line 3: the terms now cover more than a year")
  expect mistake_in(Sample { flights: "1,H,A,daily,23:00,01:00,100,SEPT," })
    == "flights.csv, line 2: a flight has to land on the day that it leaves"
  expect mistake_in(Sample { flights: "1,H,Hub,daily,10:00,11:00,100,SEPT," })
    == "flights.csv, line 2: from and to are the same place"
  expect mistake_in(Sample { owed: "A,speech,2,3" })
    == "owed.csv, line 2: visits should be a whole number from 1 to 2, but is \"3\""
}

test "a damaged file is read or refused, and never crashes" (which: u8, at: u8, char: Char) {
  var sample = Sample { weather: "A,SEPT,20" }
  edit text = match which % 7 {
    0 => sample.places
    1 => sample.calendars
    2 => sample.flights
    3 => sample.beds
    4 => sample.specialists
    5 => sample.owed
    else => sample.weather
  }

  cut = Int(at) % text.size
  text = "{text[..cut]}{char}{text[cut + 1..]}"
  _ = mistake_in(sample)
}
