// Small boards for tests, written as the rows of their files.
import ./board { Board, FlightId, LodgingId, NeedId, PlaceId, SpecialistId }
import ./dates { Day }
import ./history { PastTour }
import ./input { Files }
import ./saved { SavedTour }
import ./timetable { Timetable }
import ./tours { Tour, TourDay }

// In place of a first and a last date, rows may say SEPT for the whole of September 2027, or YEAR
// for August 2027 to July 2028. By default, Ann can leave the hub any morning and come back any
// evening, and school runs for the four weeks from Monday the 6th.
pub data Sample {
  places: Text = "H,Hub\nA,Ayr\nB,Bay",
  calendars: Text = "*,term,2027-09-06,2027-10-01",
  flights: Text = "1,H,A,daily,10:00,11:00,100,SEPT,\n2,A,H,daily,17:00,18:00,100,SEPT,",
  beds: Text = "A,Inn,1,50,SEPT\nB,Lodge,1,60,SEPT",
  specialists: Text = "Ann,speech,H,10,2,10",
  owed: Text = "A,speech,2,1",
  weather: Text = "",
}

// Leah can fly to Kimmirut any morning and come back any evening. Its school is open for a week.
pub const kimmirut = Sample {
  places: "YFB,Iqaluit\nYLC,Kimmirut",
  calendars: "*,term,2027-10-04,2027-10-08",
  flights: "N1,YFB,YLC,daily,09:00,10:00,300,YEAR,\nN2,YLC,YFB,daily,17:00,18:00,300,YEAR,",
  beds: "YLC,Hotel,1,300,YEAR",
  specialists: "Leah,speech,YFB,10,4,165",
  owed: "YLC,speech,2,1",
}

fn file(header: Str, rows: Str) -> Text {
  dated = rows.replace("SEPT", "2027-09-01,2027-09-30").replace("YEAR", "2027-08-01,2028-07-31")
  "{header}\n{dated}\n"
}

pub fn Sample.files(self) -> Files {
  Files {
    places: file("code,name", @places),
    calendars: file("place,kind,first,last", @calendars),
    flights: file("flight,from,to,days,departs,arrives,fare,first,last,except", @flights),
    beds: file("place,lodging,beds,rate,first,last", @beds),
    specialists: file("name,service,home,longest_tour,rest_days,allowance", @specialists),
    owed: file("place,service,days,visits", @owed),
    weather: file("place,first,last,percent", @weather),
  }
}

pub fn Sample.board(self) -> Board { input.read_board(@files()) }

// Returns a day of September 2027. Numbers past 30 run on into the months that follow.
pub fn sept(day: Int) -> Day {
  (dates.parse_day("2027-09-01") else panic("it's a date")) + day - 1
}

// A specialist's tour to Ayr on the default flights, with service on every day but the first.
pub fn tour_to_ayr(board: Board, first: Int, last: Int, specialist: Int = 0) -> Tour {
  hub = PlaceId.at(board.places, 0)
  ayr = PlaceId.at(board.places, 1)
  bed = LodgingId.at(board.lodgings, 0)
  serves = NeedId.at(board.needs, 0)
  out = FlightId.at(board.flights, 0)
  back = FlightId.at(board.flights, 1)

  var days: List<TourDay> = [TourDay { date: sept(first), from: hub, flights: [out], to: ayr, bed }]
  for day in first + 1..last {
    days.push(TourDay { date: sept(day), from: ayr, serves, to: ayr, bed })
  }

  days.push(TourDay { date: sept(last), from: ayr, serves, flights: [back], to: hub })
  Tour { specialist: SpecialistId.at(board.specialists, specialist), days }
}

pub fn timetable_of(board: Board) -> Timetable {
  Timetable(board, timetable.season_of(board) else panic("a sample has terms"))
}

// Returns the flights' numbers, as in "1 2".
pub fn numbers(board: Board, flights: [FlightId]) -> Text {
  flights.map(flight => board.flights[flight].number).join(" ")
}

// Describes a tour as in "6:1 7* 8*:2", where 7* is service on the 7th and :2 is flight 2.
pub fn outline(board: Board, days: [TourDay]) -> Text {
  days
    .map(day => {
      work = if day.serves is none { "" } else { "*" }
      legs = day.flights.map(flight => ":{board.flights[flight].number}").join("")
      "{day.date - sept(0)}{work}{legs}"
    })
    .join(" ")
}

// Returns a saved plan with these rows, in which @ stands for 2027-09-.
pub fn plan_file(rows: Str) -> Text {
  file("tour,specialist,date,kind,place,to,name,cost", rows.replace("@", "2027-09-"))
}

pub fn saved_tours(board: Board, rows: Str) -> List<SavedTour> {
  saved.read_tours(board, "plan.csv", plan_file(rows))
}

// Returns those of a saved plan's tours that left before a day of September.
pub fn history_before(board: Board, day: Int, rows: Str) -> List<PastTour> {
  history.history_of(board, "plan.csv", saved_tours(board, rows), sept(day))
}
