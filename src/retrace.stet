// Follows a saved tour's flights and nights on today's board, as its specialist would.
import ./board { Board, FlightId, LodgingId, after_late_landing }
import ./dates { Day, date_text }
import ./listings { bed_for, flight_for, is_bed, is_flight, no_bed, no_flight, obstacle_to }
import ./saved { Entry, SavedTour, place_name }
import ./tours { Tour, TourDay }

// Why a saved tour can't be kept, or one of its days doesn't count.
pub data Objection { reason: Text }

// The tour has each of the saved flights and nights on its date, and no others.
pub spec fn travels_as_saved(board: Board, tour: Tour, saved: SavedTour) -> Bool {
  tour.number == saved.number
    and tour.specialist == saved.specialist
    and (every day in tour.days {
      has_rows(board, day.date, day.flights, day.bed, saved.entries)
    })
    and every entry in saved.entries {
      if entry.kind is :flight | :night {
        any day in tour.days { day.date == entry.date }
      }
    }
}

spec fn has_rows(
  board: Board,
  date: Day,
  flights: [FlightId],
  bed: LodgingId?,
  entries: [Entry],
) -> Bool {
  legs = entries.filter(entry => entry.date == date and entry.kind == :flight)
  nights = entries.filter(entry => entry.date == date and entry.kind == :night)
  flights.size == legs.size
    and (every at in 0..legs.size { is_flight(board, flights[at], legs[at]) })
    and if bed is some(id) {
      nights.size == 1 and is_bed(board, id, nights[0])
    } else {
      nights.size == 0
    }
}

// Returns the tour with no service in it, or fails if it can't be traveled even with nothing else
// booked.
pub fn retrace(board: Board, saved: SavedTour) -> Tour fails Objection {
  claim if succeeds { travels_as_saved(board, result, saved) }
  claim if succeeds {
    every at, day in result.days { day.date == result.first_day() + at and day.serves is none }
  }

  person = board.specialists[saved.specialist]
  dates = saved.entries.filter(entry => entry.kind is :flight | :night).map(entry => entry.date)
  (some(first), some(last)) = (dates.min(), dates.max())
    else fail Objection { reason: "it has no flight on {date_text(saved.dates().first)}" }

  if last - first >= person.longest_tour {
    span = "{date_text(first)} to {date_text(last)}"
    fail Objection { reason: "{span} is longer than {person.name}'s longest tour" }
  }

  var days = List<TourDay>()
  for date in first..last + 1 {
    invariant days.size == date - first
    invariant every at, day in days {
      day.date == first + at and has_rows(board, day.date, day.flights, day.bed, saved.entries)
    }

    day = retrace_day(board, saved, days, date)
    check_night(board, day, is_home: day.to == person.home, is_last: date == last)
    days.push(day)
  }

  prove every entry in saved.entries {
    if entry.kind is :flight | :night {
      first <= entry.date <= last and days[entry.date - first].date == entry.date
    }
  }

  Tour { number: saved.number, specialist: saved.specialist, days }
}

fn retrace_day(board: Board, saved: SavedTour, earlier: [TourDay], date: Day) -> TourDay
    fails Objection {
  claim if succeeds { result.serves is none }
  claim if succeeds {
    result.date == date and has_rows(board, date, result.flights, result.bed, saved.entries)
  }

  person = board.specialists[saved.specialist]
  from = earlier.last()?.to else person.home
  var day = TourDay { date, from, to: from }
  legs = saved.entries.filter(entry => entry.date == date and entry.kind == :flight)
  for at, entry in legs {
    invariant day.flights.size == at
      and every done in 0..at { is_flight(board, day.flights[done], legs[done]) }

    id = flight_to_catch(board, person.name, earlier, day, entry)
    day.flights.push(id)
    day.to = board.flights[id].to
  }

  nights = saved.entries.filter(entry => entry.date == date and entry.kind == :night)
  if nights.size > 1 {
    fail Objection { reason: "it has two beds on {date_text(date)}" }
  }

  if nights.first() is some(entry) { day.bed = bed_to_use(board, person.name, day, entry) }
  day
}

// Returns a row's flight, if it can follow the `earlier` days and what's been flown on this one.
fn flight_to_catch(
  board: Board,
  name: Str,
  earlier: [TourDay],
  day: TourDay,
  entry: Entry,
) -> FlightId fails Objection {
  claim if succeeds { is_flight(board, result, entry) }

  id = flight_for(board, entry) else fail Objection { reason: no_flight(board, entry) }
  flight = board.flights[id]
  is_in_time = if day.flights.last() is some(inbound) {
    board.flights[inbound].connects_to(flight)
  } else {
    flight.departs >= after_late_landing or not (earlier.last()?.lands_late(board) else false)
  }

  if flight.from == day.to and is_in_time { return id }
  gate = board.places[flight.from].name
  fail Objection {
    reason: "{name} isn't in {gate} in time for {flight.number} on {date_text(day.date)}",
  }
}

fn bed_to_use(board: Board, name: Str, day: TourDay, entry: Entry) -> LodgingId fails Objection {
  claim if succeeds { is_bed(board, result, entry) }

  date = date_text(day.date)
  if entry.place != day.to {
    town = place_name(board, entry.place)
    fail Objection { reason: "{name} isn't in {town} for the night at {entry.name} on {date}" }
  }

  if obstacle_to(board, entry) is some(reason) { fail Objection { reason } }
  bed_for(board, entry) else fail Objection { reason: no_bed(board, entry) }
}

// The last night is at home, and every other is in a bed somewhere else.
fn check_night(board: Board, day: TourDay, is_home: Bool, is_last: Bool) fails Objection {
  place = board.places[day.to].name
  date = date_text(day.date)
  if is_home and (day.bed is not none or not is_last) {
    fail Objection { reason: "it has a night at home in {place} on {date}" }
  }

  if is_home { return }
  if is_last {
    fail Objection { reason: "it has no flight home from {place} after {date}" }
  }

  if day.bed is none {
    fail Objection { reason: "it has no bed in {place} on {date}" }
  }
}
