// The saved tours that left before the date of a replanning. They're taken as they were written.
import ./board { Board, LodgingId, NeedId, is_late }
import ./dates { Day, date_text }
import ./footprints { Footprint, GuestNight, ServiceDay }
import ./listings { bed_for, flight_for, need_for, no_bed, obstacle_to }
import ./saved { Entry, SavedTour, place_name }
import ./sheets { Mistake }

pub data PastTour { saved: SavedTour, footprint: Footprint }

pub fn past_days(history: [PastTour], need: NeedId) -> Int {
  history.sum(past => past.footprint.days_for(need))
}

pub fn past_guests(history: [PastTour], bed: LodgingId, night: Day) -> Int {
  history.sum(past => past.footprint.guests(bed, night))
}

pub fn is_history(tour: SavedTour, from: Day) -> Bool {
  tour.entries.any(entry => entry.date < from)
}

// Returns those of the `tours` in a file that left before `from`.
pub fn history_of(board: Board, file: Str, tours: [SavedTour], from: Day) -> List<PastTour>
    fails Mistake {
  claim if succeeds {
    result.map(past => past.saved)
      == tours.filter(tour => any entry in tour.entries { entry.date < from })
  }

  past = tours.filter(tour => is_history(tour, from))
  var tally = Tally {}
  for entry in past.flat_map(tour => tour.entries).sorted_by(entry => entry.line) {
    if tally.add(board, entry, from) is some(message) {
      fail Mistake { file, line: entry.line, message }
    }
  }

  past.map(saved => PastTour { saved, footprint: footprint_of(board, saved) })
}

// What the rows so far have given, and the beds that they have yet to use.
type Tally {
  service: Set<ServiceDay> = Set(),
  days: Map<NeedId, Int> = Map(),
  guests: Map<GuestNight, Int> = Map(),
}

// Counts a row, or says why it's refused.
fn Tally.add(edit self, board: Board, entry: Entry, from: Day) -> Text? {
  is_to_come = entry.date >= from
  if is_to_come and obstacle_to(board, entry) is some(reason) { return under_way(reason) }
  if entry.kind is :service { return @add_service(board, entry) }
  if is_to_come and entry.kind is :night and bed_for(board, entry) is some(bed) {
    night = GuestNight { date: entry.date, bed }
    @guests.increment(night)
    if @guests[night] > board.lodgings[bed].beds { return under_way(no_bed(board, entry)) }
  }

  none
}

fn under_way(reason: Str) -> Text {
  "{reason}. This tour has left already, so change its rows to what will happen instead"
}

fn Tally.add_service(edit self, board: Board, entry: Entry) -> Text? {
  school = place_name(board, entry.place)
  need = need_for(board, entry) else return "{school} isn't owed any {entry.name}"
  if not @service.add(ServiceDay { date: entry.date, need }) {
    return "{school} has {entry.name} already on {date_text(entry.date)}"
  }

  @days.increment(need)
  owed = board.needs[need].days
  if @days[need] <= owed { return none }
  "{school} is owed only {owed.with_noun("day", "days")} of {entry.name}"
}

// A night takes none of the board's beds if beds.csv doesn't list it.
fn footprint_of(board: Board, tour: SavedTour) -> Footprint {
  Footprint {
    number: tour.number,
    specialist: tour.specialist,
    dates: tour.dates(),
    cost: tour.cost(),
    leaves_early: false,  // This only matters to an earlier tour, which is history too.
    lands_late: lands_late(board, tour),
    service: tour.rows(:service).map(entry => ServiceDay {
      date: entry.date,
      need: need_for(board, entry) else panic("service that isn't owed has been refused"),
    }),
    nights: tour.rows(:night)
      .filter_map(entry => GuestNight { date: entry.date, bed: try bed_for(board, entry) }),
  }
}

// Someone who spends their last night away isn't home by midnight either.
fn lands_late(board: Board, tour: SavedTour) -> Bool {
  last = tour.dates().last
  if tour.rows(:night).any(entry => entry.date == last) { return true }
  flights = tour.rows(:flight)
  entry = flights.last_where(entry => entry.date == last) else return false
  flight_for(board, entry) is some(id) and is_late(board.flights[id].arrives)
}
