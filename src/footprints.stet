// What a tour takes up and what it gives. That's all that the summary and the other tours need to
// know of it, and it can be said of history, which may break any rule.
import ./board { Board, LodgingId, NeedId, SpecialistId }
import ./dates { Day, Span }
import ./tours { Cost, Tour }

pub data ServiceDay { date: Day, need: NeedId }
pub data GuestNight { date: Day, bed: LodgingId }

pub data Footprint {
  number: Int,
  specialist: SpecialistId,
  dates: Span,
  cost: Cost,
  leaves_early: Bool,
  lands_late: Bool,
  service: List<ServiceDay>,  // In order of date.
  nights: List<GuestNight>,
}

pub fn Footprint.of(board: Board, tour: Tour) -> Footprint {
  Footprint {
    number: tour.number,
    specialist: tour.specialist,
    dates: tour.dates(),
    cost: tour.cost(board),
    leaves_early: tour.days[0].leaves_early(board),
    lands_late: tour.days[tour.days.size - 1].lands_late(board),
    service: tour.days.filter_map(day => ServiceDay { date: day.date, need: try day.serves }),
    nights: tour.days.filter_map(day => GuestNight { date: day.date, bed: try day.bed }),
  }
}

pub fn Footprint.days_for(self, need: NeedId) -> Int { @service.count(day => day.need == need) }

// Returns the dates from the first day of service for a need to the last.
pub fn Footprint.service_dates(self, need: NeedId) -> Span? {
  first = try @service.first_where(day => day.need == need)
  last = try @service.last_where(day => day.need == need)
  Span { first: first.date, last: last.date }
}

pub fn Footprint.guests(self, bed: LodgingId, date: Day) -> Int {
  @nights.count(night => night.date == date and night.bed == bed)
}

// Returns whether a tour that leaves no sooner than this one gives its specialist their rest.
pub fn Footprint.leaves_rest_before(self, board: Board, later: Tour) -> Bool {
  is_near_midnight = @lands_late or later.days[0].leaves_early(board)
  rest = max(board.specialists[later.specialist].rest_days, Int(is_near_midnight))
  later.specialist != @specialist or @dates.last + rest < later.first_day()
}

// Returns whether the whole of a tour's visit for a need is `gap` days clear of this one's.
pub fn Footprint.leaves_gap(self, tour: Tour, need: NeedId, gap: Int) -> Bool {
  is_earlier = @service.all(day => {
    day.need != need or tour.days.all(other => other.serves != need or other.date - day.date > gap)
  })

  is_earlier or @service.all(day => {
    day.need != need or tour.days.all(other => other.serves != need or day.date - other.date > gap)
  })
}
