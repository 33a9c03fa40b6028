// Decides what stays of a saved plan: all of its history, and each later tour that still works.
// Those tours then make up what days they can.
//
// A "kept" tour is always one of those later tours. History and the kept tours together are
// "fixed", since new tours have to fit around both.
import ./board { Board, DayCount, NeedId }
import ./dates { Day, date_text }
import ./footprints { Footprint, ServiceDay }
import ./history { PastTour, history_of, is_history }
import ./listings { need_for, obstacle_to }
import ./retrace { Objection, retrace, travels_as_saved }
import ./saved { Entry, SavedTour, place_name }
import ./service_rules { day_fault, visit_fault }
import ./sheets { Mistake }
import ./spare_days { travels_alike, work_spare_days }
import ./tours { Tour }

pub type Fate = dropped(reason: Text) | loses_a_day(reason: Text) | gains_a_day(ServiceDay)
pub data Change { tour: Int, fate: Fate }

// What --keep takes from a saved plan: the kept `tours`, and beside them the `history`.
pub data Kept {
  history: List<PastTour> = [],
  tours: List<Tour> = [],
  changes: List<Change> = [],
  highest_number: Int = 0,  // This counts the tours that were dropped.
}

pub fn Kept.fixed(self, board: Board) -> List<Footprint> {
  @history.map(past => past.footprint) + @tours.map(tour => Footprint.of(board, tour))
}

// A tour that leaves earlier has first call on what's shared.
pub fn keep(board: Board, file: Str, saved: [SavedTour], from: Day, gap: DayCount) -> Kept
    fails Mistake {
  claim if succeeds {
    result.history.map(past => past.saved)
      == saved.filter(tour => any entry in tour.entries { entry.date < from })
  }

  claim if succeeds {
    every tour in saved {
      is_history(tour, from) or stays_or_is_listed(board, tour, result.tours, result.changes)
    }
  }

  claim if succeeds {
    every tour in result.tours { service_is_saved_or_listed(tour, saved, result.changes) }
  }

  var kept = Kept {
    history: history_of(board, file, saved, from),
    highest_number: saved.map(tour => tour.number).max() else 0,
  }

  var earlier = kept.fixed(board)
  in_turn = saved
    .filter(tour => not is_history(tour, from))
    .sorted_by(tour => (leaving_date(tour), tour.number))
  for at, later in in_turn {
    invariant every done in in_turn[..at] {
      stays_or_is_listed(board, done, kept.tours, kept.changes)
    }

    invariant every tour in kept.tours { service_is_saved_or_listed(tour, saved, []) }

    (tour, losses) = refit(board, later, earlier, gap) catch objection {
      kept.changes.push(Change { tour: later.number, fate: :dropped(objection.reason) })
      continue
    }

    kept.changes.append(losses.map(reason => Change {
      tour: later.number,
      fate: :loses_a_day(reason),
    }))

    earlier.push(Footprint.of(board, tour))
    kept.tours.push(tour)
  }

  spec settled = kept.tours
  gains = work_spare_days(board, kept.history.map(past => past.footprint), edit kept.tours, gap)
  prove every source in saved {
    every at, tour in settled {
      if travels_as_saved(board, tour, source) { travels_as_saved(board, kept.tours[at], source) }
    }
  } by {
    still_travels_as_saved(board, source, tour, kept.tours[at])
  }

  kept.changes.append(gains.map(gain => Change {
    tour: gain.tour,
    fate: :gains_a_day(gain.service),
  }))

  kept
}

spec fn stays_or_is_listed(
  board: Board,
  saved: SavedTour,
  tours: [Tour],
  changes: [Change],
) -> Bool {
  (any tour in tours { travels_as_saved(board, tour, saved) })
    or any change in changes { change.tour == saved.number and change.fate is :dropped(_) }
}

proof fn still_travels_as_saved(board: Board, saved: SavedTour, before: Tour, after: Tour) {
  require travels_alike(before, after), travels_as_saved(board, before, saved)
  claim travels_as_saved(board, after, saved)
}

spec fn service_is_saved_or_listed(tour: Tour, saved: [SavedTour], changes: [Change]) -> Bool {
  every day in tour.days {
    if day.serves is some(need) {
      (any source in saved { source.number == tour.number and serves_on(source, day.date) })
        or changes.has(Change {
          tour: tour.number,
          fate: :gains_a_day(ServiceDay { date: day.date, need }),
        })
    }
  }
}

spec fn serves_on(saved: SavedTour, date: Day) -> Bool {
  any entry in saved.entries { entry.kind is :service and entry.date == date }
}

// An edit may have left a row of service, or the allowance, dated before the first flight.
fn leaving_date(tour: SavedTour) -> Day {
  tour.entries.first_where(entry => entry.kind is :flight)?.date else tour.dates().first
}

// Returns a later tour as it can stay, and the reason for each day of service that it loses.
fn refit(board: Board, saved: SavedTour, earlier: [Footprint], gap: DayCount) -> (Tour, List<Text>)
    fails Objection {
  claim if succeeds { travels_as_saved(board, result.0, saved) }
  claim if succeeds {
    every day in result.0.days { day.serves is none or serves_on(saved, day.date) }
  }

  var tour = retrace(board, saved), losses = List<Text>()
  check_rest(board, tour, earlier)
  check_beds(board, tour, earlier)

  // The rows are in order of date, so it's the last days that are more than is owed.
  for entry in saved.rows(:service) {
    need = need_served(board, tour, entry, earlier) catch objection {
      losses.push(objection.reason)
      continue
    }

    tour.days[entry.date - tour.first_day()].serves = need
  }

  if tour.days.all(day => day.serves is none) {
    dates = "{date_text(tour.first_day())} to {date_text(tour.last_day())}"
    fail Objection { reason: losses.first() else "it gives no service from {dates}" }
  }

  check_visits(board, tour, earlier, gap)
  (tour, losses)
}

fn check_rest(board: Board, tour: Tour, earlier: [Footprint]) fails Objection {
  other = earlier.first_where(other => not other.leaves_rest_before(board, tour)) else return
  name = board.specialists[tour.specialist].name
  fail Objection {
    reason: "{name} isn't home and rested from tour {other.number} by {date_text(tour.first_day())}",
  }
}

fn check_beds(board: Board, tour: Tour, earlier: [Footprint]) fails Objection {
  for day in tour.days {
    bed = day.bed else continue
    lodging = board.lodgings[bed]
    if earlier.sum(other => other.guests(bed, day.date)) < lodging.beds { continue }
    last_guest = earlier.last_where(other => other.guests(bed, day.date) > 0)
    cause = if last_guest is some(other) { ", since tour {other.number} has the last" } else { "" }
    fail Objection {
      reason: "{lodging.name} in {board.places[day.to].name} has no bed on {date_text(day.date)}{cause}",
    }
  }
}

// Returns the need that a row of service meets, or fails if the day doesn't count or isn't owed.
fn need_served(board: Board, tour: Tour, entry: Entry, earlier: [Footprint]) -> NeedId
    fails Objection {
  if obstacle_to(board, entry) is some(reason) { fail Objection { reason } }
  person = board.specialists[tour.specialist]
  school = place_name(board, entry.place)
  date = date_text(entry.date)
  need = need_for(board, entry)
    else fail Objection { reason: "{school} isn't owed {entry.name} on {date}" }
  if board.needs[need].service != person.service {
    fail Objection {
      reason: "{person.name} doesn't give {entry.name}, which {school} was to have on {date}",
    }
  }

  fault = day_fault(board, tour, ServiceDay { date: entry.date, need }, earlier) else return need
  fail Objection {
    reason: match fault {
      :did_not_sleep_there => "{person.name} doesn't sleep in {school} the night before {date}"
      :flies_too_soon(id) =>
        "{board.flights[id].number} leaves {school} before school is over on {date}"
      :given_already => "{school} has {entry.name} already on {date}"
      :not_owed => "{school} is owed no more {entry.name} on {date}"
    },
  }
}

// Fails with the reason for the earliest visit that breaks a rule.
fn check_visits(board: Board, tour: Tour, earlier: [Footprint], gap: DayCount) fails Objection {
  for day in tour.days {
    need = day.serves else continue
    fault = visit_fault(tour, need, earlier, gap) else continue
    school = board.places[day.from].name
    fail Objection {
      reason: match fault {
        :comes_back(again) => "it leaves {school} and comes back for {date_text(again)}"
        :within_gap(other) =>
          "its visit to {school} from {date_text(day.date)} is within --gap of tour {other}'s"
      },
    }
  }
}
