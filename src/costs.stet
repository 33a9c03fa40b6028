// What the tours cost each specialist, and the board as a whole. History costs what its rows say.
import ./board { Board, SpecialistId }
import ./history { PastTour }
import ./plan { Plan }
import ./saved { written_cents }
import ./tours { Cost, Tour, allowance_cents, bed_cents, fare_cents }

pub data Spending { tour_count: Int, days_away: Int, cost: Cost }

// `by_specialist` is in the order of the board's specialists.
pub data Accounts { by_specialist: List<Spending>, all: Spending }

pub fn accounts(plan: Plan) -> Accounts {
  spec rows = result.by_specialist
  claim rows.size == plan.board.specialists.size
  claim every at, row in rows { is_row_of(row, plan, at) }
  claim is_spent_on(result.all, plan.board, plan.tours, plan.history)

  // Each column adds up.
  claim rows.sum(row => row.tour_count) == result.all.tour_count
  claim rows.sum(row => row.days_away) == result.all.days_away
  claim rows.sum(row => row.cost.fares.units) == result.all.cost.fares.units
  claim rows.sum(row => row.cost.beds.units) == result.all.cost.beds.units
  claim rows.sum(row => row.cost.allowance.units) == result.all.cost.allowance.units

  var by_specialist = List<Spending>()
  for at in 0..plan.board.specialists.size {
    invariant by_specialist.size == at

    tours = plan.tours.filter(tour => Int(tour.specialist) == at)
    history = plan.history.filter(past => Int(past.saved.specialist) == at)
    by_specialist.push(spending(plan.board, tours, history))
  }

  spec board = plan.board
  proof column_adds_up(by_specialist, plan, row => row.tour_count, _ => 1, _ => 1)
  proof column_adds_up(
    by_specialist,
    plan,
    row => row.days_away,
    tour => tour.days.size,
    past => days_of(past),
  )
  proof column_adds_up(
    by_specialist,
    plan,
    row => row.cost.fares.units,
    tour => fare_cents(board, tour),
    past => written_cents(past.saved, :flight),
  )
  proof column_adds_up(
    by_specialist,
    plan,
    row => row.cost.beds.units,
    tour => bed_cents(board, tour),
    past => written_cents(past.saved, :night),
  )
  proof column_adds_up(
    by_specialist,
    plan,
    row => row.cost.allowance.units,
    tour => allowance_cents(board, tour),
    past => written_cents(past.saved, :allowance),
  )

  Accounts { by_specialist, all: spending(plan.board, plan.tours, plan.history) }
}

// The row covers just the tours of the specialist at this position.
spec fn is_row_of(row: Spending, plan: Plan, at: Int) -> Bool {
  is_spent_on(
    row,
    plan.board,
    plan.tours.filter(tour => Int(tour.specialist) == at),
    plan.history.filter(past => Int(past.saved.specialist) == at),
  )
}

spec fn is_spent_on(row: Spending, board: Board, tours: [Tour], history: [PastTour]) -> Bool {
  row.tour_count == tours.size + history.size
    and row.days_away == tours.sum(tour => tour.days.size) + history.sum(past => days_of(past))
    and row.cost.fares.units
      == tours.sum(tour => fare_cents(board, tour))
        + history.sum(past => written_cents(past.saved, :flight))
    and row.cost.beds.units
      == tours.sum(tour => bed_cents(board, tour))
        + history.sum(past => written_cents(past.saved, :night))
    and row.cost.allowance.units
      == tours.sum(tour => allowance_cents(board, tour))
        + history.sum(past => written_cents(past.saved, :allowance))
}

spec fn days_of(past: PastTour) -> Int {
  past.footprint.dates.last - past.footprint.dates.first + 1
}

fn spending(board: Board, tours: [Tour], history: [PastTour]) -> Spending {
  claim is_spent_on(result, board, tours, history)

  each_cost = tours.map(tour => tour.cost(board)) + history.map(past => past.saved.cost())
  Spending {
    tour_count: tours.size + history.size,
    days_away: tours.sum(tour => tour.days.size)
      + history.sum(past => past.footprint.dates.day_count()),
    cost: Cost {
      fares: each_cost.sum(cost => cost.fares),
      beds: each_cost.sum(cost => cost.beds),
      allowance: each_cost.sum(cost => cost.allowance),
    },
  }
}

// Each tour is in the row of its own specialist, and in no other.
proof fn column_adds_up(
  rows: [Spending],
  plan: Plan,
  of_row: fn(Spending) -> Int,
  of_tour: fn(Tour) -> Int,
  of_past: fn(PastTour) -> Int,
) {
  require every at, row in rows {
    of_row(row)
      == plan.tours.filter(tour => Int(tour.specialist) == at).sum(of_tour)
        + plan.history.filter(past => Int(past.saved.specialist) == at).sum(of_past)
  }

  claim if rows.size == plan.board.specialists.size {
    rows.sum(of_row) == plan.tours.sum(of_tour) + plan.history.sum(of_past)
  }

  claim rows.sum(of_row)
    == plan.tours.sum(tour => if Int(tour.specialist) < rows.size { of_tour(tour) } else { 0 })
      + plan.history.sum(past => if Int(past.saved.specialist) < rows.size {
        of_past(past)
      } else {
        0
      })

  prove every tour in plan.tours { Int(tour.specialist) < plan.board.specialists.size }

  if rows.size == plan.board.specialists.size {
    prove plan.tours.sum(tour => if Int(tour.specialist) < rows.size { of_tour(tour) } else { 0 })
      == plan.tours.sum(of_tour)
    prove plan.history.sum(past => if Int(past.saved.specialist) < rows.size {
      of_past(past)
    } else {
      0
    }) == plan.history.sum(of_past)
  }

  if rows.size > 0 {
    column_adds_up(rows[..rows.size - 1], plan, of_row, of_tour, of_past)
    one_more_owner(plan.tours, rows.size - 1, tour => Int(tour.specialist), of_tour)
    one_more_owner(plan.history, rows.size - 1, past => Int(past.saved.specialist), of_past)
  }
}

proof fn one_more_owner<T: Exact>(
  items: [T],
  last: Int,
  owner: fn(T) -> Int,
  amount: fn(T) -> Int,
) {
  claim items.sum(item => if owner(item) < last + 1 { amount(item) } else { 0 })
    == items.sum(item => if owner(item) < last { amount(item) } else { 0 })
      + items.filter(item => owner(item) == last).sum(amount)
}
