// What the tours cost each specialist, and the board as a whole.
import ./board { Board, SpecialistId }
import ./plan { Plan }
import ./tours { Cost, Tour, allowance_cents, bed_cents, fare_cents }

pub data Spending { tour_count: Int, days_away: Int, cost: Cost }

// `by_specialist` is in the order of the board's specialists.
pub data Accounts { by_specialist: List<Spending>, all: Spending }

pub fn accounts(plan: Plan) -> Accounts {
  spec rows = result.by_specialist
  claim rows.size == plan.board.specialists.size
  claim every at, row in rows {
    is_spent_on(row, plan.board, plan.tours.filter(tour => Int(tour.specialist) == at))
  }

  claim is_spent_on(result.all, plan.board, plan.tours)

  // Each column adds up.
  claim rows.sum(row => row.tour_count) == result.all.tour_count
  claim rows.sum(row => row.days_away) == result.all.days_away
  claim rows.sum(row => row.cost.fares.units) == result.all.cost.fares.units
  claim rows.sum(row => row.cost.beds.units) == result.all.cost.beds.units
  claim rows.sum(row => row.cost.allowance.units) == result.all.cost.allowance.units

  var by_specialist = List<Spending>()
  for at in 0..plan.board.specialists.size {
    invariant by_specialist.size == at
    invariant every done, row in by_specialist {
      is_spent_on(row, plan.board, plan.tours.filter(tour => Int(tour.specialist) == done))
    }

    by_specialist.push(spending(plan.board, plan.tours.filter(tour => Int(tour.specialist) == at)))
  }

  spec board = plan.board
  proof column_adds_up(by_specialist, plan.tours, row => row.tour_count, _ => 1)
  proof column_adds_up(by_specialist, plan.tours, row => row.days_away, tour => tour.days.size)
  proof column_adds_up(
    by_specialist,
    plan.tours,
    row => row.cost.fares.units,
    tour => fare_cents(board, tour),
  )
  proof column_adds_up(
    by_specialist,
    plan.tours,
    row => row.cost.beds.units,
    tour => bed_cents(board, tour),
  )
  proof column_adds_up(
    by_specialist,
    plan.tours,
    row => row.cost.allowance.units,
    tour => allowance_cents(board, tour),
  )

  Accounts { by_specialist, all: spending(plan.board, plan.tours) }
}

spec fn is_spent_on(row: Spending, board: Board, tours: [Tour]) -> Bool {
  row.tour_count == tours.size
    and row.days_away == tours.sum(tour => tour.days.size)
    and row.cost.fares.units == tours.sum(tour => fare_cents(board, tour))
    and row.cost.beds.units == tours.sum(tour => bed_cents(board, tour))
    and row.cost.allowance.units == tours.sum(tour => allowance_cents(board, tour))
}

fn spending(board: Board, tours: [Tour]) -> Spending {
  claim is_spent_on(result, board, tours)

  each_cost = tours.map(tour => tour.cost(board))
  Spending {
    tour_count: tours.size,
    days_away: tours.sum(tour => tour.days.size),
    cost: Cost {
      fares: each_cost.sum(cost => cost.fares),
      beds: each_cost.sum(cost => cost.beds),
      allowance: each_cost.sum(cost => cost.allowance),
    },
  }
}

// Each tour is in the row of its own specialist, and in no other.
proof fn column_adds_up(
  rows: [Spending],
  tours: [Tour],
  of_row: fn(Spending) -> Int,
  of_tour: fn(Tour) -> Int,
) {
  require every at, row in rows {
    of_row(row) == tours.filter(tour => Int(tour.specialist) == at).sum(of_tour)
  }

  claim rows.sum(of_row)
    == tours.sum(tour => if Int(tour.specialist) < rows.size { of_tour(tour) } else { 0 })

  if rows.size > 0 {
    column_adds_up(rows[..rows.size - 1], tours, of_row, of_tour)
  }
}
