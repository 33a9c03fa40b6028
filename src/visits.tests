import ./samples { Sample, sept }

fn spread_over(calendars: Str, days: Int, count: Int) -> List<Visit> {
  board = Sample { calendars }.board()
  need = NeedId.at(board.needs, 0)
  spread(need, days, count, service_dates(board, need))
}

fn outline(visits: [Visit]) -> List<(Int, Int, Int)> {
  visits.map(visit => (visit.days, visit.window.first - sept(0), visit.window.last - sept(0)))
}

test "the year is divided by school days, so a long break doesn't use up a visit's share" {
  calendars = "A,term,2027-09-06,2027-10-01\nA,closed,2027-09-13,2027-09-17\nA,keep-free,2027-09-20,2027-09-22"
  expect outline(spread_over(calendars, 7, 3)) == [(2, 6, 9), (2, 10, 27), (3, 28, 31)]
}

test "a school that's hardly open gets fewer visits" {
  expect outline(spread_over("A,term,2027-09-06,2027-09-07", 6, 3)) == [(3, 6, 6), (3, 7, 7)]
  expect spread_over("B,term,SEPT", 6, 3) == []
}

test "only a repeat visit is drawn to the middle of its share" {
  visit = spread_over("A,term,2027-09-06,2027-09-17", 2, 2)[0]
  expect [6, 7, 8, 9, 10].map(day => visit.drift_cost(sept(day)) / 100) == [1280, 320, 0, 320, 1280]
  expect spread_over("A,term,SEPT", 2, 1)[0].drift_cost(sept(1)) == 0
}
