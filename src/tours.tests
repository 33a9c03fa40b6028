import ./samples { Sample, tour_to_ayr }

test "a tour pays for each flight, each night and each day" {
  board = Sample {}.board()
  cost = tour_to_ayr(board, 6, 8).cost(board)
  expect cost == Cost { fares: 200, beds: 100, allowance: 30 } and cost.total() == 330
}
