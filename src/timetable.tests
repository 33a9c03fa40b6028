import ./samples { Sample, numbers, sept, timetable_of }

fn describe(board: Board, routes: [Route]) -> List<Text> {
  routes.map(route => "{board.places[route.to].code} by {numbers(board, route.flights)}")
}

fn routes_from_hub(flights: [Str]) -> List<Text> {
  board = Sample { flights: flights.join("\n") }.board()
  hub = PlaceId.at(board.places, 0)
  routes =
    timetable_of(board).routes(board, sept(6), hub, _ => true, id => board.flights[id].fare.units)
  describe(board, routes)
}

test "takes the cheapest route that runs and connects" {
  expect routes_from_hub([
    "1,H,A,Mon,09:00,10:00,100,SEPT,",
    "2,A,B,Mon,10:30,11:30,100,SEPT,",
    "3,A,B,Mon,10:29,11:30,1,SEPT,",
    "4,H,B,Mon,09:00,10:00,201,SEPT,",
    "5,H,B,Tue,09:00,10:00,1,SEPT,",
  ]) == ["A by 1", "B by 1 2"]
}

test "pays more for the first flight if only that one makes the connection" {
  expect routes_from_hub([
    "1,H,A,Mon,12:00,13:00,100,SEPT,",
    "2,H,A,Mon,09:00,10:00,300,SEPT,",
    "3,A,B,Mon,11:00,12:00,100,SEPT,",
  ]) == ["A by 1", "B by 2 3"]
}

test "connects after a flight that gains an hour" {
  expect routes_from_hub(["1,H,A,Mon,10:00,09:20,0,SEPT,", "2,A,B,Mon,09:50,10:30,0,SEPT,"])
    == ["A by 1", "B by 1 2"]
}

test "a canceled flight leaves only later flights on other planes" {
  board = Sample {
    flights: [
      "1,H,A,Mon,10:00,11:00,1,SEPT,",
      "1,A,B,Mon,14:00,15:00,1,SEPT,",
      "2,H,B,Mon,10:29,11:00,1,SEPT,",
      "3,H,A,Mon,10:30,12:00,1,SEPT,",
    ].join("\n"),
  }.board()

  routes = timetable_of(board).routes_after_canceling(board, sept(6), board.flights[0], _ => 1)
  expect describe(board, routes) == ["A by 3"]
}
