import ./board { PlaceId }
import ./samples { Sample, sept, tour_to_ayr }

fn span(first: Int, last: Int) -> Span { Span { first: sept(first), last: sept(last) } }

fn monday_to_wednesday(board: Board) -> Booking {
  visit = Visit { need: NeedId.at(board.needs, 0), days: 2, window: span(1, 30), aim: none }
  Booking { visits: [visit], tour: tour_to_ayr(board, 6, 8), price: 0 }
}

fn beds_in_ayr(board: Board, bookings: Bookings) -> Text {
  ayr = PlaceId.at(board.places, 1)
  List
    .filled_by(8, at => bookings.beds.cheapest_free(ayr, sept(5 + at)))
    .map(bed => if bed is some(id) { board.lodgings[id].name } else { "-" })
    .join(" ")
}

test "offers the cheapest free bed, and none around a date that's kept free" {
  board = Sample {
    beds: "A,Inn,1,50,SEPT\nA,Hotel,1,90,2027-09-07,2027-09-30\nA,Cot,1,5,2027-09-12,2027-09-12",
    calendars: "A,term,SEPT\nA,keep-free,2027-09-10,2027-09-10",
  }.board()

  var bookings = Bookings(board, span(1, 30))
  bookings.add(monday_to_wednesday(board))
  expect beds_in_ayr(board, bookings) == "Inn - Hotel Inn - - Inn Cot"
  _ = bookings.remove(0)
  expect beds_in_ayr(board, bookings) == "Inn Inn Inn Inn - - Inn Cot"
}

test "a booking takes up its specialist's rest days, and the gap around its visit" {
  board = Sample { specialists: "Ann,speech,H,10,2,10\nBo,speech,H,10,2,10" }.board()
  need = NeedId.at(board.needs, 0)
  var bookings = Bookings(board, span(1, 30))
  bookings.add(monday_to_wednesday(board))
  expect bookings.busy_dates(board, SpecialistId.at(board.specialists, 0)) == [span(4, 10)]
  expect bookings.busy_dates(board, SpecialistId.at(board.specialists, 1)) == []
  expect bookings.visited_dates(need, 5) == [span(2, 13)]
  expect bookings.days_for(need) == 2
}
