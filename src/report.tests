import ./samples { Sample, history_before, timetable_of }
import ./setbacks { outlook_for }

const history = """
  4,Ann,@02,flight,H,A,Charter,900
  4,Ann,@02,night,A,,Tent,7
  4,Ann,@03,flight,A,H,2,1.50
  4,Ann,@03,allowance,,,,3
  2,Ann,@04,service,A,,speech,
  2,Ann,@05,service,B,,speech,
  2,Ann,@07,service,A,,speech,
  """

test "history counts as it's written, and has no itinerary or cancellations" {
  board = Sample { owed: "A,speech,2,2\nB,speech,1,1" }.board()
  plan = Plan(board, [], gap: 21, history: history_before(board, 20, history))
  outlook = outlook_for(plan, timetable_of(board))
  expect summary(outlook) + details(outlook) == """
    TOURS
    Tour  Specialist  Leaves          Returns            Cost  Days of service
       4  Ann         Thu 2027-09-02  Fri 2027-09-03  $911.50  none
       2  Ann         Sat 2027-09-04  Tue 2027-09-07    $0.00  Ayr 2, Bay 1

    SERVICE BOOKED
    Community  Service    Days  Visits  Visits begin
    Ayr        speech   2 of 2  1 of 2  2027-09-04
    Bay        speech   1 of 1  1 of 1  2027-09-05

    COSTS
    Specialist  Tours  Days away    Fares   Beds  Allowance    Total
    Ann             2          6  $901.50  $7.00      $3.00  $911.50
    All             2          6  $901.50  $7.00      $3.00  $911.50

    """
}
