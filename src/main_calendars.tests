// The dates on which the command books a school that has terms of its own.
import server/scenarios { CommandResult, run_command }
import ./commands { with_sample }
import ./samples { Sample, kimmirut }

test "a school that opens later than the rest isn't booked before it opens" with scenarios {
  sample = Sample { ..kimmirut, calendars: "{kimmirut.calendars}\nYLC,term,2027-10-07,2027-10-08" }
  printed = """
    TOURS
    Tour  Specialist  Leaves          Returns              Cost  Days of service
       1  Leah        Wed 2027-10-06  Fri 2027-10-08  $1,695.00  Kimmirut 2

    SERVICE BOOKED
    Community  Service    Days  Visits  Visits begin
    Kimmirut   speech   2 of 2  1 of 1  2027-10-07

    COSTS
    Specialist  Tours  Days away    Fares     Beds  Allowance      Total
    Leah            1          3  $600.00  $600.00    $495.00  $1,695.00
    All             1          3  $600.00  $600.00    $495.00  $1,695.00

    IF ONE FLIGHT IS CANCELED
    Tour  Flights  Chance of any  Worst to lose     What it would do
       1        2            10%  N1 on 2027-10-06  1 day of service lost, $300.00 more
    Extra costs are before any refund for flights and beds that go unused.

    """

  with_sample(sample, () => {
    expect run_command("in --summary") == CommandResult { stdout: printed }
  })
}

test "a school's own term leaves it the other terms and all the closures, and changes no other school"
    with scenarios {
  sample = Sample {
    places: """
      YFB,Iqaluit
      YLC,Kimmirut
      YTE,Kinngait
      """,
    calendars: """
      Kimmirut,term,2027-10-06,2027-10-08
      *,term,2027-10-04,2027-10-06
      *,term,2028-03-06,2028-03-08
      *,closed,2027-10-08,2027-10-08
      Kimmirut,closed,2028-03-08,2028-03-08
      """,
    flights: """
      N1,YFB,YLC,daily,09:00,10:00,300,YEAR,
      N2,YLC,YFB,daily,17:00,18:00,300,YEAR,
      N3,YFB,YTE,daily,09:00,10:00,400,YEAR,
      N4,YTE,YFB,daily,17:00,18:00,400,YEAR,
      """,
    beds: """
      YLC,Hotel,1,300,YEAR
      YTE,Inn,1,250,YEAR
      """,
    specialists: """
      Leah,speech,YFB,10,4,165
      Marc,reading,YFB,10,4,165
      """,
    owed: """
      YLC,speech,5,2
      YTE,reading,6,2
      """,
  }

  printed = """
    TOURS
    Tour  Specialist  Leaves          Returns              Cost  Days of service
       1  Marc        Sun 2027-10-03  Wed 2027-10-06  $2,210.00  Kinngait 3
       2  Leah        Tue 2027-10-05  Thu 2027-10-07  $1,695.00  Kimmirut 2
       3  Leah        Sun 2028-03-05  Tue 2028-03-07  $1,695.00  Kimmirut 2
       4  Marc        Sun 2028-03-05  Wed 2028-03-08  $2,210.00  Kinngait 3

    SERVICE BOOKED
    Community  Service    Days  Visits  Visits begin
    Kimmirut   speech   4 of 5  2 of 2  2027-10-06 2028-03-06
    Kinngait   reading  6 of 6  2 of 2  2027-10-04 2028-03-06

    SHORT
    Kimmirut is short 1 day of speech: its calendar leaves 4 school days.

    COSTS
    Specialist  Tours  Days away      Fares       Beds  Allowance      Total
    Leah            2          6  $1,200.00  $1,200.00    $990.00  $3,390.00
    Marc            2          8  $1,600.00  $1,500.00  $1,320.00  $4,420.00
    All             4         14  $2,800.00  $2,700.00  $2,310.00  $7,810.00

    IF ONE FLIGHT IS CANCELED
    Tour  Flights  Chance of any  Worst to lose     What it would do
       1        2            10%  N3 on 2027-10-03  1 day of service lost, $400.00 more
       2        2            10%  N1 on 2027-10-05  1 day of service lost, $300.00 more
       3        2            10%  N1 on 2028-03-05  1 day of service lost, $300.00 more
       4        2            10%  N3 on 2028-03-05  1 day of service lost, $400.00 more
    Extra costs are before any refund for flights and beds that go unused.

    """

  with_sample(sample, () => {
    expect run_command("in --summary") == CommandResult { exit_code: 1, stdout: printed }
  })
}
