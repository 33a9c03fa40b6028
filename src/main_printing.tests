// The report's tables and itineraries, as the command prints them.
import server/scenarios { CommandResult, run_command, start_command }
import ./commands { usual_summary, with_sample }
import ./samples { Sample }

test "prints the tours, the service and the costs" with scenarios {
  with_sample(Sample {}, () => {
    expect run_command("in --summary") == CommandResult { stdout: usual_summary }
  })
}

const itinerary = """
  TOUR 1: Ann, speech, 7 days
  Thu 2027-09-09  1 Hub 09:00 to Bay 10:00
                  1 Bay 10:10 to Ayr 11:00  Night: Inn, Ayr
  Fri 2027-09-10  Service in Ayr            Night: Inn, Ayr
  Sat 2027-09-11  No school in Ayr          Night: Inn, Ayr
  Sun 2027-09-12  No school in Ayr          Night: Inn, Ayr
  Mon 2027-09-13  Service in Ayr            Night: Inn, Ayr
  Tue 2027-09-14  Wait in Ayr               Night: Inn, Ayr
  Wed 2027-09-15  2 Ayr 09:00 to Hub 10:00  Home
  Cost: $1,670.50 (fares $1,300.50, beds $300.00, allowance $70.00)
  If a flight is canceled:
    Thu 2027-09-09  1 Hub 09:00 to Bay 10:00 (5% chance)
        Effect: 2 days of service lost
        Thu 2027-09-09  Skip 1 Bay 10:10 to Ayr 11:00
        Fri 2027-09-10  Miss service in Ayr
        Mon 2027-09-13  Miss service in Ayr
        Wed 2027-09-15  Skip 2 Ayr 09:00 to Hub 10:00
        The rest of the tour is off
    Thu 2027-09-09  1 Bay 10:10 to Ayr 11:00 (5% chance)
        Effect: 2 days of service lost, $160.00 more
        Thu 2027-09-09  Night: Lodge, Bay
        Fri 2027-09-10  Miss service in Ayr
        Fri 2027-09-10  Take 3 Bay 09:00 to Hub 10:00
        Mon 2027-09-13  Miss service in Ayr
        Wed 2027-09-15  Skip 2 Ayr 09:00 to Hub 10:00
    Wed 2027-09-15  2 Ayr 09:00 to Hub 10:00 (5% chance)
        Effect: no way home in the timetable

  """

const weekly_flights = """
  1,H,B,Thu,09:00,10:00,1000.50,SEPT,
  1,B,A,Thu,10:10,11:00,200,SEPT,
  2,A,H,Wed,09:00,10:00,100,2027-09-15,2027-09-15,
  3,B,H,Fri,09:00,10:00,100,SEPT,
  """

test "prints each tour day by day, and what losing each of its flights would do" with scenarios {
  with_sample(
    Sample { flights: weekly_flights, beds: "A,Inn,1,50,2027-09-09,2027-09-30\nB,Lodge,1,60,SEPT" },
    () => {
      expect run_command("in").stdout == "{run_command("in --summary").stdout}\n{itinerary}"
    },
  )
}

test "a reader that goes away ends the tool with 141" with scenarios {
  with_sample(Sample {}, () => {
    process = start_command("in")
    process.close_output()
    expect process.wait_for_exit(1m) == 141
  })
}
