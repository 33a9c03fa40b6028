# Notes

## Rules that must always hold
History is taken as written, even where it breaks rules 1 to 7. Those are for all other tours, and hold
between those and history too.
1. Every tour starts and ends at home, and is no longer than its specialist's longest. Nobody is on two
   tours at once, or has less than their rest days between two.
2. Every flight of a tour or a recovery runs on its date, is listed only once for that date, and leaves
   from where the specialist is, in time to be caught.
3. A tour has a bed for every night away. No lodging has more guests than beds, even with all the
   recoveries from one canceled flight taken together.
4. A day counts as service only if the school is open and the specialist is there for all of it.
5. A date that a community has asked to keep free is never booked, for a tour or for a recovery.
6. Two visits to a school for one service have at least `--gap` whole days between the last day of
   service in one and the first in the other.
7. Every cost comes from the prices in the files, and every total is the sum of its parts.
8. Each day that a school is owed is either booked once or reported as short, and no more are booked.
9. A recovery ends at home, and reports each night that it leaves with no bed.
10. Every row of a file is read, or the file is refused.
11. History is never changed, and no new tour leaves before `--from`.
12. Any other saved tour keeps its flights and nights, or is listed as dropped. Every day that it gains
    is listed in CHANGES, and changes none of its flights, nights or costs.
13. Saving a complete plan and keeping it, with the same files and options, changes no tour, whatever
    `--from` is.
14. A plan is saved whole or not at all, and never replaces a file without `--keep`.
15. No `--effort` leaves more rows of SERVICE BOOKED at 0 days than `--effort 0` does.

## Other rules that a user would notice
Input
- A plan is for one school year. Terms that cover more than 366 days are refused, counting any that
  a place's own term replaces.
- A flight lands on the day that it leaves. By the local clocks it may land up to two hours earlier.
- Legs with one flight number on one date are one plane. Staying aboard needs no connection time,
  each leg has its own fare, and there's always a seat.
- Where weather rows overlap, the worst counts, and a flight has the chance of its worse end.
- Names of places, services, flights, lodgings and specialists match whatever their case.
- A row that owes 0 days is ignored.
- A place, a specialist, a school's service, or a lodging's night that's listed twice is refused.
- The refusal of a flight that's listed twice names the first row that repeats an earlier one, and the
  first date on which it does, even if that's outside the school year.

Tours
- Someone who lands after 23:30, or whose flight after 23:30 is canceled, takes no flight before 00:30.
- A night at home ends a tour, though a tour may change planes at home. So no work is planned in a
  specialist's own home town. A colleague is flown in, or its days are short.
- A tour may change planes on a date that's kept free, even with a wait of many hours.
- A school's visits count as too long for a tour if they wouldn't fit in most of their parts of the
  year that can be reached, even with nothing else booked and no saved plan.
- A visit may span a weekend. School days spent waiting for a flight after it aren't counted, unless a
  kept tour gains them.
- Any specialist who gives the service may make any visit, and gets the cheapest free bed each night.
- The allowance is paid for every day of a tour, including the first and the last.
- A plan that books all the days in more or fewer visits than were asked for still exits with 0.
- Once each school has something, a shortage is shared a whole visit at a time, and cost only breaks a
  tie. A school that makes way for one with nothing may be left with as little as one day.
- A visit that can't be made in its own part of the year waits until all the others are booked.
- A flight's delay allows for the time to change planes, across midnight too, and for the 30 minutes at
  the gate. It may use flights that aren't in the tour, whether the flight flies or not.

Canceled flights
- Every other plane runs. A bed that's held for the specialist's own next tour can be used, and counts
  as a new cost.
- Of those who lose one leg, someone who has no way home takes no bed from the rest. A planned bed stays
  held even if its specialist's recovery doesn't use it.
- A recovery has the fewest stranded nights, then the fewest days of service lost, then the earliest
  return, then the lowest cost. Missed days aren't moved to other dates.
- A night is stranded if it has no bed or touches a date that's kept free. A recovery never flies into
  such a night, even to save a week of them.
- A recovery lists only what changes: missed service, flights to skip, flights to take and new nights.
  A night that it doesn't mention is at home, or in the bed that was planned.
- A recovery may run past the specialist's longest tour. If it runs into the next tour, or the rest
  before it, the report says so and leaves that tour as it is. It's held to the same rest as a tour,
  near midnight too.
- A way home is looked for until 60 days after the last date that a tour could end. If there's none,
  the report says whether it's flights that are missing, or only a bed along the way.
- A tour's chance of any cancellation treats its legs as independent.

Saved plans
- The plan is saved before it's printed, even if it's short. If it can't be saved, nothing is printed.
- Without `--keep`, a link or a device such as /dev/stdout counts as a file that exists. A folder can't
  be saved to, and exits with 3.
- A tour's number has to be from 0 to 1,000,000,000 for the file to be read. Tours that leave on one day
  are in order of number.
- Every row but a day of service needs a cost, even in a later tour. A day of service can't have one.
- History is saved again with its places' and specialists' names as the board gives them, its costs to
  the cent, and its rows in order.

History
- It runs from the date of its earliest row to that of its latest, which may be its allowance.
- Its service is what its rows name, whoever gave it. A service that isn't in owed.csv is owed 0 days.
- All of one tour's days at a school count as one visit, even if it left and came back.
- It takes a day's rest if its last flight is in the timetable and lands after 23:30, or if it has a
  night on its last date.
- Its rows are judged in the order of the file. So a refusal names the first that repeats a day, goes
  over what's owed or, from `--from` on, finds that the rows above it have filled its lodging.

Later saved tours
- A day of service no longer counts if the school is shut, the specialist isn't there for all of it or
  doesn't give that service, or the school has it on that date already. Each lost day gets a line.
- `--gap` is judged on the days that are left. A tour that breaks it is dropped, and not trimmed.
- A tour whose lodging is full isn't moved to another.
- A tour leaves on the date of its first flight. Its allowance is worked out again.

Spare days
- What a school is still owed counts history and every kept tour, even one that leaves later.
- A tour's first day is never spare, since the night before it was spent at home.
- A day is gained even if that gives the school more visits than it asked for, or its `--gap` leaves
  less room for a new tour.

New tours in a replanning
- The rest of the year is a school's open days after `--from`. Its new visits get parts of those that
  are as wide as they can all be, with half a part clear on each side of a visit of history or of a kept
  tour. Each is drawn to the middle of its part. With one visit to make and no other, any date is as good.
- A shortage is shared by what each school gets in the whole year, history included.
- A school that's open after `--from`, but only on dates that are kept free, isn't said to have "no
  school day left after --from".
