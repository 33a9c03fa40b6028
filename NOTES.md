# Notes

## Open questions for the owner
1. Should a specialist whose tour is under way at `--from` take a turn at the beds if a leg that they
   share with a later tour is canceled? That tour is history, which has no cancellations, so for now it
   holds only its booked beds. The other specialist may be sent to a last bed that both would need.

## Rules that must always hold
History is taken as written. Rules 1 to 5, 7, 8, 10 and 12 are for all other tours, and hold between
those and history too.
1. Every tour starts and ends at home, and a specialist is never on two tours at once.
2. Every flight runs on its date, and leaves from where the specialist is, in time to be caught.
3. There's a bed for every night away, and no guest house has more guests than beds.
4. A day counts as service only if the school is open and the specialist is there for it.
5. A date that a community has asked to keep free is never booked.
6. No day that's owed goes missing: it's booked once, or it's reported as short.
7. No tour is longer than its specialist's longest, or cuts into their rest days.
8. Two visits to a school for one service have at least `--gap` whole days between the last day of
   service in one and the first in the other.
9. A recovery from a canceled flight keeps rule 2, books no bed that rule 3 or 5 forbids, and ends at
   home. It reports each night that it leaves with no bed.
10. Every cost comes from the prices in the files, and every total is the sum of its parts.
11. Every row of a file is read, or the file is refused.
12. No flight is booked that the timetable lists twice for that date.
13. History is never changed. Any other saved tour keeps its flights and nights, or is listed as dropped.
14. No new tour leaves before `--from`.
15. Saving a complete plan and keeping it, with the same files and options, changes no tour, whatever
    `--from` is.
16. A plan is saved whole or not at all.
17. Gaining a day changes none of a tour's flights, nights or costs.
18. No school is booked for more days than it's owed.
19. Every day gained is listed in CHANGES.
20. The recoveries from one canceled flight, taken together, never give a lodging more guests than beds.
21. Without `--keep`, saving never replaces a file.
22. No `--effort` leaves more rows of SERVICE BOOKED at 0 days than `--effort 0` does.

## Other rules that a user would notice
Input
- A plan is for one school year. Terms that cover more than 366 days are refused, counting any that
  a place's own term replaces.
- A flight lands on the day that it leaves. By the local clocks it may land up to two hours earlier.
- Legs with one flight number on one date are one plane. Staying aboard needs no connection time,
  each leg has its own fare, and there's always a seat.
- Where weather rows overlap, the worst counts, and a flight has the chance of its worse end.
- Names of places and services match whatever their case. A row that owes 0 days is ignored.
- A place, a specialist, a school's service, or a lodging's night that's listed twice is refused.
- A flight that's listed twice is refused even if the date is outside the school year. The message
  names the first row that repeats an earlier one, and the first date on which it does.

Tours
- Someone who lands after 23:30, or whose flight after 23:30 is canceled, takes no flight before 00:30.
  A tour that lands or leaves in that hour has at least one rest day on that side.
- A night at home ends a tour, though a tour may change planes at home.
- A school's visits count as too long for a tour if they wouldn't fit in most of their parts of the
  year that can be reached, even with nothing else booked or kept.
- A visit is one unbroken stay, and may span a weekend. School days spent waiting for a flight after
  it aren't counted, unless a kept tour gains them.
- Any specialist who gives the service may make any visit, and gets the cheapest free bed each night.
- The allowance is paid for every day of a tour, including the first and the last.
- The days owed matter more than the number of visits. A plan that books all the days in more or fewer
  visits than were asked for shows that, and still exits with 0.
- No spare bed is held after a specialist is due to leave.
- Changing planes on a date that's kept free is allowed, even with a wait of many hours.
- Part of a school day doesn't count.
- No work is planned in a specialist's own home town. A colleague is flown in, or its days are short.
- Once each school has something, a shortage is shared a whole visit at a time, and cost only breaks a
  tie. A school that makes way for one with nothing may be left with as little as one day.
- A visit that can't be made in its own part of the year waits until all the others are booked.
- A flight's delay allows for the time to change planes, across midnight too, and for the wait at the
  gate that's given below. It may use flights that aren't in the tour, whether the flight flies or not.

Canceled flights
- The specialist learns of it at the gate, and can take another plane from 30 minutes later. The
  canceled plane's other legs that day are no use. All else runs, and other specialists keep their
  beds. A bed that's held for the specialist's own next tour can be used, and counts as a new cost.
- Of those who lose one leg, someone who has no way home takes no bed from the rest. A planned bed stays
  held even if its specialist's recovery doesn't use it.
- A recovery has the fewest stranded nights, then the fewest days of service lost, then the earliest
  return, then the lowest cost. Missed days aren't moved to other dates.
- A night is stranded if it has no bed or touches a date that's kept free. That can only happen where
  the flight was canceled, since a recovery never flies into such a night, even to save a week of them.
- A recovery lists only what changes: missed service, flights to skip, flights to take and new nights.
  A night that it doesn't mention is at home, or in the bed that was planned.
- A recovery may run past the specialist's longest tour. If it runs into the next tour, or the rest
  before it, the report says so and leaves that tour as it is. It's held to the same rest as a tour: at
  least one day if it lands after 23:30, or if the later tour leaves before 00:30.
- A way home is looked for until 60 days after the last date that a tour could end. If there's none,
  the report says whether it's flights that are missing, or only a bed along the way.
- A tour's chance of any cancellation treats its legs as independent.

Saved plans
- The plan is saved before it's printed, even if it's short. If it can't be saved, nothing is printed.
- Without `--keep`, a link or a device such as /dev/stdout counts as a file that exists. A folder can't
  be saved to, and exits with 3.
- A tour's number is from 0 to 1,000,000,000. Tours that leave on one day are in order of number.
- Every row but a day of service needs a cost, even in a later tour. A day of service can't have one.
- Flights, lodgings and specialists match whatever their case. History is saved again with its places'
  and specialists' names as the board gives them, its costs to the cent, and its rows in order.

History
- It runs from the date of its earliest row to that of its latest, which may be its allowance.
- Its service is what its rows name, whoever gave it. A service that isn't in owed.csv is owed 0 days.
- All of one tour's days at a school count as one visit, even if it left and came back.
- It takes a day's rest if its last flight is in the timetable and lands after 23:30, or if it has a
  night on its last date.
- From DATE on, a bed isn't there if rows of history higher in the file have filled the lodging.
- Its rows are judged in the order of the file, so a refusal names the first that repeats a day, or
  goes over what's owed.

Later saved tours
- A day of service no longer counts if the school is shut, the specialist isn't there for all of it or
  doesn't give that service, or the school has it on that date already. Each lost day gets a line.
- `--gap` is judged on the days that are left. A tour that breaks it is dropped, and not trimmed.
- A tour that loses a whole visit still flies there. One whose lodging is full isn't moved to another.
- It leaves on the date of its first flight. Its allowance is worked out again.

Spare days
- What a school is still owed counts history and every tour that stays, even one that leaves later.
- A day isn't gained if the school has that service on that date already, if the visit would then be
  within `--gap` of another, earlier or later, or if the tour serves that school in another stay.
- A tour's first day is never spare, since the night before it was spent at home.
- A day is gained even if that gives the school more visits than it asked for, or its `--gap` leaves
  less room for a new tour.

New tours in a replanning
- The rest of the year is a school's open days after DATE. Its new visits get parts of those that are
  as wide as they can all be, with half a part clear on each side of a visit that stays. Each is drawn
  to the middle of its part. With one visit to make and none that stays, any date is as good.
- A shortage is shared by what each school gets in the whole year, history included.
- A school that's open after DATE, but only on dates that are kept free, isn't said to have "no school
  day left after --from".
