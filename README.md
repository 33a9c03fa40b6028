# Northern school circuits

No roads link the schools that a Nunavut board's speech and reading specialists serve. This command plans
their year of travel. You give it the flight timetables, the guest beds, the school calendars and the days
of service that each school is owed. It strings the visits into tours, each of which starts and ends at a
specialist's home. It then prints the itineraries, the costs, and what one canceled flight would do to
each tour. When things change during the year, it can plan the rest around the tours that still work.

## Planning a year
Run these two commands in this folder. The first builds the program as tmp/main, and the second plans
the board in example/, which has real place names but made-up flights, prices and dates.

    stet build
    tmp/main example

The report is long, and begins with four tables. Here, `...` stands for lines that are left out.

    TOURS
    Tour  Specialist  Leaves          Returns              Cost  Days of service
       1  Leah        Sun 2027-09-05  Wed 2027-09-15  $7,560.00  Clyde River 3, Pond Inlet 3
    ...
       4  Marc        Mon 2027-09-20  Fri 2027-09-24  $2,625.00  Kimmirut 2
    ...
    SERVICE BOOKED
    Community     Service      Days  Visits  Visits begin
    Kimmirut      speech     4 of 4  2 of 2  2027-11-02 2028-03-07
    Kimmirut      reading    6 of 6  3 of 3  2027-09-21 2028-01-05 2028-04-11
    ...
    COSTS
    Specialist  Tours  Days away       Fares        Beds   Allowance        Total
    ...
    All            36        272  $69,780.00  $66,620.00  $44,880.00  $181,280.00

    IF ONE FLIGHT IS CANCELED
    Tour  Flights  Chance of any  Worst to lose       What it would do
    ...
       4        2            10%  N101 on 2027-09-20  2 days of service lost
    ...

On tour 4, Marc gives Kimmirut two days of reading. That's the first of three visits, which give the school
all six of the days that it's owed. If any days couldn't be booked, a section headed SHORT would list them
and say why. There's a 10% chance that at least one of Marc's two flights is canceled, and the worse one to
lose is the flight out.

After the tables, each tour is set out day by day. Below that is its *recovery* from each flight that could
be canceled, which is what the specialist should then do instead.

    TOUR 4: Marc, reading, 5 days
    Mon 2027-09-20  N101 Iqaluit 09:00 to Kimmirut 09:45  Night: Co-op hotel, Kimmirut
    Tue 2027-09-21  Service in Kimmirut                   Night: Co-op hotel, Kimmirut
    Wed 2027-09-22  Service in Kimmirut                   Night: Co-op hotel, Kimmirut
    Thu 2027-09-23  Wait in Kimmirut                      Night: Co-op hotel, Kimmirut
    Fri 2027-09-24  N101 Kimmirut 10:10 to Iqaluit 10:55  Home
    Cost: $2,625.00 (fares $620.00, beds $1,180.00, allowance $825.00)
    If a flight is canceled:
      Mon 2027-09-20  N101 Iqaluit 09:00 to Kimmirut 09:45 (5% chance)
          Effect: 2 days of service lost
    ...
          The rest of the tour is off
      Fri 2027-09-24  N101 Kimmirut 10:10 to Iqaluit 10:55 (5% chance)
          Effect: home 3 days late, $1,690.00 more
          Fri 2027-09-24  Night: Co-op hotel, Kimmirut
    ...
          Mon 2027-09-27  Take N101 Kimmirut 10:10 to Iqaluit 10:55

To plan your own year, copy example/, put your figures in its files, and give the program that folder.

### Options
| Option | Default | Meaning |
|-|-|-|
| `--summary` | | Print the tables, and leave out each tour's details. |
| `--gap DAYS` | 21 | Leave at least this many days between two visits to a school for the same service. |
| `--delay-cost DOLLARS` | 1500 | This is what it's worth to save a day's delay. Raise it for safer connections, or set it to 0 to ignore the weather. |
| `--effort N` | 5 | This sets how long to look for a better plan. The example takes 2 seconds, and 24 schools with 288 visits take about 40. With 0, they take a tenth of that or less. |
| `--save FILE` | | Also write the plan to FILE as CSV, whole or not at all. Without `--keep`, a FILE that exists already is refused, and left as it was. |
| `--from DATE` | | No new tour leaves before DATE. |
| `--keep FILE` | | Start from a saved plan. This needs `--from`, and may name the same file as `--save`. |

The program exits with 0 if every day that's owed is booked, 1 if the plan is short, 2 for a mistake in the
input or a `--save` that's refused, and 3 if the output or the saved plan couldn't be written. The same
files and options always give the same plan.

### The files
The folder holds these CSV files. Each needs all of its columns, and may have others, such as notes.
No heading or cell may hold a line break, even in a column that isn't used, since a note of two lines
can't be told from a row that's lost between two stray quotation marks.

| File | Columns | A row is |
|-|-|-|
| places.csv | code, name | A community or a hub. The other files can use either its code or its name. |
| calendars.csv | place, kind, first, last | A `term`, in which school runs Monday to Friday, dates when it's `closed`, or dates to `keep-free`. |
| flights.csv | flight, from, to, days, departs, arrives, fare, first, last, except | One leg. `days` is `daily` or like `Mon-Wed Fri`. `except` is blank or like `2027-11-11 2027-12-24..2027-12-26`. |
| beds.csv | place, lodging, beds, rate, first, last | The beds that the board can use, their price for a night, and the first and last night. |
| specialists.csv | name, service, home, longest_tour, rest_days, allowance | A specialist, the most days for one tour, the whole days at home between tours, and dollars a day. |
| owed.csv | place, service, days, visits | The days of a service that a school is owed in the year, and the visits to spread them over. |
| weather.csv (optional) | place, first, last, percent | The chance that a flight in or out is canceled. Where no row applies, it's 5%. |

Dates are like `2027-09-30`, and times are local, on the 24-hour clock. In calendars.csv and
weather.csv, a place of `*` means every place. Two rows of flights.csv with the same flight, `from` and
`to` are refused if there's any date on which both run.

For that place alone, a place's own `term` replaces the whole of each `*` term with which it shares a
date, whatever the order of the rows. So to start a school late, give it a term from that date to the
usual end. Other `*` terms still apply to it, and so do all `closed` and `keep-free` rows. A place's own
terms add up.

## How it plans
- A day counts as service if the school is open, and the specialist slept there the night before and
  doesn't fly out before 16:00. Changing planes takes 30 minutes.
- Nobody works, wakes or goes to bed in a community on a date that it keeps free.
- A specialist has their rest days at home between two tours. They have at least one if the first tour
  lands after 23:30, or the second leaves before 00:30.
- A visit is one unbroken stay. A school whose visits would be too long for a tour gets more, shorter ones.
- Each visit gets an equal part of the school's open days, and is drawn toward the middle of it. Days
  that don't fit there are made up in other, longer or extra visits, or else listed as short.
- Routes are compared by their cost plus, for each flight, the chance that it's canceled times its
  delay times `--delay-cost`. The delay is measured to the next school that the tour serves, or to home
  if none is left. It's how many days later the specialist could be there, at the soonest, if the flight
  is canceled than if it flies, from 0 to 14, whatever the beds and calendars. So a flight with a later
  one behind it can beat a cheaper one, and a tour may keep a day in hand before a weekly connection.
  This weight is never part of a printed cost.
- The year's plan is a good one, but may not be the cheapest, or the fullest when days are short.

### When a flight is canceled
The specialist learns of it at the gate, and can take another plane from 30 minutes later. The canceled
plane's other legs that day are no use to them. A night with no bed to be had is reported as *stranded*.

Other specialists keep their planned beds. Those who are booked on the same canceled leg take turns, lowest
tour number first, and each does the least harm with the beds that those before left. Anyone who's booked
only on another leg of that plane travels as planned. A tour that's under way at `--from` is history, so it
takes no turn, and only holds the beds that it has booked.

### When days are short
Giving each school some of each service that it's owed comes before more days for any, and before cost.
In a replanning, history and kept tours count toward what a school gets, and never move or make way.

- **A school with nothing** is tried in place of each new tour, and of each set of them that's in the
  way of a one-day visit. Schools that this would leave with nothing get a day wherever it fits, and may
  take another's place in turn, but at most six make way at once. Or the visit joins a tour, whose other
  visits are cut to a day, or dropped if their schools have another. Days are then made up again, and
  the best of the first four ways that work is kept. On a large board with many schools at 0 days, this
  can take a minute or two.
- **Days owed come before spacing.** For a school that's short, each of its new tours is tried as early
  as it can go and as late, with the same specialist, and the same schools and days in the same order.
  If the school can then have more days, the move is kept, and the tour goes back as near to its best
  dates as it can.
- **That's all that's tried.** Only one tour is moved at a time, and another school's tour only makes way
  for a school with nothing. So "no room was found" doesn't mean that no fuller plan exists.

## Replanning during the year
A replanning starts from a saved plan and a date. The tours that left before that date are *history*, and
the later ones are *kept* if they still work. New tours make up the rest.

Save the plan at the start of the year:

    cp -R example board
    tmp/main board --save plan.csv

In plan.csv, each day has its service, flights and night, in that order, and a tour ends with its allowance:

    tour,specialist,date,kind,place,to,name,cost
    ...
    4,Marc,2027-09-20,flight,Iqaluit,Kimmirut,N101,310.00
    4,Marc,2027-09-20,night,Kimmirut,,Co-op hotel,295.00
    4,Marc,2027-09-21,service,Kimmirut,,reading,
    4,Marc,2027-09-21,night,Kimmirut,,Co-op hotel,295.00
    4,Marc,2027-09-22,service,Kimmirut,,reading,
    4,Marc,2027-09-22,night,Kimmirut,,Co-op hotel,295.00
    4,Marc,2027-09-23,night,Kimmirut,,Co-op hotel,295.00
    4,Marc,2027-09-24,flight,Kimmirut,Iqaluit,N101,310.00
    4,Marc,2027-09-24,allowance,,,,825.00

Say that it's now November 8. A storm shut Kimmirut's school on September 22, so delete that day's row
of service from plan.csv. Two communities have sent new dates, so add them to board/calendars.csv:

    Pangnirtung,keep-free,2027-12-15,2027-12-15,Feast
    Kinngait,closed,2028-01-06,2028-01-06,Repairs

Then plan what's left:

    tmp/main board --keep plan.csv --from 2027-11-08 --save plan.csv

The report begins with what changed, and plan.csv is ready for the next time:

    CHANGES
    Tour 17 is dropped: Pangnirtung keeps 2027-12-15 free.
    Tour 18 is dropped: Pangnirtung keeps 2027-12-15 free.
    Tour 20 loses a day: Kinngait has no school on 2028-01-06.
    Tour 31 gains a day: reading in Kimmirut on 2028-04-13.
    Tour 37 is new.
    Tour 38 is new.
    Tour 39 is new.

Marc makes up Kimmirut's day on April 13, which he'd have spent there waiting for a plane, so it costs
nothing. Tours 37 and 38 replace the two that were dropped, and 39 makes up Kinngait's day. The other 32
are as they were. To see the changes before you take them, leave out `--save`.

### Two things to watch for
- **A saved plan doesn't remember `--gap`.** Give the same `--gap` every time. If you plan with `--gap 7` and
  replan without it, the default of 21 applies, and later tours whose visits are too close are dropped.
- **A `--from` that's too early turns history back into later tours.** The file doesn't record which tours
  have been made, so only `--from` tells the program. With last year's number in the date, say, tours that
  are over get today's prices in place of what was paid, or are dropped if they no longer fit the files.
  CHANGES doesn't mention a new price, and `--save` writes over the old one. So check the date, and keep a
  copy of the plan.

### What stays and what changes
- **The file** is read like the others. You can delete or add rows, or delete a tour to have it planned
  afresh. Rows may be in any order, except a day's flights. An unknown place, specialist or kind is
  refused, and so is a tour with two specialists, so leave anyone who has made a tour in
  specialists.csv. Columns that you add aren't saved again.
- **History** is each tour whose earliest row is before DATE, the date in `--from`. It's taken as written, costs included,
  even where it breaks a rule. It counts in the tables and is saved again, but has no itinerary or
  cancellations. Other tours leave it its beds, and rest days and `--gap` count from it.
- **History is refused** if it gives a school's service twice on a date, or for more days than are
  owed. So is a row of it from DATE on whose flight, bed or school day isn't there, or whose night or
  service touches a date that's kept free. Change that row to what will happen instead.
- **Later tours** are taken in order of leaving, at today's prices. One loses any day of service that no
  longer counts, and its last days if they're more than is still owed. It's dropped if it has no
  service left or breaks any other rule, alone or with the tours before it. Otherwise its flights and
  nights stay.
- **Spare days** of the later tours that stay come next. A spare day has no service, the school is open,
  and the specialist slept there and doesn't fly out before 16:00. It becomes a day of service if that
  school is still owed one of theirs, earliest date first, then lowest tour number. At a stopover, that
  counts as a visit. It stays spare if the school has that service that day already, if the visit would
  come within `--gap` of another, or if the tour serves that school in another stay. A day of service
  that you delete from a later tour may be gained again, so mark the date `closed` if it can't be worked.
- **New tours** make up what's still owed, in the visits that are left, or in one if none are. They're
  spread over the rest of the year, away from the visits that stay, and are numbered on from the
  file's highest. If a school that's short isn't open after DATE, and nothing plainer is in the way,
  the reason is that "it has no school day left after --from".

## What's proved and what's only tested
The proofs are about the plan that the program works out. They say that it keeps the rules, and not that
it's the best plan, or that the files were read and the report printed correctly. Below, a "tour" is a new
or a kept one. History may break the rules, so it's covered only where it's named.

### Proved of checks that are made on every run
The searches for tours and recoveries only propose answers. Nothing is printed or saved until those pass the
checks in src/plan.stet and src/outlook.stet, and an answer that failed would stop the program. It's proved,
there and in src/promises.stet and src/recovery_promises.stet, that whatever passes keeps these rules.
- Every tour starts and ends at home, skips no date, has no day before `--from`, and is within its
  specialist's longest. Specialists have their rest between tours, and after history.
- Every flight of a tour or a recovery runs on its date, leaves from where the specialist is, and can be
  caught, even just after midnight.
- Every night away on a tour has a bed in that place. No tour or recovery overfills a lodging, counting
  history, the planned tours and all the recoveries from the same canceled leg.
- A tour's service counts only on a school day, from a specialist who gives that service, slept there and
  doesn't fly out before 16:00. No day is counted twice, and no school gets more days than it's owed.
- A visit is one stay, at least `--gap` days from the school's other visits for that service and from
  history's days of it.
- No tour works, wakes or goes to bed in a community on a date that it keeps free, apart from starting and
  ending at home. No recovery books a bed for a night that touches such a date.
- No flight of a tour is left out of the cancellations. A recovery runs unbroken from the gate to home. That
  day, it doesn't use the canceled plane, and its first flight leaves at least 30 minutes after that was due to.
- A recovery's beds are there, open, and not held by history, another specialist's tour or an earlier turn.
  A night is stranded only if there's no such bed, and the specialist hasn't flown since the cancellation.
- A recovery gives service only on dates that were booked for it, after a night there and with no flight
  before 16:00. Its nights stranded, days lost and days late are what its days add up to.

### Proved of the code itself
- The days booked, with history's, and the days short add up to the days owed. A plan counts as complete
  exactly when every day is booked.
- No `--effort` leaves more rows of SERVICE BOOKED at 0 days than `--effort 0` does.
- A tour's costs are the board's prices for its flights, nights and days, and history's are the sums of its
  rows. Each specialist's row of COSTS covers just their own tours and history, and each column adds up.
- History is exactly the saved tours that have a row before `--from`, with their rows unchanged. Every other
  saved tour is listed as dropped, or stays with the same number, specialist, flights and lodgings.
- Gaining a day changes none of a tour's dates, flights, nights or costs. If a kept tour gives service on a
  date when the saved one didn't, that day is listed as gained.
- For a school with no history or kept visit, the step that divides its days and open dates among its visits
  shares both evenly, to within a day, and loses none if there's an open date. A date nearer the middle of a
  visit's part of the year never counts as worse. The booked visits can be uneven, or outside their parts.
- A board that has been read never has a school's service twice, a lodging's night twice, or a leg of a
  flight twice on one date.
- Without `--keep`, the program only writes by a call that won't replace a file.

### Only tested
Everything else is only tested, including all of these jobs.

| Job | How it's tested |
|-|-|
| Reading the files and options, finding each school's open dates, and refusing mistakes | The tests use examples, and random notes, timetables and calendars. |
| Finding the best route, tour and recovery, and saying "no way home" only when it's true | They're compared with an exhaustive search on small random boards. Near midnight, only routes are, and tours and recoveries have examples. |
| Spacing visits through the year, sharing out a shortage, making room, and giving the reason for a shortage | Examples and small random boards check that visits fall in their parts of the year, and that a short school couldn't get a day from one more tour, or by moving one of its own. |
| Printing the report, the exit code, and a recovery's extra cost and warnings | An audit follows the printed text of random plans against their files, with none of the program's rules. The extra cost is also checked on every run, but nothing is proved of that check. |
| Working out history's dates, beds and service from its rows, refusing history, and choosing and listing which tours are dropped and which days are lost or gained | A plain model replans after random changes to the files and the saved plan. Other tests save random plans and keep them, and expect no tour to change. |
| Saving a plan whole or not at all, and the refusal to replace a file | Saving is tried with a kill, a power cut and a failing disk at each step, and with two runs at once. |

## Changing the program
`stet prove --thorough` proves the claims, and `stet test --thorough --scripts` runs the tests. NOTES.md lists
the rules that must always hold, and the smaller ones that this page leaves out.

| Files | What they hold |
|-|-|
| src/NAME.tests, beside src/NAME.stet | These test one module. |
| src/main_*.tests | These run the whole command on examples, with a file for each subject. |
| src/plan_audit.tests, replan_audit.tests and round_trip.tests | These run the whole command on random boards. |
| src/samples.tests, commands.tests and the other .tests files | These have the shared boards, helpers and slow models. |
| test/run.sh and test/territory.py | These run the built program on this page's examples, and on a board the size of Nunavut. |
