# Northern school circuits

A command that plans a year of traveling specialists' tours of fly-in schools. It takes flight
timetables, guest beds, school calendars and the days that each school is owed. It prints
itineraries, costs, and what one canceled flight would do to each tour.

    stet build                    # writes the program to tmp/main
    tmp/main example              # the whole plan
    tmp/main example --summary    # only the tables at its top

The board in example/ has real place names, but its flights, prices and dates are made up.

| Option | Default | Meaning |
|-|-|-|
| `--gap DAYS` | 21 | The fewest days between two visits to a school for the same service. |
| `--delay-cost DOLLARS` | 1500 | What it's worth to save a day's delay. Raise it for safer connections, or set it to 0 to ignore the weather. |
| `--effort N` | 5 | How long to look for a better plan. The example takes 2 seconds, and 24 schools with 288 visits take about 40. With 0, they take a tenth of that or less. |
| `--save FILE` | | Also write the plan to FILE as CSV, whole or not at all. Without `--keep`, a FILE that exists already is refused, and left as it was. |
| `--from DATE` | | No new tour leaves before DATE. |
| `--keep FILE` | | Start from a saved plan. This needs `--from`, and may name the same file as `--save`. |

It exits with 0 if every day that's owed is booked, 1 if the plan is short, 2 for a mistake in the
input or a `--save` that's refused, and 3 if the output or the saved plan couldn't be written. The same
files and options always give the same plan.

## The files
The folder holds these CSV files. Each needs all of its columns, and may have others, such as notes.
No heading or cell may hold a line break, even in a column that isn't used, since a note of two lines
can't be told from a row that's lost between two stray quotation marks.

| File | Columns | A row is |
|-|-|-|
| places.csv | code, name | A community or a hub. The other files can use either its code or its name. |
| calendars.csv | place, kind, first, last | A `term`, in which school runs Monday to Friday, dates when it's `closed`, or dates to `keep-free`. |
| flights.csv | flight, from, to, days, departs, arrives, fare, first, last, except | One leg. `days` is `daily` or like `Mon-Wed Fri`. `except` is blank or like `2027-11-11 2027-12-24..2027-12-26`. |
| beds.csv | place, lodging, beds, rate, first, last | The beds that the board can use, their price for a night, and the first and last night. |
| specialists.csv | name, service, home, longest_tour, rest_days, allowance | A specialist, the most days for one tour, the whole days at home between tours, and dollars a day. |
| owed.csv | place, service, days, visits | The days of a service that a school is owed in the year, and the visits to spread them over. |
| weather.csv (optional) | place, first, last, percent | The chance that a flight in or out is canceled. Where no row applies, it's 5%. |

Dates are like `2027-09-30`, and times are local, on the 24-hour clock. In calendars.csv and
weather.csv, a place of `*` means every place. Two rows of flights.csv with the same flight, `from` and
`to` are refused if there's any date on which both run.

For that place alone, a place's own `term` replaces the whole of each `*` term with which it shares a
date, whatever the order of the rows. So to start a school late, give it a term from that date to the
usual end. Other `*` terms still apply to it, and so do all `closed` and `keep-free` rows. A place's own
terms add up.

## How it plans
- A day counts as service if the school is open, and the specialist slept there the night before and
  doesn't fly out before 16:00. Changing planes takes 30 minutes.
- Nobody works, wakes or goes to bed in a community on a date that it keeps free.
- A school whose visits would be too long for a tour gets more, shorter ones.
- Each visit gets an equal part of the school's open days, and is drawn toward the middle of it. Days
  that don't fit there are made up in other, longer or extra visits, or else listed as short.
- Routes are compared by their cost plus, for each flight, the chance that it's canceled times its
  delay times `--delay-cost`. The delay is measured to the next school that the tour serves, or to home
  if none is left. It's how many days later the specialist could be there, at the soonest, if the flight
  is canceled than if it flies, from 0 to 14, whatever the beds and calendars. So a flight with a later
  one behind it can beat a cheaper one, and a tour may keep a day in hand before a weekly connection.
  This weight is never part of a printed cost.
- Specialists who are booked on the same canceled leg recover in order of tour number, lowest first. Each
  does the least harm with the beds that those before left. Anyone who's booked only on another leg of
  that plane travels as planned. A tour that's under way at `--from` is history, so it takes no turn, and
  only holds the beds that it has booked.
- The year's plan is a good one, but may not be the cheapest, or the fullest when days are short.

### When days are short
Giving each school some of each service that it's owed comes before more days for any, and before cost.
History and kept tours count toward what a school gets, and never move or make way.

- **A school with nothing** is tried in place of each new tour, and of each set of them that's in the
  way of a one-day visit. Schools that this would leave with nothing get a day wherever it fits, and may
  take another's place in turn, but at most six make way at once. Or the visit joins a tour, whose other
  visits are cut to a day, or dropped if their schools have another. Days are then made up again, and
  the best of the first four ways that work is kept. On a large board with many schools at 0 days, this
  can take a minute or two.
- **Days owed come before spacing.** For a school that's short, each of its new tours is tried as early
  as it can go and as late, with the same specialist, and the same schools and days in the same order.
  If the school can then have more days, the move is kept, and the tour goes back as near to its best
  dates as it can.
- **That's all that's tried.** Only one tour is moved at a time, and another school's tour only makes way
  for a school with nothing. So "no room was found" doesn't mean that no fuller plan exists.

## Replanning during the year
Save the plan at the start of the year:

    cp -R example board
    tmp/main board --save plan.csv

Each day has its service, flights and night, in that order, and a tour ends with its allowance:

    tour,specialist,date,kind,place,to,name,cost
    ...
    4,Marc,2027-09-20,flight,Iqaluit,Kimmirut,N101,310.00
    4,Marc,2027-09-20,night,Kimmirut,,Co-op hotel,295.00
    4,Marc,2027-09-21,service,Kimmirut,,reading,
    4,Marc,2027-09-21,night,Kimmirut,,Co-op hotel,295.00
    4,Marc,2027-09-22,service,Kimmirut,,reading,
    4,Marc,2027-09-22,night,Kimmirut,,Co-op hotel,295.00
    4,Marc,2027-09-23,night,Kimmirut,,Co-op hotel,295.00
    4,Marc,2027-09-24,flight,Kimmirut,Iqaluit,N101,310.00
    4,Marc,2027-09-24,allowance,,,,825.00

Say that it's now November 8. A storm shut Kimmirut's school on September 22, so delete that day's row
of service from plan.csv. Two communities have sent new dates, so add them to board/calendars.csv:

    Pangnirtung,keep-free,2027-12-15,2027-12-15,Feast
    Kinngait,closed,2028-01-06,2028-01-06,Repairs

Then plan what's left:

    tmp/main board --keep plan.csv --from 2027-11-08 --save plan.csv

The report begins with what changed, and plan.csv is ready for the next time:

    CHANGES
    Tour 17 is dropped: Pangnirtung keeps 2027-12-15 free.
    Tour 18 is dropped: Pangnirtung keeps 2027-12-15 free.
    Tour 20 loses a day: Kinngait has no school on 2028-01-06.
    Tour 31 gains a day: reading in Kimmirut on 2028-04-13.
    Tour 37 is new.
    Tour 38 is new.
    Tour 39 is new.

Marc makes up Kimmirut's day on April 13, which he'd have spent there waiting for a plane, so it costs
nothing. Tours 37 and 38 replace the two that were dropped, and 39 makes up Kinngait's day. The other 32
are as they were. To see the changes before you take them, leave out `--save`.

- **The file** is read like the others. You can delete or add rows, or delete a tour to have it planned
  afresh. Rows may be in any order, except a day's flights. An unknown place, specialist or kind is
  refused, and so is a tour with two specialists, so leave anyone who has made a tour in
  specialists.csv. Columns that you add aren't saved again.
- **History** is each tour whose earliest row is before DATE. It's taken as written, costs included,
  even where it breaks a rule. It counts in the tables and is saved again, but has no itinerary or
  cancellations. Other tours leave it its beds, and rest days and `--gap` count from it.
- **History is refused** if it gives a school's service twice on a date, or for more days than are
  owed. So is a row of it from DATE on whose flight, bed or school day isn't there, or whose night or
  service touches a date that's kept free. Change that row to what will happen instead.
- **Later tours** are taken in order of leaving, at today's prices. One loses any day of service that no
  longer counts, and its last days if they're more than is still owed. It's dropped if it has no
  service left or breaks any other rule, alone or with the tours before it. Otherwise its flights and
  nights stay.
- **Spare days** of the later tours that stay come next. A spare day has no service, the school is open,
  and the specialist slept there and doesn't fly out before 16:00. It becomes a day of service if that
  school is still owed one of theirs, earliest date first, then lowest tour number. At a stopover, that
  counts as a visit. It stays spare if the school has that service that day already, if the visit would
  come within `--gap` of another, or if the tour serves that school in another stay. A day of service
  that you delete from a later tour may be gained again, so mark the date `closed` if it can't be worked.
- **New tours** make up what's still owed, in the visits that are left, or in one if none are. They're
  spread over the rest of the year, away from the visits that stay, and are numbered on from the
  file's highest. If a school that's short isn't open after DATE, and nothing plainer is in the way,
  the reason is that "it has no school day left after --from".

## What's proved and what's tested
The proofs are about the plan itself. Reading the files, printing and saving are only tested, apart from
the last two items under **Proved**. So is working out history's dates, beds and days of service from its
rows. Below, "tour" means a new or a kept tour. History may break these rules, so they cover it only
where they say so.

**Checked on every run.** The searches for tours and recoveries aren't proved. Nothing is printed
until their answers have passed the checks in src/plan.stet and src/outlook.stet, and an answer that
failed would stop the program with a panic. It's proved, in src/plan.stet and src/promises.stet, that in
any plan that passes:
- Every tour starts and ends at home, skips no date and is within its specialist's longest tour.
  Nobody is on two tours at once, or has fewer than their rest days between two. There's at least one
  rest day if the first lands after 23:30, or the second leaves before 00:30.
- No tour has a day before `--from`. Each leaves its specialist their rest days after history. Its
  visits are at least `--gap` days from any day on which history gave that school the same service.
- Every flight runs on its date, leaves from where the specialist is, and can be caught, even just
  after midnight.
- Every night away has a bed in that place, in a lodging that has no more guests than beds that night,
  counting history's.
- Service is counted only on a weekday in term when the school isn't closed, from a specialist who
  gives that service, slept there the night before and doesn't fly out before 16:00.
- No two tours count the same school day for a service, and none counts a day that history did.
- No school is booked for more days than it's owed, counting history's and those that were gained.
- Two tours that give a school the same service have at least `--gap` days between the end of one
  visit and the start of the other. A tour that leaves a school doesn't come back to give it that
  service again.
- Nobody works, wakes or goes to bed in a community on a date that it keeps free, apart from starting
  and ending a tour at home.

It's proved, in src/recovery_promises.stet, that every flight of every tour has an entry in the
report of cancellations, and that in any recovery that passes:
- The days run unbroken from the canceled flight's airport to home, on flights that run and connect.
  That day, none is on the canceled plane, and the first leaves at least 30 minutes after it was due to.
- Each bed is in that place, is open that night, and doesn't touch a date that's kept free. It isn't
  booked for history or for another specialist's planned tour, or taken by someone with a lower tour
  number who lost the same leg.
- On each night that it uses a lodging, that has no more guests than beds, counting all the recoveries
  from that canceled leg, every planned tour and history's booked beds.
- A night is stranded only if no such bed is there, and the specialist hasn't flown since.
- Service is counted only on a date that was booked for it, by someone who spent the night there and
  doesn't fly out before 16:00.
- The nights stranded, the days of service lost and the days late are what its days add up to.

A recovery's extra cost is checked against its days, but nothing is proved of that check. That a
recovery is the best one, and that "no way home" is true, are only tested.

**Proved.**
- The days booked, with history's, and the days short add up to the days owed. A plan counts as complete
  exactly when every day is booked.
- No `--effort` leaves more rows of SERVICE BOOKED at 0 days than `--effort 0` does, counting history and
  kept tours. Making room for a school with nothing is only tested.
- History is exactly the saved tours that have a row before `--from`, and their rows are unchanged. Every
  other saved tour is listed as dropped, or stays with its number, its specialist, and the same flights
  and lodgings on the same dates. Which tours are dropped, which days are lost, and that each lost day
  is listed are only tested.
- Gaining a day changes none of a tour's dates, flights, nights or costs. If a kept tour gives service
  on a date when the saved one didn't, that day is listed as gained. That the right days are gained, and
  that every day listed really was gained, are only tested.
- A tour's fares, beds and allowance are the board's prices for its flights, nights and days, and its
  total is their sum. History's are the sums of its rows. In the table of costs, each specialist's row
  covers just their own tours and history, and each column adds up to the row for all.
- Before anything is booked, the days that a school is owed are shared evenly among its visits, with
  none lost, as long as it has an open day. Its open days are shared evenly too, so that each visit has
  its own part of the year, and a date nearer the middle of that part never counts as worse. "Evenly"
  means to within a day. The visits that end up booked can be uneven, or outside their parts, when days
  are made up or gained. Finding the open days, booking the visits, and spacing new visits around kept
  ones and history are only tested.
- A board that has been read never has a school's service twice, a lodging's night twice, or a leg of
  a flight twice on one date, so no such flight can be booked. That such files are refused, and that no
  row is lost in reading, are only tested.
- Without `--keep`, the program only writes by a call that won't replace a file. The refusal's message
  and exit code are only tested.

**Only tested,** on small random boards:
- Against an exhaustive search: each day's route has the lowest price with the weather and its
  fallbacks in it, and so does the tour for a list of visits, with their pull toward the middle. The
  planner keeps the rules, and leaves a school short only if no further tour could give it a day. Each
  recovery does the least harm with the beds that are left, and has the right bed, and "no way home"
  is true.
- No school gets nothing for want of tours that the others could do without. Where each tour takes a
  week and serves one school, as many schools are served as possibly could be, counting history. No
  school is short where one of its tours could give it another day on other dates, or could be shifted
  to make room for one more tour.
- Where flights and beds are no obstacle, each visit is in its own part of the year, and a visit of one
  day is as near the middle as it can be. A school with a weekly plane gets its days in as few even
  visits as that allows.
- From the files to the printed text, with none of the program's own rules: the itineraries keep the
  rules above, the tables and the exit code agree with them and with the files' prices, each
  recovery can be followed as it's printed and has the effect that it states, it warns of each later
  tour whose rest it cuts short, and "no way home" gives the true reason. A shortage that goes away
  with no `--gap` names that option.
- Saving a plan and keeping it changes no tour, whatever the date, and adds none if it was complete.
- After random changes to the files and edits to the saved plan, against a plain model: history is
  refused at the right line or saved again as it was, the right later tours are dropped or lose days,
  the right spare days are gained and listed in order, kept and new tours keep the rules, and the report
  agrees with the saved file.
- Where flights and beds are no obstacle, a visit that's deleted from a plan is made again in its own
  part of the year.

On random files, every row is read or the file is refused, whatever quotes its notes hold, and a
timetable is refused exactly when it has a flight twice, with the right line and date. Each school is
open on just the dates that its own terms, those for `*` and its closures give it.

Refusing other mistakes in the files, the options' defaults, making up missed visits, sharing out a
shortage and the reasons that are given for one are tested by examples. So is finding the best tour or
recovery where there are flights near midnight, which the exhaustive search has only for a day's
routes and their delays. Saving is tested with a kill, a power cut and a failing disk at each step,
and with two runs at once. test/run.sh runs the replanning above, and test/territory.py plans and
replans a board the size of Nunavut.
