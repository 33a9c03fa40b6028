# Northern school circuits

A command that plans a year of traveling specialists' tours of fly-in schools. It takes flight
timetables, guest beds, school calendars and the days that each school is owed. It prints
itineraries, costs, and what one canceled flight would do to each tour.

    stet build                    # writes the program to tmp/main
    tmp/main example              # the whole plan
    tmp/main example --summary    # only the tables at its top

The board in example/ has real place names, but its flights, prices and dates are made up.

| Option | Default | Meaning |
|-|-|-|
| `--gap DAYS` | 21 | The fewest days between two visits to a school for the same service. |
| `--delay-cost DOLLARS` | 1500 | What it's worth to save a day's delay. Raise it for safer connections, or set it to 0 to ignore the weather. |
| `--effort N` | 5 | How long to look for a better plan. The example takes 2 seconds, and 24 schools with 288 visits take about 35. With 0, they take a tenth of that or less. |

It exits with 0 if every day that's owed is booked, 1 if the plan is short, 2 for a mistake in the
input, and 3 if the output couldn't be written. The same files always give the same plan.

## The files
The folder holds these CSV files. Each needs all of its columns, and may have others, such as notes.

| File | Columns | A row is |
|-|-|-|
| places.csv | code, name | A community or a hub. The other files can use either its code or its name. |
| calendars.csv | place, kind, first, last | A `term`, in which school runs Monday to Friday, dates when it's `closed`, or dates to `keep-free`. |
| flights.csv | flight, from, to, days, departs, arrives, fare, first, last, except | One leg. `days` is `daily` or like `Mon-Wed Fri`. `except` is blank or like `2027-11-11 2027-12-24..2027-12-26`. |
| beds.csv | place, lodging, beds, rate, first, last | The beds that the board can use, their price for a night, and the first and last night. |
| specialists.csv | name, service, home, longest_tour, rest_days, allowance | A specialist, the most days for one tour, the whole days at home between tours, and dollars a day. |
| owed.csv | place, service, days, visits | The days of a service that a school is owed in the year, and the visits to spread them over. |
| weather.csv (optional) | place, first, last, percent | The chance that a flight in or out is canceled. Where no row applies, it's 5%. |

Dates are like `2027-09-30`, and times are local, on the 24-hour clock. In calendars.csv and
weather.csv, a place of `*` means every place.

## How it plans
- A day counts as service if the school is open, and the specialist slept there the night before and
  doesn't fly out before 16:00. Changing planes takes 30 minutes.
- Nobody works, wakes or goes to bed in a community on a date that it keeps free.
- Each visit gets an equal part of the school's open days, and is drawn toward the middle of it. Days
  that don't fit there are made up in other, longer or extra visits, or else listed as short.
- Routes are compared by their cost plus, for each flight, the chance that it's canceled times the
  days until there's another way. So a flight with a later one behind it can beat a cheaper one.
- The year's plan is a good one, but may not be the cheapest, or the fullest when days are short.

## What's proved and what's tested
**Checked on every run.** No plan is printed until it has passed the checks in src/plan.stet. It's
proved, in src/promises.stet, that in any plan that passes:
- Every tour starts and ends at home and skips no date, and nobody is on two tours at once.
- Every flight runs on its date, leaves from where the specialist is, and can be caught.
- Every night away has a bed in that place, and no row of beds.csv has more guests than beds.
- Service is counted only on a weekday in term when the school isn't closed, and the specialist
  is there and doesn't fly out before 16:00.
- Nobody works, wakes or goes to bed in a community on a date that it keeps free, apart from starting
  and ending a tour at home.

The checks also cover each specialist's service, longest tour and rest days.

**Proved.** The days booked and the days short add up to the days owed, and no school is booked for
more. Dividing a school's days into visits loses none, if it opens at all.

**Only tested.** These are compared with an exhaustive search on small random boards: the planner
keeps the rules and the gap, it finds the cheapest tour for a list of visits when weather is ignored,
it leaves a school short only if no further tour could give it a day, and each recovery from a
canceled flight can be made and does the least harm. Reading the files, spacing the visits,
preferring fallbacks, sharing out a shortage, adding up costs and writing the report are tested by
examples. test/territory.py runs a board the size of Nunavut.
