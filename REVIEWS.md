# Reviews

## 2027-01-09, second review, of commit 284bde0
This looked where the review below didn't. One new bug was found, in the built program. The code hasn't
changed since that review, so its two bugs are still open.

### Bug
**1. A shortage isn't shared: one school gets both of its visits, and another gets neither.** Run the
program on this folder, with no options:

    places.csv       code,name
                     YFB,Iqaluit
                     YLC,Kimmirut
                     YTE,Kinngait
    calendars.csv    place,kind,first,last
                     *,term,2027-10-04,2027-10-08
                     *,term,2028-03-06,2028-03-10
    flights.csv      flight,from,to,days,departs,arrives,fare,first,last,except
                     N1,YFB,YLC,Sun,09:00,10:00,300,2027-08-01,2028-07-31,
                     N2,YLC,YFB,Fri,17:00,18:00,300,2027-08-01,2028-07-31,
                     N3,YFB,YTE,Sun,09:00,10:00,300,2027-08-01,2028-07-31,
                     N4,YTE,YFB,Fri,17:00,18:00,300,2027-08-01,2028-07-31,
    beds.csv         place,lodging,beds,rate,first,last
                     YLC,Hotel,1,300,2027-08-01,2028-07-31
                     YTE,Inn,1,300,2027-08-01,2028-07-31
    specialists.csv  name,service,home,longest_tour,rest_days,allowance
                     Leah,speech,YFB,10,4,165
    owed.csv         place,service,days,visits
                     YTE,speech,10,2
                     YLC,speech,2,2

Each school is owed two visits, and Leah can make two in all. Any tour costs $3,090.
- Right answer: one visit to each. NOTES.md says that "a shortage is shared a whole visit at a time".
  With `--effort 0` the program does that: Kinngait gets 5 of 10 days, and Kimmirut 2 of 2.
- What it did, with the default effort and with `--effort 100`:

      Kinngait   speech   10 of 10  2 of 2  2027-10-04 2028-03-06
      Kimmirut   speech     0 of 2  0 of 2

  A replanning does the same. Save that plan, delete tour 2, and keep it with `--from 2028-01-01`:
  Kinngait has had a visit, and still gets the last one. It shows on the example too. With Leah's
  rest_days at 35, Qikiqtarjuaq gets no speech all year, where `--effort 0` leaves no school with none.

### For the owner to decide
These follow README.md or NOTES.md, or break neither, but could hurt. Each was seen.
1. **It can say "no more fit" when all of it fits.** Take one school with daily flights, out at 09:00
   and back at 17:00, a term from 2027-10-04 to 2027-11-05, and a longest tour of 6 days. Owed 10 days in
   2 visits, it gets 5, even with `--effort 10000`. Owed them in 3 visits, it gets all 10, in 2 visits
   from October 4 and November 1. The example with `--from 2027-11-15` is 3 days short, and complete with
   `--effort 20`. README.md warns that a plan may not be the fullest, but the report doesn't.
2. **A school's own term doesn't replace the one for `*`.** With `*,term,2027-08-23,2027-12-17` and
   `YLC,term,2027-09-07,2027-12-17`, Kimmirut is booked for August 23 and 24, and the plan is complete.
   The terms are added together, which README.md doesn't say. A later start needs a `closed` row.
3. **A `--from` with last year's number rewrites history.** After a replanning from 2028-01-10, one from
   2027-01-10 said "None." under CHANGES, and saved a fare of $2,400 that had been paid as the timetable's
   $1,180. Once the autumn's flights were out of flights.csv, it dropped 18 tours that had been made.
4. **Stranding plays no part in choosing a tour.** With a weekly plane, and a hotel that's shut from
   October 6 to 17, the tour was to fly home on October 6, so one cancellation meant 7 nights with no
   bed. The same tour two weeks later costs the same, with a bed to fall back on. The report does show it.
5. **A tour can spend all day in a community on a date that it keeps free.** One waited in Kinngait from
   08:00 to 20:00 to change planes, with no warning, though the next week was free of that.
6. **A recovery will pay anything to avoid one stranded night.** Where the next day's plane went
   straight home, one flew to a town with a bed and no flight out for weeks: 46 days late, and $21,780.
7. **A kept tour still flies to a school that has shut.** Close Grise Fiord for March 2028 in the example,
   and replan from 2027-11-08. Tour 26 still spends two nights there, and tour 37 makes the trip again.
8. **CHANGES says "None." when a kept flight's time or fare has changed.** With N101 to Kimmirut moved
   from 09:00 to 06:00 and made dearer, the example's year cost $8,370 more.
9. **A saved plan doesn't remember `--gap`.** One that was made with `--gap 7`, and kept without it, had
   two tours dropped. CHANGES gives the reason.

### What else was tried, with no bug found
- 6,000 random boards with two homes, flights near midnight and 16:00, and flights that land before they
  leave, each planned and then replanned. A separate search agreed with the effect of all 58,000 canceled
  flights, including 889 with no way home, taking each specialist alone. For none of 47,000 shortages
  could it find another tour that would give a day.
- Repeated and blank headings, blank lines, ditto marks beside a byte-order mark or a CR, UTF-16, empty
  files, and about 40 ways to write a number, a time, a date or a weekday. Each was read right or refused.
- A board the size of Nunavut with a row for each night's beds or each date's flights, with half a year's
  timetable, or with monthly visits. None took over 25 s, with four runs going at once.

## 2027-01-09, of commit e750d5b
Two bugs were found. Both were seen in the built program.

### Bugs
**1. One canceled flight sends two specialists to the same single bed, with no warning.** Run the program
on this folder, with no options:

    places.csv       code,name
                     YFB,Iqaluit
                     YXP,Pangnirtung
                     YVM,Qikiqtarjuaq
    calendars.csv    place,kind,first,last
                     *,term,2027-10-05,2027-10-05
    flights.csv      flight,from,to,days,departs,arrives,fare,first,last,except
                     N1,YFB,YVM,daily,09:00,10:30,600,2027-08-01,2028-07-31,
                     N2,YVM,YXP,daily,16:30,17:10,300,2027-08-01,2028-07-31,
                     N3,YXP,YFB,daily,18:00,19:00,400,2027-08-01,2028-07-31,
    beds.csv         place,lodging,beds,rate,first,last
                     YVM,Hotel,2,300,2027-08-01,2028-07-31
                     YXP,Lodge,1,300,2027-08-01,2028-07-31
    specialists.csv  name,service,home,longest_tour,rest_days,allowance
                     Leah,speech,YFB,10,4,165
                     Marc,reading,YFB,10,4,165
    owed.csv         place,service,days,visits
                     YVM,speech,1,1
                     YVM,reading,1,1

Leah and Marc both fly home on N3 on October 5.
- Right answer: if N3 is canceled, both are in Pangnirtung, which has one bed. So one of them is
  stranded for a night, and the report should say so. SPEC.md asks what one canceled flight would do to
  each tour, given limited beds. By rule 9 in NOTES.md, a recovery never gives a guest house more guests
  than beds, and reports each night with no bed. "All else runs, and other specialists keep their beds"
  doesn't cover this, since it's the same flight, and neither had a bed there.
- What it did: it exits with 0, and "stranded" is nowhere in the report. The table names N1 as the worst
  flight for both tours to lose. Under N3, both tours say:

      Effect: home 1 day late, $865.00 more
      Tue 2027-10-05  Night: Lodge, Pangnirtung

**2. (Minor) It can save a plan that it then refuses to read.**

    tmp/main example --save plan.csv
    sed 's/^36,/1000000000,/;/^35,/d' plan.csv > p.csv
    tmp/main example --keep p.csv --from 2027-11-08 --save p.csv
    tmp/main example --keep p.csv --from 2027-11-08

- Right answer: NOTES.md allows tour numbers up to 1,000,000,000, and by rule 15 a saved, complete plan
  can be kept. So the first replanning should either refuse the file, or save one that can be read.
- What it did: the first says "Tour 1000000001 is new", and saves it. The second exits with 2: "p.csv,
  line 495: tour should be a whole number from 0 to 1000000000".

### For the owner to decide
These follow the tickets or the notes, or break neither, but could hurt. Each was seen.
1. **A gained day can cost a school more days than it gives.** Term is October 4 to 22, with daily
   flights, and a kept tour waits in Kinngait on October 4. Kinngait is newly owed 4 days in one visit.
   It gains October 4, `--gap` then covers the rest of the term, and it ends 3 days short. Before days
   were gained, the same files gave it all 4, in a new tour. Should a day be gained at that price? It
   didn't happen in 600 random replannings of the example.
2. **A specialist who has left still gets new tours.** Once Marc has history, taking him out of
   specialists.csv is refused. Changing his service to `left` does drop his later tours, but README.md
   doesn't mention that.
3. **`--save` replaces whatever is there.** `--from 2028-01-03 --save plan.csv` without `--keep` wipes
   out the autumn's history, with no warning. An edit that's saved to plan.csv during a replanning is
   lost too, and `--save board/owed.csv` replaces that file.
4. **A tour that's under way has no itinerary or cancellations,** though it may have just begun. With
   `--from 2027-10-04`, the example's tour 5 has 12 days to go.
5. **A slip in history goes unnoticed.** If the allowance of the example's tour 35 is dated 2027-05-11
   and not 2028-05-11, that tour becomes a year of history, and Leah's 9 other later tours are dropped. A
   file that's cut off inside a cost is read as it is, so $1,815 became $18.
6. **A bed counts as taken by someone who's on the canceled plane.** In the example, losing N161 on
   2027-11-18 strands Siasi for 2 nights in Arctic Bay. The bed is held for Leah, who was to come on an
   earlier leg of that plane, and might not arrive.
7. **A tour's number can be used again.** If tour 36, the highest, is dropped and the plan is saved, the
   next replanning calls a different tour 36.
8. **Weather that can't be found is ignored.** With the file named Weather.csv, or a weather.csv that's a
   broken link, the year is planned at 5% everywhere, and nothing is said.

### What else was tried, with no bug found
- About 8,400 random boards, with flights near midnight and 16:00, each replanned up to three times
  after edits to the files and the plan. A separate checker went over each saved plan's flights, beds,
  rest, gaps, total cost, history, exit code, CHANGES and spare days. Each complete plan was kept again.
- About 4,100 short plans, kept at once: none had a spare day or a new tour that it had missed.
- Files with a byte-order mark, CR LF, a lone CR, Latin-1, stray quotes, syllabics, commas in names, and
  prices and times in other forms. Saved plans that were doubled, empty, reordered, linked or piped in.
  `--from` in the years 1 and 9999, a full disk for the report, and `--save` to a folder.
- Size: the example takes under 15 s with tours of up to 366 days, or 180 days owed to each school. A
  board the size of Nunavut took 54 s, and under 3 minutes with 36 specialists or 366-day tours, with
  four runs going at once.
