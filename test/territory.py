#!/usr/bin/env python3
"""Plans a board the size of all Nunavut, with enough specialists and with far too few, and replans it."""
import os
import random
import re
import subprocess

HUBS, SPOKES_PER_HUB = 3, 8
YEAR = "2027-08-01,2028-07-31"
SERVICES = ["speech", "reading", "hearing"]
WEEKDAYS = "Mon Tue Wed Thu Fri Sat Sun".split()


def write(name, header, rows):
    with open(f"territory/{name}.csv", "w") as file:
        file.write("\n".join([header, *rows]) + "\n")


def loop(rng, number, stops, times_a_week, hour):
    """Returns the legs of one plane that calls at each of the stops in turn."""
    days = " ".join(rng.sample(WEEKDAYS, times_a_week))
    return [
        f"{number},{start},{end},{days},{hour + 2 * at}:00,{hour + 2 * at + 1}:30,"
        f"{rng.randrange(200, 1200)},{YEAR},"
        for at, (start, end) in enumerate(zip(stops, stops[1:]))
    ]


def write_board(specialists_per_hub):
    rng = random.Random(1)
    hubs = [f"H{at}" for at in range(HUBS)]
    spokes = {hub: [f"{hub}S{at}" for at in range(SPOKES_PER_HUB)] for hub in hubs}
    schools = [spoke for hub in hubs for spoke in spokes[hub]]
    flights = loop(rng, "T1", hubs + hubs[:1], 5, 8) + loop(rng, "T2", hubs[:1] + hubs[::-1], 5, 12)
    for hub in hubs:
        for at, spoke in enumerate(spokes[hub]):
            stops = [hub, spoke, spokes[hub][at - 1], hub]
            flights += loop(rng, f"{spoke}A", stops, 3, 8) + loop(rng, f"{spoke}B", stops[::-1], 2, 14)

    os.makedirs("territory", exist_ok=True)
    write("places", "code,name", [f"{code},Town {code}" for code in hubs + schools])
    write("flights", "flight,from,to,days,departs,arrives,fare,first,last,except", flights)
    write("calendars", "place,kind,first,last", [
        "*,term,2027-08-16,2027-12-17",
        "*,term,2028-01-04,2028-06-16",
        *(f"{code},keep-free,2028-05-01,2028-05-{rng.randrange(10, 20)}" for code in schools),
    ])
    write("beds", "place,lodging,beds,rate,first,last",
          [f"{code},Inn,{rng.randrange(1, 3)},300,{YEAR}" for code in hubs + schools])
    write("specialists", "name,service,home,longest_tour,rest_days,allowance", [
        f"{service} {hub} {at},{service},{hub},21,4,165"
        for service in SERVICES for hub, count in zip(hubs, specialists_per_hub) for at in range(count)
    ])
    write("owed", "place,service,days,visits",
          [f"{code},{service},12,4" for code in schools for service in SERVICES])


def plan(specialists_per_hub, *options, exit_code):
    """Returns the days that each school gets of each service."""
    write_board(specialists_per_hub)
    command = [os.environ["PROGRAM"], "territory", "--effort", "1", *options]
    run = subprocess.run(command, capture_output=True, text=True)
    assert run.returncode == exit_code, (run.returncode, run.stderr)
    days = [int(count) for count in re.findall(r" (\d+) of 12 ", run.stdout)]
    assert len(days) == HUBS * SPOKES_PER_HUB * len(SERVICES)
    return days


def rows(name):
    with open(name) as file:
        return file.readlines()


def travel(lines):
    return [row for row in lines if ",service," not in row]


assert set(plan([1, 1, 1], "--save", "plan.csv", exit_code=0)) == {12}
plan([1, 1, 1], "--keep", "plan.csv", "--from", "2028-01-12", "--save", "again.csv", exit_code=0)
assert rows("again.csv") == rows("plan.csv")

# Each tour is left only its first day of service. The rest are made up, and its travel doesn't change.
whole = rows("plan.csv")
first_days = {row.split(",")[0]: row for row in reversed(whole) if ",service," in row}
with open("thin.csv", "w") as file:
    file.writelines(travel(whole) + list(first_days.values()))
plan([1, 1, 1], "--keep", "thin.csv", "--from", "2027-08-01", "--save", "thin.csv", exit_code=0)
assert [row for row in travel(rows("thin.csv")) if row.split(",")[0] in first_days] == travel(whole)[1:]

# Every tour with a number that ends in 5 is deleted. Its days are made up, and the others stay.
left = [row for row in rows("plan.csv") if not row.split(",")[0].endswith("5")]
with open("plan.csv", "w") as file:
    file.writelines(left)
plan([1, 1, 1], "--keep", "plan.csv", "--from", "2027-10-01", "--save", "plan.csv", exit_code=0)
assert set(left) < set(rows("plan.csv"))

# One specialist for each service can't give it all, but no school should be left with nothing.
assert min(plan([1, 0, 0], exit_code=1)) >= 3
