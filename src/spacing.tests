import random
import ./dates { covers }
import ./samples { Sample }

// School is open on days 0 to 89, and a new visit may be on any of them from `first`.
fn around(staying: [Span], days: Int, count: Int, first: Day = 0) -> List<Visit> {
  year = List.filled_by(90, day => day)
  stretches = year[first..]
    .split_where(day => covers(staying, day))
    .filter_map(dates => if dates.is_empty() { none } else { copy dates })
  spread_around(NeedId.at(Sample {}.board().needs, 0), days, count, year, stretches, staying)
}

// Returns the middle of each part, around visits of one day.
fn middles(staying: [Day], count: Int, first: Day = 0) -> List<Day> {
  around(staying.map(day => Span { first: day, last: day }), count, count, first).map(visit => {
    aim = visit.aim else panic("a visit is drawn away from those that stay")
    (aim.first + aim.last + 1) / 2
  })
}

test "new visits fill the holes that are left in an even year" {
  expect middles([15, 75], 1) == [45]
  expect middles([45, 75], 1) == [15]
  expect middles([45], 2) == [15, 75]
  expect middles([15], 2, first: 20) == [45, 75]
}

test "a visit long ago doesn't push the rest of the year later" {
  expect middles([5], 2, first: 50) == [60, 80]
}

test "no day is lost, visits are even, and their dates are free and in order" (seed: u32) {
  var rng = random.new(seed)
  staying = List.filled_by(1 + rng.below(4), _ => {
    first = rng.between(-10, 95)
    Span { first, last: first + rng.below(20) }
  })

  days = 1 + rng.below(30)
  count = 1 + rng.below(days)
  first = rng.below(91)
  free = List.filled_by(90, day => day).filter(day => day >= first and not covers(staying, day))
  visits = around(staying, days, count, first)
  expect visits.size == min(count, free.size)
  expect free.is_empty() or visits.sum(visit => visit.days) == days
  for at, visit in visits {
    expect days / visits.size <= visit.days <= days.ceil_div(visits.size)
    expect free.count(day => visit.window.has(day)) == visit.window.day_count()
    expect at == 0 or visits[at - 1].window.last < visit.window.first
  }
}
