// Spreads a school's new visits through the rest of its year, away from the fixed ones, which are
// those of history and of kept tours.
//
// In a year that's planned whole, each visit is in the middle of an equal part. So this leaves half
// a part on each side of a fixed visit, and makes the parts as wide as they can be.
import ./board { NeedId }
import ./dates { Day, Span }
import ./visits { Visit, spread }

// An open date, and how many others there are between it and the nearest fixed visit.
type Opening { date: Day, clearance: Int }

// `year` is all of a school's open dates, and `stretches` are the unbroken runs of those on which a
// new visit is allowed.
pub fn spread_around(
  need: NeedId,
  days: Int,
  visit_count: Int,
  year: [Day],
  stretches: [List<Day>],
  fixed: [Span],
) -> List<Visit> {
  require 1 <= visit_count <= days, fixed.size > 0

  count = min(visit_count, stretches.sum(dates => dates.size))
  openings = stretches.map(dates => dates.map(date => Opening {
    date,
    clearance: clearance(year, date, fixed),
  }))

  var width = year.size
  while width > 1 and openings.sum(run => clear_dates(run, width).size / width) < count {
    width -= 1
  }

  clear = openings.map(run => clear_dates(run, width))
  var visits = List<Visit>()
  for at, parts in share_out(count, clear.map(dates => dates.size)) {
    if parts == 0 { continue }
    share = days * (visits.size + parts) / count - days * visits.size / count
    for position, visit in spread(need, share, parts, clear[at]) {
      // A visit may come nearer to a fixed one, but that costs more than anywhere in its part.
      window = Span {
        first: if position == 0 { stretches[at][0] } else { visit.window.first },
        last: if position == parts - 1 {
          stretches[at][stretches[at].size - 1]
        } else {
          visit.window.last
        },
      }

      visits.push(Visit { ..visit, window, aim: visit.window })
    }
  }

  visits
}

fn clearance(year: [Day], date: Day, fixed: [Span]) -> Int {
  fixed
      .map(visit => year.count(open => visit.last < open < date or date < open < visit.first))
      .min()
    else panic("some visit is fixed")
}

fn clear_dates(run: [Opening], width: Int) -> List<Day> {
  run.filter(opening => opening.clearance >= width / 2).map(opening => opening.date)
}

// Returns how many parts to make of each stretch. Each goes where it would be the widest.
fn share_out(count: Int, sizes: [Int]) -> List<Int> {
  var parts = List.filled(sizes.size, 0)
  for _ in 0..count {
    widths = List.filled_by(sizes.size, at => F64(sizes[at]) / F64(parts[at] + 1))
    parts[widths.find_max_by(width => width) else panic("there's a date for each part")] += 1
  }

  parts
}
