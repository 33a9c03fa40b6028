// The guest beds that are free on each night of the season.
import ./board { Board, LodgingId, PlaceId }
import ./dates { Day, Span }
import ./footprints { Footprint }
import ./tours { TourDay }

// The lodgings that can take guests in each place, cheapest first, and the beds left in each.
type Night { open: SideTable<PlaceId, List<LodgingId>>, free_beds: SideTable<LodgingId, Int> }

pub type Beds { first_night: Day, nights: List<Night> }

pub fn Beds.new(board: Board, season: Span) -> Beds {
  nights = List.filled_by(season.day_count(), at => empty_night(board, season.first + at))
  Beds { first_night: season.first, nights }
}

fn empty_night(board: Board, night: Day) -> Night {
  var open = SideTable<PlaceId, List<LodgingId>>.filled(board.places, [])
  var free_beds = SideTable<LodgingId, Int>.filled(board.lodgings, 0)
  for id: LodgingId, lodging in board.lodgings {
    if lodging.nights.has(night) and board.places[lodging.place].welcomes_guests(night) {
      open[lodging.place].push(id)
      open[lodging.place].sort_by(other => board.lodgings[other].rate)
      free_beds[id] = lodging.beds
    }
  }

  Night { open, free_beds }
}

// Returns the cheapest bed that can be booked. There's none next to a date that's kept free.
pub fn Beds.cheapest_free(self, place: PlaceId, night: Day) -> LodgingId? {
  beds = @nights[night - @first_night]
  beds.open[place].first_where(lodging => beds.free_beds[lodging] > 0)
}

pub fn Beds.hold(edit self, days: [TourDay]) { @change_free_beds(days, -1) }

pub fn Beds.release(edit self, days: [TourDay]) { @change_free_beds(days, 1) }

// History may have nights outside the season, when nobody else could want a bed.
pub fn Beds.set_aside(edit self, footprint: Footprint) {
  for night in footprint.nights {
    at = night.date - @first_night
    if 0 <= at < @nights.size { @nights[at].free_beds[night.bed] -= 1 }
  }
}

fn Beds.change_free_beds(edit self, days: [TourDay], change: Int) {
  for day in days {
    if day.bed is some(bed) { @nights[day.date - @first_night].free_beds[bed] += change }
  }
}
