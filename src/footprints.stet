// What a tour takes up and what it gives. That's all that other tours need to know of one that
// stays as it is, and it can be said of history, which may break any rule.
import ./board { LodgingId, NeedId, SpecialistId }
import ./dates { Day, Span }

pub data ServiceDay { date: Day, need: NeedId }
pub data GuestNight { date: Day, bed: LodgingId }

pub data Footprint {
  number: Int,
  specialist: SpecialistId,
  dates: Span,
  lands_late: Bool,
  service: List<ServiceDay>,  // In order of date.
  nights: List<GuestNight>,
}
