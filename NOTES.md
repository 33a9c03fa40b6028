# Notes

## Open questions for the owner
- **Does a date that's kept free rule out changing planes there?** We take it that it doesn't. No
  specialist works there that day, or sleeps there that night or the night before, but one may pass
  through the airport.
- **Does part of a school day count?** We take it that it doesn't. A day counts if the specialist
  slept there the night before, and doesn't fly out before 16:00.
- **When the days that are owed can't all be booked, who goes short?** We share the shortage out,
  and don't favor the communities that are cheaper to reach.

## Rules that must always hold
1. Every tour starts and ends at home, and a specialist is never on two tours at once.
2. Every flight runs on its date, and leaves from where the specialist is, in time to be caught.
3. There's a bed for every night away, and no guest house has more guests than beds.
4. A day counts as service only if the school is open and the specialist is there for it.
5. A date that a community has asked to keep free is never booked.
6. No day that's owed goes missing: it's booked once, or it's reported as short.
