// All that goes into pricing a booking or a change, besides the stays that are wanted.
import ./calendar { HotelTime }
import ./first_nights { ChargesToCome }
import ./nights { Nights }
import ./rates { Name, RateSheet }

// It only borrows the nights and the sheet, which can be large. Spec functions take just the fields
// that they read, so that a proof can see what a rule doesn't depend on.
pub data Request {
  booked: read Nights,     // what the guest holds, which is nothing for a booking
  to_come: ChargesToCome,  // the first-night charges of `booked` that haven't started
  sheet: read RateSheet,
  now: HotelTime,
  choice: Name?,  // the rate that the guest named
}
