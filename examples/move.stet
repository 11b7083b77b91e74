// Books a stay, moves it after its first deadline, and then cancels it.
import hotel_stay { HotelTime, RateSheet, Stay }
import json

const rate_sheet: [u8] = embed "rates.json"

fn stay(text: Str) -> Stay { Stay.read(text) else panic("{text} isn't a stay") }
fn at(text: Str) -> HotelTime { HotelTime.read(text) else panic("{text} isn't a time") }

fn main() {
  sheet = json.decode_strict<RateSheet>(rate_sheet)
  booked = hotel_stay.book([stay("2027-03-10/2027-03-14")], 200, sheet, at("2027-03-01T09:00"))
  june = [stay("2027-06-01/2027-06-03")]
  moved = hotel_stay.change(booked.reservation, june, sheet, at("2027-03-04T10:00"))
  canceled = hotel_stay.cancel(moved.reservation, at("2027-03-05T10:00"))
  Console.print("The fee is {canceled.fee}, and {canceled.refund} of the deposit goes back.")
}
