// Short ways for tests to run the real main on a simulated machine.
import json
import server/scenarios { CommandResult, run_command, write_file }
import ./helpers { readme_json }
import ./main
import ./quote { Quote }

// What --save wrote for `book_four`, before nights remembered any rates.
pub const older_booking: [u8] = embed "../tests/older_booking.json"

pub const no_rates = `{"rates": []}`
pub const book_four = "book 2027-03-10/2027-03-14 --rates rates --deposit 200 --at 2027-03-01T09:00"
pub const book_two = "book 2027-03-10/2027-03-12 --rates rates --at 2027-03-01T09:00"
pub const no_rate_for_two = "there's no rate for 2027-03-10 in a stay of 2 nights"

// The machine starts with README.md's sheet in the file `rates`.
pub fn with_sheet(scene: fn()) {
  scenarios.run(main.main, autostart: false, () => {
    write_file("rates", readme_json)
    scene()
  })
}

// It also has four nights from March 10 in the file `booked`.
pub fn with_booking(scene: fn()) {
  with_sheet(() => {
    expect run_command("{book_four} --save booked").exit_code == 0
    scene()
  })
}

pub fn move_to(stays: Str) -> Text {
  "change {stays} --booking booked --rates rates --at 2027-03-04T10:00"
}

// Returns the command that leaves after two nights, when the sheet no longer has them.
pub fn leave_early(booking: Str) -> Text {
  write_file("today", readme_json.replace("2027-03-01", "2027-03-12"))
  "change 2027-03-10/2027-03-12 --booking {booking} --rates today --at 2027-03-12T09:00"
}

pub fn quoted(command: Str) -> Quote {
  ran = run_command("{command} --json")
  expect ran.stderr == ""
  json.decode_strict<Quote>(ran.stdout)
}

pub fn refused(exit_code: u8, message: Str) -> CommandResult {
  CommandResult { exit_code, stderr: "stay: {message}\n" }
}

// The rate and price of each night that lost its booked rate.
pub fn repriced(answer: Quote) -> List<Text> {
  answer.lines
    .filter(line => line.outcome == :repriced)
    .map(line => "{line.rate} {line.price else 0}")
}
