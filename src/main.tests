// These tests run the real main on a simulated machine.
import tasks
import server/scenarios { CommandResult, check_concurrent, read_file, run_command, write_file }
import ./helpers { readme_json, terms }

// What --save wrote for `booked`, before nights remembered any rates.
const older_booking: [u8] = embed "../tests/older_booking.json"

// What it wrote for three nights at Saver, when Flex's step could have an `at` and no
// `days_before`.
const dayless_booking: [u8] = embed "../tests/dayless_booking.json"

// The machine starts with a rate sheet, and with four nights from March 10 in the file `booked`.
fn with_booking(scene: fn()) {
  scenarios.run(main, autostart: false, () => {
    write_file("rates", readme_json)
    booked = run_command(
      "book 2027-03-10/2027-03-14 --rates rates --deposit 200 --at 2027-03-01T09:00 --save booked"
    )
    expect booked.exit_code == 0
    scene()
  })
}

fn move_to(stays: Str) -> Text {
  "change {stays} --booking booked --rates rates --at 2027-03-04T10:00"
}

fn refused(exit_code: u8, message: Str) -> CommandResult {
  CommandResult { exit_code, stderr: "stay: {message}\n" }
}

test "a saved move carries its fee into a later run" with scenarios {
  with_booking(() => {
    expect run_command("{move_to("2027-06-01/2027-06-03")} --save moved").exit_code == 0
    printed = run_command("cancel --booking moved --at 2027-03-05T10:00 --json").stdout
    canceled = json.decode_strict<Quote>(printed)
    expect (canceled.total, canceled.deposit.forfeited, canceled.refund) == (150, 150, 50)
    expect canceled.reservation.history.map(event => event.action) == [:booked, :changed, :canceled]
  })
}

fn quoted(command: Str) -> Quote {
  ran = run_command("{command} --json")
  expect ran.stderr == ""
  json.decode_strict<Quote>(ran.stdout)
}

// The rate and price of each night that lost its booked rate.
fn repriced(answer: Quote) -> List<Text> {
  answer.lines
    .filter(line => line.outcome == :repriced)
    .map(line => "{line.rate} {line.price else 0}")
}

// Leaves after two nights, when the sheet no longer has them.
fn leave_early(booking: Str) -> Text {
  write_file("today", readme_json.replace("2027-03-01", "2027-03-12"))
  "change 2027-03-10/2027-03-12 --booking {booking} --rates today --at 2027-03-12T09:00"
}

test "a guest can leave early on a sheet that has no past nights" with scenarios {
  with_booking(() => {
    left = quoted(leave_early("booked"))
    expect repriced(left) == ["Flex 150.00", "Flex 150.00"]
    expect left.offers.map(offer => offer.is_lost) == [true]
    expect (left.fee, left.total, left.balance_due) == (0, 300, 100)
  })
}

test "a guest who leaves early takes today's rate if there is one" with scenarios {
  with_booking(() => {
    command = leave_early("booked")
    write_file("today", readme_json.replace("150.00", "170.00"))
    left = quoted(command)
    expect repriced(left) == ["Flex 170.00", "Flex 170.00"] and left.total == 340
  })
}

const no_rates = `{"rates": []}`

test "a remembered rate's deadlines count from the new arrival" with scenarios {
  with_booking(() => {
    write_file("rates", no_rates)
    shifted =
      quoted("change 2027-03-11/2027-03-13 --booking booked --rates rates --at 2027-03-02T09:00")
    expect repriced(shifted) == ["Flex 150.00", "Flex 150.00"]
    expect (shifted.fee, shifted.total) == (0, 300)
    for line in shifted.lines[1..3] {
      expect terms(line) == ["0.00 from 2027-03-02T09:00", "150.00 from 2027-03-10T18:00"]
    }
  })
}

test "a new night takes no other night's remembered rate" with scenarios {
  with_booking(() => {
    write_file("rates", no_rates)
    expect run_command(
      "change 2027-03-10/2027-03-15 --booking booked --rates rates --at 2027-03-02T09:00"
    ) == refused(1, "there's no rate for 2027-03-14 in a stay of 5 nights")
  })
}

test "a night remembers its rates through one shortening after another" with scenarios {
  march = `"first": "2027-03-01", "last": "2027-03-31"`
  scenarios.run(main, autostart: false, () => {
    write_file(
      "rates",
      """
        \{"rates": [
          \{"name": "Weekly", {march}, "price": 80.00, "min_stay": 7},
          \{"name": "Saver", {march}, "price": 100.00, "min_stay": 3},
          \{"name": "Flex", {march}, "price": 150.00}
        ]}
        """,
    )
    week = quoted("book 2027-03-10/2027-03-17 --rates rates --at 2027-03-01T09:00 --save week")
    expect week.total == 560

    write_file("rates", no_rates)
    four = quoted(
      "change 2027-03-10/2027-03-14 --booking week --rates rates --at 2027-03-02T09:00 --save four"
    )
    expect repriced(four) == List.filled(4, "Saver 100.00") and four.total == 400
    two = quoted("change 2027-03-10/2027-03-12 --booking four --rates rates --at 2027-03-03T09:00")
    expect repriced(two) == ["Flex 150.00", "Flex 150.00"] and two.total == 300
  })
}

const no_rate_for_two = "there's no rate for 2027-03-10 in a stay of 2 nights"

test "leaving early is refused if the hotel never had a rate for so short a stay" with scenarios {
  with_booking(() => {
    var listed = json.decode_strict<RateSheet>(readme_json)
    listed.rates.retain(rate => rate.name != "Flex")
    write_file("rates", json.encode(listed))
    _ = quoted(
      "book 2027-03-10/2027-03-14 --rates rates --deposit 200 --at 2027-03-01T09:00 --save saver"
    )
    expect run_command(leave_early("saver")) == refused(1, no_rate_for_two)
  })
}

test "an older file still opens, and remembers no rates" with scenarios {
  with_booking(() => {
    write_file("older", older_booking)
    expect run_command(leave_early("older")) == refused(1, no_rate_for_two)
    expect quoted("cancel --booking older --at 2027-03-04T10:00").fee == 150
  })
}

// As README.md says to.
test "a hotel can supply a night's rates for shorter stays" with scenarios {
  supplied = `
    "shorter_rates": [
      { "name": "Walk-in", "price": 160.00, "min_stay": 1,
        "cancellation": [{ "percent": 100, "days_before": 1, "at": "18:00" }] }
    ],
    "min_fee"
    `
  with_booking(() => {
    write_file("supplied", older_booking.replace(`"min_fee"`, supplied))
    expect repriced(quoted(leave_early("supplied"))) == ["Walk-in 160.00", "Walk-in 160.00"]
  })
}

test "a refusal exits with 1, and saves nothing" with scenarios {
  with_booking(() => {
    expect run_command("{move_to("2027-07-01/2027-07-02")} --save moved")
      == refused(1, "there's no rate for 2027-07-01 in a stay of 1 night")
    expect read_file("moved") is none
  })
}

test "a bad file or argument exits with 2" with scenarios {
  with_booking(() => {
    expect run_command("cancel --booking x --at 2027-03-05T10:00")
      == refused(2, `"x": no such file or folder`)
    expect run_command(move_to("2027-03-12/2027-03-10")).exit_code == 2
    expect run_command(
      "book 2027-03-10/2027-03-14 --rates rates --deposit=-1 --at 2027-03-01T09:00"
    ).exit_code == 2
    write_file("rates", readme_json.replace("150.00", "-1"))
    expect run_command(move_to("2027-03-10/2027-03-12"))
      == refused(2, `rates: "rates[0].price": must be 0 to 10000000000`)
  })
}

// A sheet with only Flex, whose step is for so many nights.
fn first_night_rates(nights: Int) -> Text {
  """
    \{"rates": [\{"name": "Flex", "first": "2027-03-01", "last": "2027-06-30", "price": 150.00,
      "cancellation": [\{"percent": 100, "nights": {nights}, "days_before": 1, "at": "18:00"}]}]}
    """
}

const book_four = "book 2027-03-10/2027-03-14 --rates rates --deposit 200 --at 2027-03-01T09:00"

test "a sheet's step can be for the first night, but not for none" with scenarios {
  with_booking(() => {
    write_file("rates", first_night_rates(1))
    _ = quoted("{book_four} --save flex")
    expect quoted("cancel --booking flex --at 2027-03-09T18:00").fee == 150
    write_file("rates", first_night_rates(0))
    expect run_command(book_four)
      == refused(2, `rates: "rates[0].cancellation[0].nights": must be at least 1`)
  })
}

const book_two = "book 2027-03-10/2027-03-12 --rates rates --at 2027-03-01T09:00"

test "a sheet's step with a time and no day exits with 2, and saves nothing" with scenarios {
  with_booking(() => {
    write_file("rates", readme_json.replace(`"days_before": 1, "at"`, `"at"`))
    rule = "a step with `at` needs `days_before`"
    expect run_command("{book_two} --save flex") == refused(2, "rates: \"rates[0]\": {rule}")
    expect read_file("flex") is none
  })
}

test "a step for the arrival day starts at its time" with scenarios {
  with_booking(() => {
    write_file("rates", readme_json.replace(`"days_before": 1, "at"`, `"days_before": 0, "at"`))
    booked = quoted(book_two)
    expect booked.total == 300
    for line in booked.lines {
      expect terms(line) == ["0.00 from 2027-03-01T09:00", "150.00 from 2027-03-10T18:00"]
    }
  })
}

test "a saved night that remembers a step with a time and no day is read as it was" with scenarios {
  with_booking(() => {
    write_file("dayless", dayless_booking)
    expect quoted("cancel --booking dayless --at 2027-03-02T09:00").total == 0
    write_file("rates", no_rates)
    shortened =
      quoted("change 2027-03-10/2027-03-12 --booking dayless --rates rates --at 2027-03-02T09:00")
    expect shortened.lines[..2].map(line => line.terms[0].fee) == [150, 150]
  })
}

// As README.md says to.
test "a hotel can supply a night's first-night step, but not part of one" with scenarios {
  with_booking(() => {
    step = `"from": "2027-03-09T00:00"`
    cancel = "cancel --booking supplied --at 2027-03-10T09:00"
    write_file("supplied", older_booking.replace(step, `"nights": 1, "applies": false, ` + step))
    expect quoted(cancel).fee == 150
    write_file("supplied", older_booking.replace(step, `"nights": 1, ` + step))
    rule = "a step with `nights` or `applies` needs both of them, and `from`"
    expect run_command(cancel)
      == refused(2, "supplied: \"nights.*.rate.deadlines[1], line 17\": {rule}")
  })
}

test "--rate chooses the rate of a booking or a change, for that request alone" with scenarios {
  with_booking(() => {
    flex = quoted("{book_four} --rate Flex --save flex")
    expect (flex.total, flex.balance_due) == (450, 250)
    extend = "change 2027-03-10/2027-03-15 --booking flex --rates rates --at 2027-03-02T09:00"
    expect (quoted(extend).total, quoted("{extend} --rate Flex").total) == (550, 600)
  })
}

test "a named rate that isn't open exits with 1, says why, and saves nothing" with scenarios {
  (asked, reason) = each(
    ("2027-03-10/2027-03-12 --rate Saver", `"Saver" for 2027-03-10 in a stay of 2 nights`),
    ("2027-03-30/2027-04-03 --rate Saver", `"Saver" for 2027-04-01 in a stay of 4 nights`),
    ("2027-03-10/2027-03-14 --rate flex", `"flex" for 2027-03-10 in a stay of 4 nights`),
  )
  with_booking(() => {
    expect run_command("book {asked} --rates rates --at 2027-03-01T09:00 --save named")
      == refused(1, "there's no rate named {reason}")
    expect read_file("named") is none
  })
}

// Books three nights at Saver, on README.md's sheet with Basic added, which can't be canceled.
// Returns the command that gives up the last of them.
fn shorten_saver() -> Text {
  basic = `
    { "name": "Basic", "first": "2027-03-01", "last": "2027-03-31", "price": 120.00,
      "cancellation": [{ "percent": 100 }] },
    `
  write_file("rates", readme_json.replace(`"rates": [`, `"rates": [` + basic))
  booked = quoted("book 2027-03-10/2027-03-13 --rates rates --at 2027-03-01T09:00 --save saver")
  expect booked.total == 300
  "change 2027-03-10/2027-03-12 --booking saver --rates rates --at 2027-03-02T09:00"
}

test "a quote says which repriced nights missed the named rate" with scenarios {
  expected = """
    Night       Outcome   Rate      Was     Now  Cost to cancel
    2027-03-10  repriced  Basic  100.00  120.00  120.00 now
    2027-03-11  repriced  Basic  100.00  120.00  120.00 now
    2027-03-12  dropped   Saver  100.00       -  -
    Not at the rate named "flex": 2027-03-10, 2027-03-11

    Nights           240.00
    """
  with_booking(() => {
    command = "{shorten_saver()} --rate flex"
    printed = run_command(command)
    expect printed.exit_code == 0 and printed.stdout.starts_with(expected)
    expect quoted(command).total == 240
    lines = run_command("{command} --json").stdout.split_text(`"outcome"`)
    expect lines[1..].map(line => line.contains(`"missed_rate":"flex"`)) == [true, true, false]
    expect not lines[3].contains("missed_rate")
  })
}

test "it says nothing of that if the rate was had, or none was named" with scenarios {
  with_booking(() => {
    printed = run_command("{shorten_saver()} {each("--rate Flex", "")} {each("--json", "")}")
    expect printed.exit_code == 0
    expect not printed.stdout.contains("missed_rate") and not printed.stdout.contains("Not at")
  })
}

test "a blank --rate exits with 2, and saves nothing" with scenarios {
  with_booking(() => {
    command = each(copy book_four, move_to("2027-03-10/2027-03-15"))
    expect run_command("{command} --rate {each(`""`, `" "`)} --save named")
      == refused(2, "--rate: can't be blank (see --help)")
    expect read_file("named") is none
  })
}

test "a no-show is saved, and closes the reservation" with scenarios {
  with_booking(() => {
    write_file("older", older_booking)
    missed = quoted("no-show --booking older --at 2027-03-11T02:00 --save missed")
    expect (missed.fee, missed.balance_due) == (300, 100)
    expect read_file("missed")?.contains(`"action": "no_show"`) == true
    expect run_command("{each("cancel", "no-show")} --booking missed --at 2027-03-11T03:00")
      == refused(1, "the reservation has been closed by a no-show")
  })
}

test "a no-show that's refused exits with 1, and says why" with scenarios {
  with_booking(() => {
    expect run_command("no-show --booking booked --at 2027-03-10T23:00")
      == refused(1, "no stay began yesterday: a no-show is recorded the day after arrival")
    _ = quoted(
      "change 2027-03-10/2027-03-13 --booking booked --rates rates --at 2027-03-11T01:00 --save late"
    )
    expect run_command("no-show --booking late --at 2027-03-11T02:00")
      == refused(1, "the reservation was changed after the arrival day, at 2027-03-11T01:00")
  })
}

test "a reservation that contradicts itself exits with 2" with scenarios {
  with_booking(() => {
    saved = read_file("booked") else panic("it was just saved")
    write_file("booked", saved.replace("2027-03-10/2027-03-14", "2027-03-10/2027-03-15"))
    expect run_command("cancel --booking booked --at 2027-03-02T10:00")
      == refused(2, `booked: breaks a rule on "nights" and "history"`)
  })
}

test "a night without its min_fee exits with 2, and saves nothing" with scenarios {
  date = each("2027-06-01", "2027-06-02")
  with_booking(() => {
    _ = quoted("{move_to("2027-06-01/2027-06-03")} --save moved")
    cancel = "cancel --booking moved --at 2027-03-05T10:00"
    expect quoted(cancel).fee == 150

    var supplied = json.decode<json.Tree>(read_file("moved") else panic("it was just saved"))
    expect supplied.remove_at(["nights", date, "min_fee"]) is not none
    write_file("moved", supplied.json())
    expect run_command("{cancel} --save canceled")
      == refused(2, `moved: "nights.*.min_fee": is needed`)
    expect read_file("canceled") is none
  })
}

test "a save never replaces a file" with scenarios {
  with_booking(() => {
    before = read_file("booked")
    expect run_command("{move_to("2027-03-10/2027-03-12")} --save booked")
      == refused(3, `"booked": it already exists`)
    expect read_file("booked") == before
  })
}

test "of two changes that are saved under one name, just one is accepted" with scenarios {
  with_booking(
    () => check_concurrent(
      "{move_to("2027-03-10/2027-03-12")} --save next",
      "cancel --booking booked --at 2027-03-04T10:00 --save next",
    )
  )
}

test "a quote is laid out night by night" with scenarios {
  expected = """
    Night       Outcome   Rate      Was     Now  Cost to cancel
    2027-03-10  repriced  Flex   100.00  150.00  66.66 now, 150.00 from 2027-03-09T18:00
    2027-03-11  dropped   Saver  100.00       -  -
    2027-03-12  kept      Saver  100.00  100.00  50.00 now, 100.00 from 2027-03-09T00:00
    2027-03-13  kept      Saver    0.00  100.00  50.00 now, 100.00 from 2027-03-09T00:00
    2027-03-14  added     Saver       -  100.00  0.00 now, 50.00 from 2027-03-05T00:00, 100.00 from 2027-03-11T00:00

    Offer 4 for 3: lost (0 free nights, was 1)

    Nights            450.00
    Earlier fees        0.00
    Fee charged now     0.00
    Total             450.00
    Difference       +150.00

    Deposit paid      200.00
      applied         200.00
      forfeited         0.00
      refunded          0.00
    Refund due now      0.00
    Balance due       250.00
    """
  with_booking(() => {
    expect run_command(move_to("2027-03-10/2027-03-11 2027-03-12/2027-03-15"))
      == CommandResult { stdout: "{expected}\n" }
  })
}

test "a quote names the offer that makes a night free" with scenarios {
  (stays, verdict) = each(
    ("2027-03-11/2027-03-15", "kept (1 free night"),
    ("2027-03-10/2027-03-18", "earned (2 free nights"),
  )
  with_booking(() => {
    printed = run_command(move_to(stays)).stdout
    expect printed.contains("2027-03-13  kept     Saver, free by 4 for 3")
    expect printed.contains("Offer 4 for 3: {verdict}, was 1)")
  })
}

test "the table keeps earlier fees and refunds apart from this request's" with scenarios {
  expected = """
    Nights              0.00
    Earlier fees       50.00
    Fee charged now   200.00
    Total             250.00
    Difference       -200.00

    Deposit paid      500.00
      applied           0.00
      forfeited       250.00
      refunded        250.00
    Refund due now    200.00
    Balance due         0.00
    """
  with_booking(() => {
    _ = quoted(
      "book 2027-03-10/2027-03-16 --rates rates --deposit 500 --at 2027-03-01T09:00 --save six"
    )
    five = quoted(
      "change 2027-03-10/2027-03-15 --booking six --rates rates --at 2027-03-04T10:00 --save five"
    )
    expect (five.fee, five.refund) == (50, 50)
    printed = run_command("cancel --booking five --at 2027-03-05T10:00").stdout
    expect printed.ends_with("\n\n{expected}\n")
  })
}
