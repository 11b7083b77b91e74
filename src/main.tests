// The command's own behavior: its arguments, exit codes, saves and printed quote.
import tasks
import server/scenarios { CommandResult, check_concurrent, read_file, run_command, write_file }
import ./command_helpers {
  book_four, book_two, move_to, older_booking, quoted, refused, with_booking, with_sheet,
}
import ./helpers { readme_json }

// Books three nights at Saver, on README.md's sheet with Basic added, which can't be canceled.
// Returns the command that gives up the last of them.
fn shorten_saver() -> Text {
  basic = `
    { "name": "Basic", "first": "2027-03-01", "last": "2027-03-31", "price": 120.00,
      "cancellation": [{ "percent": 100 }] },
    `
  write_file("rates", readme_json.replace(`"rates": [`, `"rates": [` + basic))
  booked = quoted("book 2027-03-10/2027-03-13 --rates rates --at 2027-03-01T09:00 --save saver")
  expect booked.total == 300
  "change 2027-03-10/2027-03-12 --booking saver --rates rates --at 2027-03-02T09:00"
}

test "a saved move carries its fee into a later run" with scenarios {
  with_booking(() => {
    expect run_command("{move_to("2027-06-01/2027-06-03")} --save moved").exit_code == 0
    printed = run_command("cancel --booking moved --at 2027-03-05T10:00 --json").stdout
    canceled = json.decode_strict<Quote>(printed)
    expect (canceled.total, canceled.deposit.forfeited, canceled.refund) == (150, 150, 50)
    expect canceled.reservation.history.map(event => event.action) == [:booked, :changed, :canceled]
  })
}

test "a refusal exits with 1, and saves nothing" with scenarios {
  with_booking(() => {
    expect run_command("{move_to("2027-07-01/2027-07-02")} --save moved")
      == refused(1, "there's no rate for 2027-07-01 in a stay of 1 night")
    expect read_file("moved") is none
  })
}

test "a bad file or argument exits with 2" with scenarios {
  with_booking(() => {
    expect run_command("cancel --booking x --at 2027-03-05T10:00")
      == refused(2, `"x": no such file or folder`)
    expect run_command(move_to("2027-03-12/2027-03-10")).exit_code == 2
    expect run_command(
      "book 2027-03-10/2027-03-14 --rates rates --deposit=-1 --at 2027-03-01T09:00"
    ).exit_code == 2
    write_file("rates", readme_json.replace("150.00", "-1"))
    expect run_command(move_to("2027-03-10/2027-03-12"))
      == refused(2, `rates: "rates[0].price": must be 0 to 10000000000`)
  })
}

test "a sheet's step with a time and no day exits with 2, and saves nothing" with scenarios {
  with_sheet(() => {
    write_file("rates", readme_json.replace(`"days_before": 1, "at"`, `"at"`))
    rule = "a step with `at` needs `days_before`"
    expect run_command("{book_two} --save flex") == refused(2, "rates: \"rates[0]\": {rule}")
    expect read_file("flex") is none
  })
}

test "a named rate that isn't open exits with 1, says why, and saves nothing" with scenarios {
  (asked, reason) = each(
    ("2027-03-10/2027-03-12 --rate Saver", `"Saver" for 2027-03-10 in a stay of 2 nights`),
    ("2027-03-30/2027-04-03 --rate Saver", `"Saver" for 2027-04-01 in a stay of 4 nights`),
    ("2027-03-10/2027-03-14 --rate flex", `"flex" for 2027-03-10 in a stay of 4 nights`),
  )
  with_sheet(() => {
    expect run_command("book {asked} --rates rates --at 2027-03-01T09:00 --save named")
      == refused(1, "there's no rate named {reason}")
    expect read_file("named") is none
  })
}

test "a quote says which repriced nights missed the named rate" with scenarios {
  expected = """
    Night       Outcome   Rate      Was     Now  Cost to cancel
    2027-03-10  repriced  Basic  100.00  120.00  120.00 now
    2027-03-11  repriced  Basic  100.00  120.00  120.00 now
    2027-03-12  dropped   Saver  100.00       -  -
    Not at the rate named "flex": 2027-03-10, 2027-03-11

    Nights           240.00
    """
  with_sheet(() => {
    command = "{shorten_saver()} --rate flex"
    printed = run_command(command)
    expect printed.exit_code == 0 and printed.stdout.starts_with(expected)
    expect quoted(command).total == 240
    lines = run_command("{command} --json").stdout.split_text(`"outcome"`)
    expect lines[1..].map(line => line.contains(`"missed_rate":"flex"`)) == [true, true, false]
    expect not lines[3].contains("missed_rate")
  })
}

test "it says nothing of that if the rate was had, or none was named" with scenarios {
  with_sheet(() => {
    printed = run_command("{shorten_saver()} {each("--rate Flex", "")} {each("--json", "")}")
    expect printed.exit_code == 0
    expect not printed.stdout.contains("missed_rate") and not printed.stdout.contains("Not at")
  })
}

test "a blank --rate exits with 2, and saves nothing" with scenarios {
  with_booking(() => {
    command = each(copy book_four, move_to("2027-03-10/2027-03-15"))
    expect run_command("{command} --rate {each(`""`, `" "`)} --save named")
      == refused(2, "--rate: can't be blank (see --help)")
    expect read_file("named") is none
  })
}

test "a no-show is saved, and closes the reservation" with scenarios {
  with_sheet(() => {
    write_file("older", older_booking)
    missed = quoted("no-show --booking older --at 2027-03-11T02:00 --save missed")
    expect (missed.fee, missed.balance_due) == (300, 100)
    expect read_file("missed")?.contains(`"action": "no_show"`) == true
    expect run_command("{each("cancel", "no-show")} --booking missed --at 2027-03-11T03:00")
      == refused(1, "the reservation has been closed by a no-show")
  })
}

test "a no-show that's refused exits with 1, and says why" with scenarios {
  with_booking(() => {
    expect run_command("no-show --booking booked --at 2027-03-10T23:00")
      == refused(1, "no stay began yesterday: a no-show is recorded the day after arrival")
    _ = quoted(
      "change 2027-03-10/2027-03-13 --booking booked --rates rates --at 2027-03-11T01:00 --save late"
    )
    expect run_command("no-show --booking late --at 2027-03-11T02:00")
      == refused(1, "the reservation was changed after the arrival day, at 2027-03-11T01:00")
  })
}

test "a save never replaces a file" with scenarios {
  with_booking(() => {
    before = read_file("booked")
    expect run_command("{move_to("2027-03-10/2027-03-12")} --save booked")
      == refused(3, `"booked": it already exists`)
    expect read_file("booked") == before
  })
}

test "of two changes that are saved under one name, just one is accepted" with scenarios {
  with_booking(
    () => check_concurrent(
      "{move_to("2027-03-10/2027-03-12")} --save next",
      "cancel --booking booked --at 2027-03-04T10:00 --save next",
    )
  )
}

test "a quote is laid out night by night" with scenarios {
  expected = """
    Night       Outcome   Rate      Was     Now  Cost to cancel
    2027-03-10  repriced  Flex   100.00  150.00  66.66 now, 150.00 from 2027-03-09T18:00
    2027-03-11  dropped   Saver  100.00       -  -
    2027-03-12  kept      Saver  100.00  100.00  50.00 now, 100.00 from 2027-03-09T00:00
    2027-03-13  kept      Saver    0.00  100.00  50.00 now, 100.00 from 2027-03-09T00:00
    2027-03-14  added     Saver       -  100.00  0.00 now, 50.00 from 2027-03-05T00:00, 100.00 from 2027-03-11T00:00

    Offer 4 for 3: lost (0 free nights, was 1)

    Nights            450.00
    Earlier fees        0.00
    Fee charged now     0.00
    Total             450.00
    Difference       +150.00

    Deposit paid      200.00
      applied         200.00
      forfeited         0.00
      refunded          0.00
    Refund due now      0.00
    Balance due       250.00
    """
  with_booking(() => {
    expect run_command(move_to("2027-03-10/2027-03-11 2027-03-12/2027-03-15"))
      == CommandResult { stdout: "{expected}\n" }
  })
}

test "a quote names the offer that makes a night free" with scenarios {
  (stays, verdict) = each(
    ("2027-03-11/2027-03-15", "kept (1 free night"),
    ("2027-03-10/2027-03-18", "earned (2 free nights"),
  )
  with_booking(() => {
    printed = run_command(move_to(stays)).stdout
    expect printed.contains("2027-03-13  kept     Saver, free by 4 for 3")
    expect printed.contains("Offer 4 for 3: {verdict}, was 1)")
  })
}

test "the table keeps earlier fees and refunds apart from this request's" with scenarios {
  expected = """
    Nights              0.00
    Earlier fees       50.00
    Fee charged now   200.00
    Total             250.00
    Difference       -200.00

    Deposit paid      500.00
      applied           0.00
      forfeited       250.00
      refunded        250.00
    Refund due now    200.00
    Balance due         0.00
    """
  with_sheet(() => {
    _ = quoted(
      "book 2027-03-10/2027-03-16 --rates rates --deposit 500 --at 2027-03-01T09:00 --save six"
    )
    five = quoted(
      "change 2027-03-10/2027-03-15 --booking six --rates rates --at 2027-03-04T10:00 --save five"
    )
    expect (five.fee, five.refund) == (50, 50)
    printed = run_command("cancel --booking five --at 2027-03-05T10:00").stdout
    expect printed.ends_with("\n\n{expected}\n")
  })
}
