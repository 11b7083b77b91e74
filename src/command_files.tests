// The command reads reservations that an older version saved, or that a hotel wrote.
import json
import server/scenarios { read_file, run_command, write_file }
import ./command_helpers {
  leave_early, move_to, no_rate_for_two, no_rates, older_booking, quoted, refused, repriced,
  with_booking, with_sheet,
}

// What --save wrote for three nights at Saver, when Flex's step could have an `at` and no
// `days_before`.
const dayless_booking: [u8] = embed "../tests/dayless_booking.json"

test "an older file still opens, and remembers no rates" with scenarios {
  with_sheet(() => {
    write_file("older", older_booking)
    expect run_command(leave_early("older")) == refused(1, no_rate_for_two)
    expect quoted("cancel --booking older --at 2027-03-04T10:00").fee == 150
  })
}

test "a saved night that remembers a step with a time and no day is read as it was" with scenarios {
  with_sheet(() => {
    write_file("dayless", dayless_booking)
    expect quoted("cancel --booking dayless --at 2027-03-02T09:00").total == 0
    write_file("rates", no_rates)
    shortened =
      quoted("change 2027-03-10/2027-03-12 --booking dayless --rates rates --at 2027-03-02T09:00")
    expect shortened.lines[..2].map(line => line.terms[0].fee) == [150, 150]
  })
}

// As README.md says to.
test "a hotel can supply a night's rates for shorter stays" with scenarios {
  supplied = `
    "shorter_rates": [
      { "name": "Walk-in", "price": 160.00, "min_stay": 1,
        "cancellation": [{ "percent": 100, "days_before": 1, "at": "18:00" }] }
    ],
    "min_fee"
    `
  with_sheet(() => {
    write_file("supplied", older_booking.replace(`"min_fee"`, supplied))
    expect repriced(quoted(leave_early("supplied"))) == ["Walk-in 160.00", "Walk-in 160.00"]
  })
}

// As README.md says to.
test "a hotel can supply a night's first-night step, but not part of one" with scenarios {
  with_sheet(() => {
    step = `"from": "2027-03-09T00:00"`
    cancel = "cancel --booking supplied --at 2027-03-10T09:00"
    write_file("supplied", older_booking.replace(step, `"nights": 1, "applies": false, ` + step))
    expect quoted(cancel).fee == 150
    write_file("supplied", older_booking.replace(step, `"nights": 1, ` + step))
    rule = "a step with `nights` or `applies` needs both of them, and `from`"
    expect run_command(cancel)
      == refused(2, "supplied: \"nights.*.rate.deadlines[1], line 17\": {rule}")
  })
}

test "a reservation that contradicts itself exits with 2" with scenarios {
  with_booking(() => {
    saved = read_file("booked") else panic("it was just saved")
    write_file("booked", saved.replace("2027-03-10/2027-03-14", "2027-03-10/2027-03-15"))
    expect run_command("cancel --booking booked --at 2027-03-02T10:00")
      == refused(2, `booked: breaks a rule on "nights" and "history"`)
  })
}

test "a night without its min_fee exits with 2, and saves nothing" with scenarios {
  date = each("2027-06-01", "2027-06-02")
  with_booking(() => {
    _ = quoted("{move_to("2027-06-01/2027-06-03")} --save moved")
    cancel = "cancel --booking moved --at 2027-03-05T10:00"
    expect quoted(cancel).fee == 150

    var supplied = json.decode<json.Tree>(read_file("moved") else panic("it was just saved"))
    expect supplied.remove_at(["nights", date, "min_fee"]) is not none
    write_file("moved", supplied.json())
    expect run_command("{cancel} --save canceled")
      == refused(2, `moved: "nights.*.min_fee": is needed`)
    expect read_file("canceled") is none
  })
}
