// Pricing rules, as a clerk meets them through the command and its files.
import json
import server/scenarios { run_command, write_file }
import ./command_helpers {
  book_four, book_two, leave_early, no_rate_for_two, no_rates, quoted, refused, repriced,
  with_booking, with_sheet,
}
import ./helpers { readme_json, terms }
import ./rates { RateSheet }

// A sheet with only Flex, whose step is for so many nights.
fn first_night_rates(nights: Int) -> Text {
  """
    \{"rates": [\{"name": "Flex", "first": "2027-03-01", "last": "2027-06-30", "price": 150.00,
      "cancellation": [\{"percent": 100, "nights": {nights}, "days_before": 1, "at": "18:00"}]}]}
    """
}

test "a guest can leave early on a sheet that has no past nights" with scenarios {
  with_booking(() => {
    left = quoted(leave_early("booked"))
    expect repriced(left) == ["Flex 150.00", "Flex 150.00"]
    expect left.offers.map(offer => offer.is_lost) == [true]
    expect (left.fee, left.total, left.balance_due) == (0, 300, 100)
  })
}

test "a guest who leaves early takes today's rate if there is one" with scenarios {
  with_booking(() => {
    command = leave_early("booked")
    write_file("today", readme_json.replace("150.00", "170.00"))
    left = quoted(command)
    expect repriced(left) == ["Flex 170.00", "Flex 170.00"] and left.total == 340
  })
}

test "a remembered rate's deadlines count from the new arrival" with scenarios {
  with_booking(() => {
    write_file("rates", no_rates)
    shifted =
      quoted("change 2027-03-11/2027-03-13 --booking booked --rates rates --at 2027-03-02T09:00")
    expect repriced(shifted) == ["Flex 150.00", "Flex 150.00"]
    expect (shifted.fee, shifted.total) == (0, 300)
    for line in shifted.lines[1..3] {
      expect terms(line) == ["0.00 from 2027-03-02T09:00", "150.00 from 2027-03-10T18:00"]
    }
  })
}

test "a new night takes no other night's remembered rate" with scenarios {
  with_booking(() => {
    write_file("rates", no_rates)
    expect run_command(
      "change 2027-03-10/2027-03-15 --booking booked --rates rates --at 2027-03-02T09:00"
    ) == refused(1, "there's no rate for 2027-03-14 in a stay of 5 nights")
  })
}

test "a night remembers its rates through one shortening after another" with scenarios {
  march = `"first": "2027-03-01", "last": "2027-03-31"`
  with_sheet(() => {
    write_file(
      "rates",
      """
        \{"rates": [
          \{"name": "Weekly", {march}, "price": 80.00, "min_stay": 7},
          \{"name": "Saver", {march}, "price": 100.00, "min_stay": 3},
          \{"name": "Flex", {march}, "price": 150.00}
        ]}
        """,
    )
    week = quoted("book 2027-03-10/2027-03-17 --rates rates --at 2027-03-01T09:00 --save week")
    expect week.total == 560

    write_file("rates", no_rates)
    four = quoted(
      "change 2027-03-10/2027-03-14 --booking week --rates rates --at 2027-03-02T09:00 --save four"
    )
    expect repriced(four) == List.filled(4, "Saver 100.00") and four.total == 400
    two = quoted("change 2027-03-10/2027-03-12 --booking four --rates rates --at 2027-03-03T09:00")
    expect repriced(two) == ["Flex 150.00", "Flex 150.00"] and two.total == 300
  })
}

test "leaving early is refused if the hotel never had a rate for so short a stay" with scenarios {
  with_sheet(() => {
    var listed = json.decode_strict<RateSheet>(readme_json)
    listed.rates.retain(rate => rate.name != "Flex")
    write_file("rates", json.encode(listed))
    _ = quoted("{book_four} --save saver")
    expect run_command(leave_early("saver")) == refused(1, no_rate_for_two)
  })
}

test "a sheet's step can be for the first night, but not for none" with scenarios {
  with_sheet(() => {
    write_file("rates", first_night_rates(1))
    _ = quoted("{book_four} --save flex")
    expect quoted("cancel --booking flex --at 2027-03-09T18:00").fee == 150
    write_file("rates", first_night_rates(0))
    expect run_command(book_four)
      == refused(2, `rates: "rates[0].cancellation[0].nights": must be at least 1`)
  })
}

test "a step for the arrival day starts at its time" with scenarios {
  with_sheet(() => {
    write_file("rates", readme_json.replace(`"days_before": 1, "at"`, `"days_before": 0, "at"`))
    booked = quoted(book_two)
    expect booked.total == 300
    for line in booked.lines {
      expect terms(line) == ["0.00 from 2027-03-01T09:00", "150.00 from 2027-03-10T18:00"]
    }
  })
}

test "--rate chooses the rate of a booking or a change, for that request alone" with scenarios {
  with_sheet(() => {
    flex = quoted("{book_four} --rate Flex --save flex")
    expect (flex.total, flex.balance_due) == (450, 250)
    extend = "change 2027-03-10/2027-03-15 --booking flex --rates rates --at 2027-03-02T09:00"
    expect (quoted(extend).total, quoted("{extend} --rate Flex").total) == (550, 600)
  })
}
