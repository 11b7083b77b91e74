import ./helpers { at, march }

test "a deadline counts back from the arrival" {
  penalty = Penalty { percent: 50, days_before: 2, at: at(1, "18:00").time }
  expect penalty.deadline(march(10)) == Deadline { percent: 50, from: at(8, "18:00") }
}

test "a penalty with no days, or more than the calendar has, applies at once" {
  penalty = Penalty { percent: 100, days_before: each(none, 1_000_000, Int.max_value()) }
  expect penalty.deadline(march(10)) == Deadline { percent: 100 }
}

test "a fee starts on the stroke of its deadline" {
  deadlines = [Deadline { percent: 100, from: at(9) }, Deadline { percent: 50, from: at(3) }]
  expect percent_due(deadlines, at(3, "11:59:59.999")) == 0
  expect percent_due(deadlines, at(3, "12:00")) == 50
  expect percent_due(deadlines, at(9)) == 100
}

test "a later deadline with a lower percentage doesn't lower the fee" {
  expect percent_due([Deadline { percent: 80 }, Deadline { percent: 10, from: at(3) }], at(4)) == 80
}

test "a fraction of a cent goes to the guest" {
  expect percent_of(99.99, 50) == 49.99
  expect percent_of(10_000_000_000, 100) == 10_000_000_000
}

test "a first-night step costs nothing where it doesn't apply" {
  applies = each(false, true)
  deadlines = [Deadline { percent: 20 }, Deadline { percent: 100, from: at(3), nights: 1, applies }]
  expect percent_due(deadlines, at(4)) == if applies { 100 } else { 20 }
}

test "a first-night step can't be read without all of its fields" {
  whole = `{"percent":100,"from":"2027-03-09T18:00","nights":1,"applies":false}`
  expect json.encode(json.decode_strict<Deadline>(whole)) == whole
  field = each(`,"from":"2027-03-09T18:00"`, `,"nights":1`, `,"applies":false`)
  expect json.decode_strict<Deadline>(whole.replace(field, "")) fails json.Error { .. }
}

test "a first-night step with no days has a start, which has always passed" {
  penalty = Penalty { percent: 100, days_before: each(none, 1_000_000), nights: 1 }
  expect penalty.deadline(march(10)).from == HotelTime.read("0000-01-01T00:00")
}
