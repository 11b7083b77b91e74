import ./helpers { at, march, stay }

test "a stay has every night but that of its departure" {
  expect stay(0, 3).nights() == [march(0), march(1), march(2)]
  expect stay(0, 3).length() == 3
}

test "a stay over a leap day counts it" {
  expect Stay.read("2028-02-28/2028-03-01").map(leap => leap.length()) == 2
}

test "a stay needs two real dates, in order" {
  text = each(
    "",
    "2027-03-01",
    "2027-03-01/2027-03-01",
    "2027-03-02/2027-03-01",
    "2027-02-29/2027-03-02",
  )
  expect Stay.read(text) is none
}

test "stays and times read back from their text" (any_stay: Stay, any_time: HotelTime) {
  expect Stay.read("{any_stay}") == any_stay
  expect HotelTime.read("{any_time}") == any_time
}

test "a time has no offset, since it's on the hotel's clock" {
  expect "{at(1, "18:00")}" == "2027-03-01T18:00"
  expect HotelTime.read(each("2027-03-01", "2027-03-01T18:00Z", "2027-03-01T18:00+01:00")) is none
}

test "stays that touch are joined, in whatever order they come" {
  expect join_stays([stay(8, 9), stay(3, 5), stay(1, 3)]) == [stay(1, 5), stay(8, 9)]
  expect join_stays([]) == []
}

test "stays can't share a night" {
  expect join_stays([stay(1, 9), stay(4, 5)]) fails Overlap { night: march(4) }
  expect join_stays([stay(1, 2), stay(1, 2)]) fails Overlap { night: march(1) }
}
