// Draws a stay with a letter for each night: a and b have an offer, A and B are free, and . has
// none. Offer A gives every 4th night, and B every 3rd. `fees` has a $ for each night with a fee.
fn awarded(picture: Str, fees: Str = "") -> Text {
  var stay = picture.char_list().map(standing_for)
  award_free_nights(edit stay, List.filled_by(stay.size, i => fees.get(i) == '$'))
  stay.map(letter_for).join("")
}

fn standing_for(letter: Char) -> Standing? {
  match letter {
    'a' | 'A' => Standing { offer: LockedOffer { name: "A", nth: 4 }, is_free: letter == 'A' }
    'b' | 'B' => Standing { offer: LockedOffer { name: "B", nth: 3 }, is_free: letter == 'B' }
    else => none
  }
}

fn letter_for(night: Standing?) -> Text {
  standing = night else return "."
  if standing.is_free { standing.offer.name } else { standing.offer.name.lower_ascii() }
}

test "every nth night with the offer is free" {
  expect awarded("aaa") == "aaa"
  expect awarded("aaaaaaaaa") == "aaaAaaaAa"
  expect awarded(".aaa.a") == ".aaa.A"
  expect awarded("aaabbb") == "aaabbB"
}

test "a free night is lost when the stay is too short for it" {
  expect awarded("aaA") == "aaa"
  expect awarded("aaAaaaA") == "aaAaaaa"
}

test "a free night stays put while the stay is long enough, even with nights that have no offer" {
  expect awarded("aaaaA") == "aaaaA"
  expect awarded("A...") == "A..."
}

test "dropping the free night frees another, if the stay still earns one" {
  expect awarded("aaaa") == "aaaA"
}

test "extending earns another free night" { expect awarded("aaaaAaaa") == "aaaaAaaA" }

test "no night counts toward two free nights" {
  expect awarded("Abbb") == "Abbb"
  expect awarded("A...bbb") == "A...bbB"
}

test "a night with a fee is passed over for another nth night, and then for the latest other" {
  expect awarded("Aaaaaaaa", ".......$") == "AaaAaaaa"
  expect awarded("aaaaaaaa", "...$..$$") == "aaaaAAaa"
  expect awarded("aaaaaaaa", "...$....") == "aaaaaaAA"
}

test "only failing both is an nth night with a fee made free" {
  expect awarded("aaaaa", "$$$$$") == "aaaAa"
  expect awarded("aaaaaaaa", ".$$$$$$$") == "AaaaaaaA"
  expect awarded(".baaaa", "..$$$$") == ".baaaA"
}

table Letter | text: Str {
  paid_a     | "a"
  free_a     | "A"
  paid_b     | "b"
  free_b     | "B"
  plain      | "."
}

test "deciding again changes nothing" (letters: List<Letter>) {
  once = awarded(letters.map(letter => letter.text).join(""))
  expect awarded(once) == once
}
