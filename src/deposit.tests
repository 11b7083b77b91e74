fn parts(deposit: Deposit) -> (Amount, Amount, Amount) {
  (deposit.applied, deposit.forfeited, deposit.refunded)
}

test "a deposit pays fees first, then nights, and the rest goes back" {
  expect parts(Deposit(200).settle(fees: 250, price: 100)) == (0, 200, 0)
  expect parts(Deposit(200).settle(fees: 50, price: 500)) == (150, 50, 0)
  expect parts(Deposit(200).settle(fees: 50, price: 100)) == (100, 50, 50)
}

test "what has been refunded can't be applied when the price goes back up" {
  expect parts(Deposit(200).settle(0, 120).settle(0, 500)) == (120, 0, 80)
}

test "a saved deposit whose parts don't add up is refused" {
  saved = json.encode(Deposit(200))
  expect json.decode<Deposit>(saved) == Deposit(200)
  expect json.decode<Deposit>(
    saved.replace(`"refunded":0.00`, `"refunded":0.01`)
  ) fails json.Error { .. }
}
