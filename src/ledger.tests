test "an advance comes off the harvest claim" {
  var ledger = Ledger.new()
  expect ledger.pay(30, at_most: 999) == 30
  expect ledger.pay(30, at_most: 999) == 0
  ledger.enter_claim(50)
  expect ledger.pay(0, at_most: 999) == 20
}

test "a loss that shrinks and grows again isn't paid for again" {
  var ledger = Ledger.new()
  expect ledger.pay(30, at_most: 999) == 30
  expect ledger.pay(5, at_most: 999) == 0
  expect ledger.pay(32, at_most: 999) == 2
}

test "an advance beyond the claim is credited to the next year" {
  var ledger = Ledger.new()
  expect ledger.pay(30, at_most: 999) == 30
  ledger.enter_claim(10)
  expect ledger.credit(0) == 20
  expect ledger.unpaid(25) == 5
}

test "what can't be paid at harvest is still owed" {
  var ledger = Ledger.new()
  ledger.enter_claim(50)
  expect ledger.pay(0, at_most: 20) == 20
  expect ledger.unpaid(4) == 34
}
