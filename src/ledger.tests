test "each liter is counted once" {
  var ledger = Ledger.new(2)
  ledger.load(0, 9000)
  ledger.transfer(0, 1, 4000)
  ledger.deliver(0, 4980)
  ledger.discard(0, 20)
  expect ledger.aboard == [0, 4000]
  expect ledger.totals() == Totals { loaded: 9000, delivered: 4980, discarded: 20, aboard: 4000 }
}

test "no more can come out than is aboard" {
  var ledger = Ledger.new(2)
  ledger.load(0, 10)
  expect ledger.transfer(0, 1, 11) fails :not_enough(10)
  expect ledger.deliver(0, 11) fails :not_enough(10)
  expect ledger.discard(1, 1) fails :not_enough(0)
  expect ledger.aboard == [10, 0]
}

test "a load that would overflow the count is refused" {
  var ledger = Ledger.new(2)
  ledger.load(0, Int.max_value())
  expect ledger.load(1, 1) fails :too_many_to_count
  expect ledger.totals().aboard == Int.max_value()
}
