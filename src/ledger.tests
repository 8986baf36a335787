test "each liter is counted once" {
  var ledger = Ledger.new(2)
  ledger.load(0, 9000)
  ledger.transfer(0, 1, 4000)
  ledger.deliver(0, 4980)
  ledger.discard(0, 20)
  expect ledger.aboard == [0, 4000]
  expect ledger.totals() == Totals { loaded: 9000, delivered: 4980, discarded: 20, aboard: 4000 }
}

test "no more can come out than is aboard" {
  var ledger = Ledger.new(2)
  ledger.load(0, 10)
  expect ledger.transfer(0, 1, 11) fails :not_enough(10)
  expect ledger.deliver(0, 11) fails :not_enough(10)
  expect ledger.discard(1, 1) fails :not_enough(0)
  expect ledger.aboard == [10, 0]
}

test "a load that would overflow the count is refused" {
  var ledger = Ledger.new(2)
  ledger.load(0, Int.max_value())
  expect ledger.load(1, 1) fails :too_many_to_count
  expect ledger.totals().aboard == Int.max_value()
}

test "a last delivery may read up to 1% low, with nothing rounded" {
  (aboard, lowest) = each((9000, 8910), (199, 198), (200, 198), (100, 99), (99, 99), (1, 1))
  var ledger = Ledger.new(2)
  ledger.load(0, aboard)
  ledger.load(1, 500)
  expect ledger.check_reading(0, lowest - 1) fails :reading_far_off(aboard, lowest - 1)
  ledger.check_reading(0, lowest)
  ledger.deliver(0, aboard)
  ledger.write_off(aboard - lowest)
  expect ledger.aboard == [0, 500]
  expect ledger.totals()
    == Totals { loaded: aboard + 500, delivered: lowest, discarded: aboard - lowest, aboard: 500 }
}

test "a last delivery may read up to 1% high, and no more" {
  var ledger = Ledger.new(2)
  ledger.load(0, 9000)
  ledger.check_reading(0, each(9001, 9090))
  expect ledger.check_reading(0, 9091) fails :reading_far_off(9000, 9091)
  expect ledger.check_reading(1, 1) fails :reading_far_off(0, 1)
  expect ledger.totals() == Totals { loaded: 9000, delivered: 0, discarded: 0, aboard: 9000 }
}

test "a last delivery's reading is judged without overflow" {
  most = Int.max_value()
  var ledger = Ledger.new(2)
  ledger.load(0, most)
  expect ledger.check_reading(0, 1) fails :reading_far_off(most, 1)
  expect ledger.check_reading(1, most) fails :reading_far_off(0, most)
  ledger.check_reading(0, most - most / 100)
  ledger.deliver(0, most)
  ledger.write_off(most / 100)
  expect ledger.totals().discarded == most / 100
}
