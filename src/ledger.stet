// Counts the liters in each compartment, and those that have come and gone.

pub type Liters = Int where it >= 0

pub data Totals { loaded: Liters, delivered: Liters, discarded: Liters, aboard: Liters }

pub type Problem =
  | not_enough(Liters)
  | reading_far_off(aboard: Liters, reading: Liters)
  | too_many_to_count

pub type Ledger {
  pub readonly aboard: List<Liters>,  // by compartment
  pub readonly loaded: Liters = 0,
  pub readonly delivered: Liters = 0,
  pub readonly discarded: Liters = 0,
}
  claim @loaded == @delivered + @discarded + @aboard.sum()

pub fn Ledger.new(compartments: Size) -> Ledger {
  claim result.loaded == 0 and result.aboard.size == compartments

  Ledger { aboard: List.filled(compartments, 0) }
}

pub fn Ledger.load(edit self, into: Size, liters: Liters) {
  require into < @aboard.size

  claim fails == (old @loaded + liters > Int.max_value())
  claim if fails { identical(self, old self) }
  claim if succeeds {
    @aboard == (old @aboard).with_item_at(into, old @aboard[into] + liters)
  }

  claim @delivered == old @delivered and @discarded == old @discarded

  // No other count can overflow, since each is a part of this one.
  @loaded = @loaded.checked_add(liters) else fail Problem.too_many_to_count
  @aboard[into] += liters
}

pub fn Ledger.transfer(edit self, source: Size, into: Size, liters: Liters) {
  require source < @aboard.size, into < @aboard.size, source != into

  claim fails == (liters > old @aboard[source])
  claim if fails { identical(self, old self) }
  claim if succeeds {
    @aboard == (old @aboard)
      .with_item_at(source, old @aboard[source] - liters)
      .with_item_at(into, old @aboard[into] + liters)
  }

  claim @delivered == old @delivered and @discarded == old @discarded

  draw(edit @aboard[source], liters)
  @aboard[into] += liters
}

pub fn Ledger.deliver(edit self, source: Size, liters: Liters) {
  require source < @aboard.size

  claim fails == (liters > old @aboard[source])
  claim if fails { identical(self, old self) }
  claim if succeeds {
    @aboard == (old @aboard).with_item_at(source, old @aboard[source] - liters)
  }

  claim @loaded == old @loaded and @discarded == old @discarded

  draw(edit @aboard[source], liters)
  @delivered += liters
}

// Fails unless a plant's reading can stand for all that's in a compartment.
pub fn Ledger.check_reading(self, source: Size, reading: Liters) {
  require source < @aboard.size

  claim succeeds == (99 * @aboard[source] <= 100 * reading <= 101 * @aboard[source])

  // The difference is whole liters, so it's over 1% just if it's over the whole part of that.
  aboard = @aboard[source]
  if (aboard - reading).abs() > aboard / 100 { fail Problem.reading_far_off(aboard, reading) }
}

// Counts some of the liters that were delivered as discarded instead.
pub fn Ledger.write_off(edit self, liters: Liters) {
  require liters <= @delivered

  claim @delivered == old @delivered - liters and @discarded == old @discarded + liters

  @delivered -= liters
  @discarded += liters
}

pub fn Ledger.discard(edit self, source: Size, liters: Liters) {
  require source < @aboard.size

  claim fails == (liters > old @aboard[source])
  claim if fails { identical(self, old self) }
  claim if succeeds {
    @aboard == (old @aboard).with_item_at(source, old @aboard[source] - liters)
  }

  claim @loaded == old @loaded and @delivered == old @delivered

  draw(edit @aboard[source], liters)
  @discarded += liters
}

fn draw(edit aboard: Liters, liters: Liters) {
  if liters > aboard { fail Problem.not_enough(aboard) }
  aboard -= liters
}

pub fn Ledger.totals(self) -> Totals {
  claim result.loaded == result.delivered + result.discarded + result.aboard
  claim result.loaded == @loaded
    and result.delivered == @delivered
    and result.discarded == @discarded

  Totals { loaded: @loaded, delivered: @delivered, discarded: @discarded, aboard: @aboard.sum() }
}
