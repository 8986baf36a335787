import ./helpers { caustic, example_rules, full, rinse }

fn hour(count: Int) -> Moment { Moment.epoch() + 1h * count }

fn Surface.start(edit self, strength: Strength, now: Moment) {
  @start_wash(strength, example_rules().wash(strength), now)
}

// Runs a wash in the hour before `end`.
fn Surface.wash(edit self, strength: Strength, end: Moment) {
  @start(strength, end - 1h)
  expect @end_wash(end) == strength
}

fn Surface.need_for(self, product: Product, now: Moment) -> Need? {
  @need(example_rules(), product, now)
}

// A surface that was given a full wash, and then carried one product, at hour 0.
fn after(product: Product) -> Surface {
  var surface = Surface.new()
  surface.wash(full, hour(0))
  surface.carry(product, hour(0))
  surface
}

test "equipment that the log hasn't washed is fit for nothing" {
  expect Surface.new().need_for(each(Product.all), hour(0))
    == Need { wash: full, reason: :unknown_history }
}

test "the table's wash separates two loads, and a weaker one doesn't, however often it's run" {
  var surface = after(:whey)
  expect surface.need_for(:whey, hour(1)) is none
  surface.wash(rinse, hour(1))
  surface.wash(rinse, hour(2))
  expect surface.need_for(:milk, hour(2)) == Need { wash: caustic, reason: :residue(:whey) }
  surface.wash(each(caustic, full), hour(3))
  expect surface.need_for(:milk, hour(3)) is none
}

test "a load in between doesn't hide an earlier residue" {
  var surface = after(:whey)
  surface.wash(caustic, hour(1))
  surface.carry(:milk, hour(1))
  expect surface.need_for(:organic, hour(2)) == Need { wash: full, reason: :residue(:whey) }
}

test "a wash lapses at the very end of its time, even if the table asks for none" {
  surface = after(:milk)
  expect surface.need_for(:milk, hour(48) - 1us) is none
  expect surface.need_for(:milk, hour(48)) == Need { wash: rinse, reason: :no_wash_in_date }
}

test "a wash that lapsed before any load has to be run again" {
  var surface = after(:whey)
  surface.wash(caustic, hour(1))
  surface.wash(rinse, hour(24))
  expect surface.need_for(:milk, hour(24)) is none
  expect surface.need_for(:milk, hour(25)) == Need { wash: caustic, reason: :residue(:whey) }
}

test "a wash that was in date for the next load has removed the residue for good" {
  var surface = after(:whey)
  surface.wash(caustic, hour(1))
  surface.carry(:milk, hour(2))
  surface.wash(rinse, hour(100))
  expect surface.need_for(:milk, hour(100)) is none
}

test "a load needn't be separated from itself, but still from other products" {
  var surface = after(:cream)
  expect surface.need_for(:cream, hour(1)) == Need { wash: rinse, reason: :residue(:cream) }
  expect surface.need(example_rules(), :cream, hour(1), is_same_load: true) is none
  surface.carry(:whey, hour(1))
  surface.carry(:cream, hour(1))
  expect surface.need(example_rules(), :cream, hour(1), is_same_load: true)?.wash == caustic
}

test "nothing is fit while it's being washed" {
  var surface = after(:milk)
  surface.start(rinse, hour(1))
  expect surface.need_for(:milk, hour(2)) == Need { wash: rinse, reason: :wash_not_finished }
}

type Interruption = aborted | too_short | pumped_through | started_again

test "an interrupted wash clears nothing" {
  var surface = after(:whey)
  surface.start(full, hour(1))
  match each(Interruption.all) {
    :aborted => surface.abort_wash()
    :too_short => expect surface.end_wash(hour(1) + 45m - 1us) == no_wash
    :pumped_through => {
      surface.carry(:whey, hour(1))
      expect surface.end_wash(hour(2)) == no_wash
    }
    :started_again => surface.wash(rinse, hour(3))
  }

  expect surface.need_for(:milk, hour(3)) == Need { wash: caustic, reason: :residue(:whey) }
  expect surface.end_wash(hour(4)) fails NotBeingWashed {}
  expect surface.abort_wash() fails NotBeingWashed {}
}
