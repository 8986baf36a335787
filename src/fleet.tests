import ./helpers { at, example_rules, fleet_after }

fn Fleet.add(edit self, event: Event) { @record(Entry { at: Moment.epoch(), event }) }

fn milk(name: Str, liters: Int, into: Str, via: [Text] = []) -> Event {
  :load(Load { name, product: :milk, liters, into, via })
}

// A fleet with 100 liters of the load A in T1-front.
fn loaded_fleet() -> Fleet {
  var fleet = Fleet.new(example_rules())
  fleet.add(milk("A", 100, "T1-front"))
  fleet
}

test "liters are followed through loads, transfers, deliveries and discards" {
  var fleet = loaded_fleet()
  fleet.add(milk("A", 50, "T1-rear", ["P1", "H1"]))
  fleet.add(:transfer(Transfer { liters: 30, source: "T1-front", into: "T1-rear" }))
  fleet.add(:deliver(Delivery { liters: 75, source: "T1-rear", customer: "Mallow" }))
  fleet.add(:discard(Discard { liters: 5, source: "T1-rear" }))
  expect fleet.totals() == Totals { loaded: 150, delivered: 75, discarded: 5, aboard: 70 }
}

test "a last delivery empties its compartment, and what the meter missed is discarded" {
  var fleet = loaded_fleet()
  last = Delivery { liters: 99, source: "T1-front", customer: "Mallow", is_last: true }
  expect fleet.add(:deliver(Delivery { ..last, liters: 98 })) fails :reading_far_off(
    "T1-front",
    100,
    98,
  )
  expect fleet.add(:deliver(Delivery { ..last, liters: 102 })) fails :reading_far_off(
    "T1-front",
    100,
    102,
  )

  var read_high = copy fleet
  read_high.add(:deliver(Delivery { ..last, liters: 101 }))
  expect read_high.totals() == Totals { loaded: 100, delivered: 100, discarded: 0, aboard: 0 }

  fleet.add(:deliver(last))
  fleet.add(:start_wash("T1-front", "full"))
  expect fleet.totals() == Totals { loaded: 100, delivered: 99, discarded: 1, aboard: 0 }
}

test "an entry has to name things that exist, and are of the right kind" {
  var fleet = loaded_fleet()
  expect fleet.add(milk("B", 1, "T9")) fails :unknown_equipment("T9")
  expect fleet.add(milk("B", 1, "H1")) fails :not_a_compartment("H1")
  expect fleet.add(milk("B", 1, "T1-rear", ["T2-rear"])) fails :not_a_pump_or_hose("T2-rear")
  expect fleet.add(:start_wash("H1", "acid")) fails :unknown_wash("acid")
  expect fleet.add(:lab("B", :failed)) fails :unknown_load("B")
}

test "an entry that can't have happened is refused" {
  var fleet = loaded_fleet()
  expect fleet.add(:load(Load {
    name: "A",
    product: :whey,
    liters: 1,
    into: "T1-rear",
  })) fails :other_product("A", :milk)

  expect fleet.add(:transfer(Transfer {
    liters: 1,
    source: "T1-front",
    into: "T1-front",
  })) fails :into_itself("T1-front")

  expect fleet.add(:discard(Discard { liters: 101, source: "T1-front" })) fails :not_enough(
    "T1-front",
    100,
  )
  expect fleet.add(milk("B", Int.max_value(), "T1-rear")) fails :too_many_liters
  expect fleet.add(:start_wash("T1-front", "full")) fails :not_empty("T1-front", 100)
  expect fleet.add(each(Event.end_wash("H1"), Event.abort_wash("H1"))) fails :not_being_washed("H1")
  expect fleet.record(Entry {
    at: Moment.epoch() - 1us,
    event: :lab("A", :passed),
  }) fails :out_of_order(Moment.epoch())
}

test "a blend's breach names the strongest wash that any of its products needed" {
  var fleet = fleet_after("06:00 load W whey 1 into T1-front via H1")
  products: List<Product> = each([:milk, :organic], [:organic, :milk], [:whey, :organic, :cream])
  breach = fleet.wet(fleet.find("H1"), Blend { products: Set.of(products) }, at("07:00"))
  expect breach?.wash == RequiredWash { name: "full", reason: :residue(:whey) }
}
