// Draws random rules and logs, for the tests in other files. Each entry goes to both the fleet and
// the model, and the next is drawn from what the model has aboard.
import random
import ./events { Delivery, Discard, Entry, Event, LabResult, Load, Transfer }
import ./fleet { Fleet }
import ./helpers { example_rules }
import ./model { Model }
import ./rules { Equipment, Product, Rules, Wash }

pub const compartments: List<Text> = ["A", "B", "C"]
const pumps_and_hoses: List<Text> = ["P", "H"]

pub data Trial { rng: random.Rng, rules: Rules, fleet: Fleet, model: Model, now: Moment }

pub fn Trial.new(seed: Int) -> Trial {
  var rng = random.new(seed), table_rules = example_rules()
  table_rules.equipment = compartments.map(name => Equipment { name, kind: :compartment })
    + pumps_and_hoses.map(name => Equipment { name, kind: if name == "P" { :pump } else { :hose } })

  // A lenient table keeps breaches from hiding the other holds.
  strictness = rng.below(4)
  for earlier in 0..4 {
    for later in 0..4 {
      strength = if rng.below(4) < strictness { rng.below(4) } else { 0 }
      table_rules.separations[earlier][later] = strength
    }
  }

  table_rules.after_failure = 1 + rng.below(3)

  // A stronger wash needn't take longer, or last longer.
  if rng.below(3) == 0 {
    table_rules.washes = table_rules.washes.map(wash => Wash {
      name: wash.name,
      takes: 5m * rng.below(10),
      lasts: 1h * (1 + rng.below(24)),
    })
  }

  var trial = Trial {
    rng,
    rules: table_rules,
    fleet: Fleet.new(table_rules),
    model: Model.new(table_rules),
    now: Moment.epoch(),
  }

  for name in compartments + pumps_and_hoses {
    if trial.rng.below(10) > 0 { trial.wash(name, "full") }
  }

  trial
}

pub fn Trial.pick<T: Copy + Owned>(edit self, choices: [T]) -> T {
  choices[@rng.below(choices.size)]
}

// Now and then, a name is unknown or of the wrong kind.
fn Trial.pick_name(edit self, names: [Text]) -> Text {
  if @rng.below(60) == 0 { @pick<Text>(["A", "H", "typo"]) } else { @pick(names) }
}

// A name that's spent usually gives way to a new one, so that most loads are accepted.
fn Trial.pick_load_name(edit self, wanted: Str) -> Text {
  var name: Text = wanted
  while @model.is_spent(name) and @rng.below(4) > 0 { name.add("+") }
  name
}

// The fleet has to refuse just what the model does.
pub fn Trial.add(edit self, event: Event, backdated_by: Duration = 0s) {
  entry = Entry { at: @now - backdated_by, event }
  is_accepted = @model.add(entry)
  @fleet.record(entry) catch _ {
    expect not is_accepted
    return
  }

  expect is_accepted
}

pub fn Trial.wash(edit self, equipment: Str, wash: Str) {
  @add(:start_wash(equipment, wash))
  @now += 45m
  @add(:end_wash(equipment))
}

pub fn Trial.step(edit self) {
  @now += @pick([0m, 0m, 0m, 0m, 5m, 5m, 20m, 20m, 45m, 1h, 1h, 12h])
  (source, into) = (@pick_name(compartments), @pick_name(compartments))
  anything = @pick_name(compartments + pumps_and_hoses)
  via = List.filled_by(@pick([0, 0, 0, 1, 1, 1, 2, 3]), _ => @pick_name(pumps_and_hoses))
  aboard = @model.liters_in(source)
  liters = @pick([1, 1, max(1, aboard), max(1, aboard), max(1, aboard), max(1, aboard), aboard + 1])
  number = @rng.below(12)
  name: Text = "L{number}"
  product = if @rng.below(20) == 0 { Product.whey } else { Product.all[max(0, number % 6 - 2)] }
  wash = @pick_name(@rules.washes.map(listed => listed.name))
  seal: Text = "{@rng.below(2)}"
  customer: Text = "Customer{@rng.below(3)}"

  match @rng.below(37) {
    0..=5 => {
      load = Load { name: @pick_load_name(name), product, liters: @pick([1, 2, 2, 5]), into, via }
      @add(:load(load))
    }
    6..=8 => @add(:transfer(Transfer { liters, source, into, via }))
    9..=13 => @add(:deliver(Delivery { liters, source, customer, via }))
    14..=15 => @add(:discard(Discard { liters, source, via }))
    16..=19 => @wash(anything, wash)
    20..=21 => @add(:start_wash(anything, wash))
    22..=23 => @add(:end_wash(anything))
    24 => @add(:abort_wash(anything))
    25..=26 => @add(:seal(anything, seal))
    27 => @add(:check_seal(anything, if @rng.below(4) == 0 { none } else { seal }))
    28..=29 => @add(:lab(name, @pick<LabResult>([:passed, :failed])))
    30 => @add(:lab(@pick(@model.failures().keys() + [name]), :overturned))
    31..=35 => {
      loads = @model.loads_in(source).keys() + @model.failures().keys() + [name]
      @add(:release(@pick(loads), "QA{@rng.below(2)}"))
    }
    else => @add(:seal(anything, seal), backdated_by: @pick([1us, 5m]))
  }
}

// A step that's nearly always accepted, among a few loads of milk, so that releases, results and
// contacts meet far more often than they do in `step`.
pub fn Trial.step_among_releases(edit self) {
  @now += @pick([0m, 5m])
  (source, into) = (@pick(compartments), @pick(compartments))
  via = List.filled_by(@pick([0, 0, 1, 2]), _ => @pick(pumps_and_hoses))
  liters = @pick([1, 1, max(1, @model.liters_in(source))])
  name: Text = "L{@rng.below(5)}"

  match @rng.below(20) {
    0..=3 => @add(:load(Load { name, product: :milk, liters: 5, into, via }))
    4..=6 => @add(:transfer(Transfer { liters, source, into, via }))
    7 => @add(:deliver(Delivery { liters, source, customer: "Mallow", via }))
    8 => @add(:discard(Discard { liters, source, via }))
    9 => @wash(@pick(compartments + pumps_and_hoses), "full")
    10 => @add(:check_seal(@pick(compartments + pumps_and_hoses), none))
    11..=13 => @add(:lab(name, @pick<LabResult>([:failed, :failed, :overturned])))
    else => @add(:release(name, "QA"))
  }
}

// Fills a compartment far enough that 1% of it is some liters, and carries on for a few steps. Then
// returns a plain delivery of all that it has, if it has any.
pub fn Trial.fill_for_delivery(edit self) -> Delivery? {
  (source, via) = (@pick(compartments), List.filled_by(@rng.below(3), _ => @pick(pumps_and_hoses)))
  name = @pick_load_name("L{@rng.below(5)}")
  @add(:load(Load { name, product: :milk, liters: @pick([99, 100, 199, 9000]), into: source }))
  for _ in 0..@rng.below(6) {
    if @rng.below(2) == 0 { @step() } else { @step_among_releases() }
  }

  liters = @model.liters_in(source)
  if liters == 0 { none } else { Delivery { liters, source, customer: "Mallow", via } }
}
