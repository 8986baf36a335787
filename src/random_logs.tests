// Replays generated logs, under generated tables, on the fleet and on the model.
import random
import time
import ./events { Delivery, Discard, Entry, Event, LabResult, Load, Transfer }
import ./fleet { Advice, Fleet, Hold, Release, Released, Status }
import ./helpers { example_rules, lines_about }
import ./model { Model, Verdict }
import ./report
import ./rules { Equipment, Product, Rules, Wash }

const compartments: List<Text> = ["A", "B", "C"]
const pumps_and_hoses: List<Text> = ["P", "H"]

type StepCount = Int where 0 <= it <= 60

type Trial { rng: random.Rng, rules: Rules, fleet: Fleet, model: Model, now: Moment }

fn Trial.new(seed: Int) -> Trial {
  var rng = random.new(seed), table_rules = example_rules()
  table_rules.equipment = compartments.map(name => Equipment { name, kind: :compartment })
    + pumps_and_hoses.map(name => Equipment { name, kind: if name == "P" { :pump } else { :hose } })

  // A lenient table keeps breaches from hiding the other holds.
  strictness = rng.below(4)
  for earlier in 0..4 {
    for later in 0..4 {
      strength = if rng.below(4) < strictness { rng.below(4) } else { 0 }
      table_rules.separations[earlier][later] = strength
    }
  }

  table_rules.after_failure = 1 + rng.below(3)

  // A stronger wash needn't take longer, or last longer.
  if rng.below(3) == 0 {
    table_rules.washes = table_rules.washes.map(wash => Wash {
      name: wash.name,
      takes: 5m * rng.below(10),
      lasts: 1h * (1 + rng.below(24)),
    })
  }

  var trial = Trial {
    rng,
    rules: table_rules,
    fleet: Fleet.new(table_rules),
    model: Model.new(table_rules),
    now: Moment.epoch(),
  }

  for name in compartments + pumps_and_hoses {
    if trial.rng.below(10) > 0 { trial.wash(name, "full") }
  }

  trial
}

fn Trial.pick<T: Copy + Owned>(edit self, choices: [T]) -> T { choices[@rng.below(choices.size)] }

// Now and then, a name is unknown or of the wrong kind.
fn Trial.pick_name(edit self, names: [Text]) -> Text {
  if @rng.below(60) == 0 { @pick<Text>(["A", "H", "typo"]) } else { @pick(names) }
}

// A name that's spent usually gives way to a new one, so that most loads are accepted.
fn Trial.pick_load_name(edit self, wanted: Str) -> Text {
  var name: Text = wanted
  while @model.is_spent(name) and @rng.below(4) > 0 { name.add("+") }
  name
}

// The fleet has to refuse just what the model does.
fn Trial.add(edit self, event: Event, backdated_by: Duration = 0s) {
  entry = Entry { at: @now - backdated_by, event }
  is_possible = @model.add(entry)
  @fleet.record(entry) catch _ {
    expect not is_possible
    return
  }

  expect is_possible
}

fn Trial.wash(edit self, equipment: Str, wash: Str) {
  @add(:start_wash(equipment, wash))
  @now += 45m
  @add(:end_wash(equipment))
}

fn Trial.step(edit self) {
  @now += @pick([0m, 0m, 0m, 0m, 5m, 5m, 20m, 20m, 45m, 1h, 1h, 12h])
  (source, into) = (@pick_name(compartments), @pick_name(compartments))
  anything = @pick_name(compartments + pumps_and_hoses)
  via = List.filled_by(@pick([0, 0, 0, 1, 1, 1, 2, 3]), _ => @pick_name(pumps_and_hoses))
  aboard = @model.liters_in(source)
  liters = @pick([1, 1, max(1, aboard), max(1, aboard), max(1, aboard), max(1, aboard), aboard + 1])
  number = @rng.below(12)
  name: Text = "L{number}"
  product = if @rng.below(20) == 0 { Product.whey } else { Product.all[max(0, number % 6 - 2)] }
  wash = @pick_name(@rules.washes.map(listed => listed.name))
  seal: Text = "{@rng.below(2)}"
  customer: Text = "Customer{@rng.below(3)}"

  match @rng.below(37) {
    0..=5 => {
      load = Load { name: @pick_load_name(name), product, liters: @pick([1, 2, 2, 5]), into, via }
      @add(:load(load))
    }
    6..=8 => @add(:transfer(Transfer { liters, source, into, via }))
    9..=13 => @add(:deliver(Delivery { liters, source, customer, via }))
    14..=15 => @add(:discard(Discard { liters, source, via }))
    16..=19 => @wash(anything, wash)
    20..=21 => @add(:start_wash(anything, wash))
    22..=23 => @add(:end_wash(anything))
    24 => @add(:abort_wash(anything))
    25..=26 => @add(:seal(anything, seal))
    27 => @add(:check_seal(anything, if @rng.below(4) == 0 { none } else { seal }))
    28..=29 => @add(:lab(name, @pick<LabResult>([:passed, :failed])))
    30 => @add(:lab(@pick(@model.failures().keys() + [name]), :overturned))
    31..=35 => {
      loads = @model.loads_in(source).keys() + @model.failures().keys() + [name]
      @add(:release(@pick(loads), "QA{@rng.below(2)}"))
    }
    else => @add(:seal(anything, seal), backdated_by: @pick([1us, 5m]))
  }
}

fn Trial.expect_agreement(self) {
  (status, verdict) = (@fleet.status(@now), @model.verdict())
  suspects = @model.suspect_loads(verdict)
  held = suspects.filter(load => not @model.causes_of(load, verdict).is_empty())
  expect status.holds.map(hold => hold.load) == held
  expect status.released == suspects.filter_map(load => {
    if held.has(load) or @model.compartments_with(load).is_empty() { return none }
    release = @model.last_release(load) else panic("only a release covers a cause")
    Released { load, product: @model.product_of(load), release }
  })

  expect not status.released.any(listed => @model.is_blended_with_failure(listed.load))
  expect status.totals == @model.totals()

  for hold in status.holds {
    expect hold.product == @model.product_of(hold.load)
    expect hold.last_release == @model.last_release(hold.load)
    expect hold.aboard == @model.compartments_with(hold.load)
    expect hold.deliveries == @model.deliveries_of(hold.load)
    @expect_causes(hold, verdict)
  }

  for equipment in status.equipment {
    name = equipment.name
    expect equipment.liters == @model.liters_in(name)
    expect Set.of(equipment.loads) == @model.loads_in(name)
    expect equipment.seal == @model.seal_on(name)
    expect equipment.contaminant == verdict.contaminated.get(name)
    expect equipment.advice.map(advice => advice.product) == Product.all
    for advice in equipment.advice { @expect_advice(name, advice, verdict, suspects) }
  }
}

fn Trial.expect_causes(self, hold: Hold, verdict: Verdict) {
  lines = @model.causes_of(hold.load, verdict)
  expect hold.causes.size == lines.size
  for index, wordings in lines { expect wordings.has(hold.causes[index]) }
}

fn Trial.expect_advice(self, name: Str, advice: Advice, verdict: Verdict, suspects: [Text]) {
  washes = @model.washes_needed(name, advice.product, verdict.contaminated.has(name), @now)
  if advice.wash is some(wash) { expect washes.has(wash) } else { expect washes.is_empty() }

  is_in_the_way = @model.loads_in(name).any(load => {
    not washes.is_empty() or suspects.has(load) or @model.product_of(load) != advice.product
  })

  expect advice.must_empty == is_in_the_way
}

test "the fleet agrees with the model after each entry" {
  set_time_limit(120s)
  var trial = Trial.new(each(0..600))
  for _ in 0..60 {
    trial.step()
    trial.expect_agreement()
  }
}

test "the fleet agrees with the model on every short run of seals and checks" {
  var trial = Trial.new(0)
  trial.wash("A", "full")
  trial.add(:load(Load { name: "L", product: :milk, liters: 9, into: "A" }))
  events: List<Event> = [
    :seal("A", "1"),
    :seal("A", "2"),
    :check_seal("A", "1"),
    :check_seal("A", "2"),
    :deliver(Delivery { liters: 1, source: "A", customer: "Mallow", via: ["H"] }),
  ]

  for _ in 0..5 {
    trial.now += 5m
    trial.add(each(events))
  }

  trial.expect_agreement()
}

test "the fleet and the model refuse the same checks, after every kind of pumping" {
  var trial = Trial.new(0)
  trial.add(:load(Load { name: "L", product: :milk, liters: 9, into: "A" }))
  sealed = each("A", "B", "H")
  trial.add(:seal(sealed, "1"))
  events: List<Event> = [
    :load(Load { name: "M", product: :milk, liters: 1, into: "B", via: ["H"] }),
    :transfer(Transfer { liters: 1, source: "A", into: "B", via: ["H"] }),
    :deliver(Delivery { liters: 9, source: "A", customer: "Mallow", via: ["H"], is_last: true }),
    :discard(Discard { liters: 1, source: "A", via: ["H"] }),
    :seal(sealed, "1"),
    :check_seal(sealed, "1"),
    :start_wash(sealed, "full"),
    :end_wash(sealed),
  ]

  for _ in 0..3 { trial.add(each(events)) }

  trial.add(:check_seal(sealed, none))
  trial.expect_agreement()
}

// A step that's nearly always accepted, among a few loads of milk, so that releases, results and
// contacts meet far more often than they do in `step`.
fn Trial.step_among_releases(edit self) {
  @now += @pick([0m, 5m])
  (source, into) = (@pick(compartments), @pick(compartments))
  via = List.filled_by(@pick([0, 0, 1, 2]), _ => @pick(pumps_and_hoses))
  liters = @pick([1, 1, max(1, @model.liters_in(source))])
  name: Text = "L{@rng.below(5)}"

  match @rng.below(20) {
    0..=3 => @add(:load(Load { name, product: :milk, liters: 5, into, via }))
    4..=6 => @add(:transfer(Transfer { liters, source, into, via }))
    7 => @add(:deliver(Delivery { liters, source, customer: "Mallow", via }))
    8 => @add(:discard(Discard { liters, source, via }))
    9 => @wash(@pick(compartments + pumps_and_hoses), "full")
    10 => @add(:check_seal(@pick(compartments + pumps_and_hoses), none))
    11..=13 => @add(:lab(name, @pick<LabResult>([:failed, :failed, :overturned])))
    else => @add(:release(name, "QA"))
  }
}

test "the fleet agrees with the model on logs that are full of releases" {
  set_time_limit(120s)
  var trial = Trial.new(each(0..300))
  for _ in 0..40 {
    trial.step_among_releases()
    trial.expect_agreement()
  }
}

fn without_load(take status: Status, load: Str) -> Status {
  status.holds.retain(hold => hold.load != load)
  status.released.retain(listed => listed.load != load)
  status
}

test "a release ends its own load's hold, and changes nothing else, then or later" {
  var trial = Trial.new(each(0..200))
  for _ in 0..trial.rng.below(30) { trial.step_among_releases() }

  load: Text = "L{trial.rng.below(5)}"
  var signed = copy trial
  signed.fleet.record(Entry { at: signed.now, event: :release(load, "Aoife") }) catch _ { return }
  expect not signed.fleet.status(signed.now).holds.any(hold => hold.load == load)

  for _ in 0..10 {
    expect without_load(signed.fleet.status(signed.now), load)
      == without_load(trial.fleet.status(trial.now), load)
    signed.step_among_releases()
    trial.step_among_releases()
  }
}

// Fills a compartment far enough that 1% of it is some liters, and carries on for a few steps. Then
// returns a plain delivery of all that it has, if it has any.
fn Trial.fill_for_delivery(edit self) -> Delivery? {
  (source, via) = (@pick(compartments), List.filled_by(@rng.below(3), _ => @pick(pumps_and_hoses)))
  name = @pick_load_name("L{@rng.below(5)}")
  @add(:load(Load { name, product: :milk, liters: @pick([99, 100, 199, 9000]), into: source }))
  for _ in 0..@rng.below(6) {
    if @rng.below(2) == 0 { @step() } else { @step_among_releases() }
  }

  liters = @model.liters_in(source)
  if liters == 0 { none } else { Delivery { liters, source, customer: "Mallow", via } }
}

test "the fleet agrees with the model on last deliveries that read low, right and high" {
  var trial = Trial.new(each(0..150))
  for _ in 0..8 {
    whole = trial.fill_for_delivery() else continue
    margin = whole.liters / 100
    error = trial.pick([-margin - 1, -margin, -margin, -1, 0, 1, margin, margin + 1])
    trial.add(:deliver(Delivery { ..whole, liters: max(1, whole.liters + error), is_last: true }))
    trial.expect_agreement()
  }
}

test "a last delivery differs from a plain one of everything only in the totals, then or later" {
  var plain = Trial.new(each(0..150))
  var metered = copy plain, unseen = 0
  for _ in 0..8 {
    _ = metered.fill_for_delivery()
    whole = plain.fill_for_delivery() else continue
    reading = whole.liters - whole.liters / 100
    plain.add(:deliver(whole))
    metered.add(:deliver(Delivery { ..whole, liters: reading, is_last: true }))
    unseen += whole.liters - reading

    var expected = plain.fleet.status(plain.now)
    expected.totals.delivered -= unseen
    expected.totals.discarded += unseen
    expect metered.fleet.status(metered.now) == expected
  }
}

// Whether a new load would be held if it were pumped into this compartment now.
fn Trial.would_hold(self, compartment: Str, product: Product) -> Bool {
  var fleet = copy @fleet
  load = Load { name: "Next", product, liters: 1, into: compartment }
  fleet.record(Entry { at: @now, event: :load(load) })
  fleet.status(@now).holds.any(hold => hold.load == "Next")
}

// Does as the status says, straight away, and then tries each other wash in place of its one.
fn Trial.expect_advice_works(self, product: Product) {
  for equipment in @fleet.status(@now).equipment[..compartments.size] {
    var emptied = copy self
    (name, advice) = (equipment.name, equipment.advice[Int(product)])
    if advice.must_empty {
      emptied.add(:discard(Discard { liters: equipment.liters, source: name }))
    }

    expect emptied.would_hold(name, product) == (advice.wash is not none)

    advised = @rules.washes.find_where(wash => wash.name == advice.wash?.name) else continue
    for index, wash in @rules.washes {
      var washed = copy emptied
      washed.add(:start_wash(name, wash.name))
      washed.now += wash.takes
      washed.add(:end_wash(name))

      // A stronger wash will do too, unless it takes so long that an even stronger one lapses.
      is_too_slow =
        index > advised and not @model.faults_left(name, product, index + 1, @now).is_empty()
      expect washed.would_hold(name, product) == (index < advised or is_too_slow)
    }
  }
}

test "doing as advised never gets a load held, and a weaker wash does" (
  seed: Int,
  steps: StepCount,
  product: Product,
) {
  var trial = Trial.new(seed)
  for _ in 0..steps { trial.step() }
  trial.expect_advice_works(product)
}

test "advice is right just before a wash lapses, even with another running or a seal broken" {
  var trial = Trial.new(each(0..600))
  for _ in 0..trial.rng.below(30) { trial.step() }

  (name, wash) = (trial.pick(compartments), trial.pick(copy trial.rules.washes))
  liters = trial.model.liters_in(name)
  if liters > 0 { trial.add(:discard(Discard { liters, source: name })) }
  trial.wash(name, wash.name)
  trial.now += wash.lasts - 5m * trial.rng.below(10)
  trial.add(trial.pick<Event>([:start_wash(name, "rinse"), :check_seal(name, none)]))

  for product in Product.all { trial.expect_advice_works(product) }
  trial.expect_agreement()
}

fn release_text(release: Release) -> Text {
  "released by {release.by} at {time.Timestamp.of(release.at).text()}"
}

test "the report gives each held load's causes, and everywhere that it went" {
  var trial = Trial.new(each(0..200))
  for _ in 0..60 { trial.step() }

  status = trial.fleet.status(trial.now)
  printed = report.text(status)
  for hold in status.holds {
    var places = trial.model.deliveries_of(hold.load).map(delivery => {
      Text("delivered to {delivery.customer} at {time.Timestamp.of(delivery.at).text()}")
    })

    aboard = trial.model.compartments_with(hold.load)
    if not aboard.is_empty() { places.push("aboard {aboard.join(", ")}") }
    if places.is_empty() { places.push("all discarded") }
    if trial.model.last_release(hold.load) is some(release) {
      places.insert(0, "last {release_text(release)}")
    }

    expect lines_about(printed, hold)[hold.causes.size..] == places
  }

  listings = status.released.map(listed => {
    Text("  {listed.load} ({listed.product.name}): {release_text(listed.release)}\n")
  })

  expect printed.contains("\n\nReleased\n{listings.join("")}\nAboard\n") == not listings.is_empty()

  for name in compartments {
    liters = trial.model.liters_in(name)
    expect printed.contains("\n  {name}: {liters} L of ") == (liters > 0)
  }
}

test "the report calls just the usable compartments usable, and lists every wash that's needed" {
  var trial = Trial.new(each(0..200))
  for _ in 0..trial.rng.below(60) { trial.step() }

  status = trial.fleet.status(trial.now)
  lines = report.text(status).lines().map(line => Text(copy line))
  for product in Product.all {
    var usable = List<Text>()
    for equipment in status.equipment {
      (name, advice) = (equipment.name, equipment.advice[Int(product)])
      if compartments.has(name) and advice.wash is none and not advice.must_empty {
        usable.push(if trial.model.liters_in(name) > 0 { "{name} (top up)" } else { name })
      }

      steps = lines.filter_map(line => {
        (step, rest) = (try line.strip_prefix("  {name}: ")).cut_text(" before ")
        (loads, _) = (try rest).cut_text(" (")
        if loads == "any load" or loads.contains(product.name) { Text(copy step) } else { none }
      })

      first_step: Text = if advice.must_empty { "empty it, then " } else { "" }
      if advice.wash is some(wash) {
        expect steps == ["{first_step}{wash.name}"]
      } else {
        expect steps.is_empty()
      }
    }

    if usable.is_empty() { usable.push("none") }
    expect lines.has("  {product.name}: {usable.join(", ")}")
  }
}
