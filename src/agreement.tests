// Compares the fleet's whole status with the model's, on generated logs.
import ./events { Delivery, Discard, Event, Load, Transfer }
import ./fleet { Advice, Hold, Released }
import ./model { Verdict }
import ./random_logs { Trial }
import ./rules { Product }

pub fn expect_agreement(trial: Trial) {
  (status, verdict) = (trial.fleet.status(trial.now), trial.model.verdict())
  suspects = trial.model.suspect_loads(verdict)
  held = suspects.filter(load => not trial.model.causes_of(load, verdict).is_empty())
  expect status.holds.map(hold => hold.load) == held
  expect status.released == suspects.filter_map(load => {
    if held.has(load) or trial.model.compartments_with(load).is_empty() { return none }
    release = trial.model.last_release(load) else panic("only a release covers a cause")
    Released { load, product: trial.model.product_of(load), release }
  })

  expect not status.released.any(listed => trial.model.is_blended_with_failure(listed.load))
  expect status.totals == trial.model.totals()

  for hold in status.holds {
    expect hold.product == trial.model.product_of(hold.load)
    expect hold.last_release == trial.model.last_release(hold.load)
    expect hold.aboard == trial.model.compartments_with(hold.load)
    expect hold.deliveries == trial.model.deliveries_of(hold.load)
    expect_causes(trial, hold, verdict)
  }

  for equipment in status.equipment {
    name = equipment.name
    expect equipment.liters == trial.model.liters_in(name)
    expect Set.of(equipment.loads) == trial.model.loads_in(name)
    expect equipment.seal == trial.model.seal_on(name)
    expect equipment.contaminant == verdict.contaminated.get(name)
    expect equipment.advice.map(advice => advice.product) == Product.all
    for advice in equipment.advice { expect_advice(trial, name, advice, verdict, suspects) }
  }
}

fn expect_causes(trial: Trial, hold: Hold, verdict: Verdict) {
  lines = trial.model.causes_of(hold.load, verdict)
  expect hold.causes.size == lines.size
  for index, wordings in lines { expect wordings.has(hold.causes[index]) }
}

fn expect_advice(trial: Trial, name: Str, advice: Advice, verdict: Verdict, suspects: [Text]) {
  washes =
    trial.model.washes_needed(name, advice.product, verdict.contaminated.has(name), trial.now)
  if advice.wash is some(wash) { expect washes.has(wash) } else { expect washes.is_empty() }

  is_in_the_way = trial.model.loads_in(name).any(load => {
    not washes.is_empty() or suspects.has(load) or trial.model.product_of(load) != advice.product
  })

  expect advice.must_empty == is_in_the_way
}

test "the fleet agrees with the model after each entry" {
  set_time_limit(120s)
  var trial = Trial.new(each(0..600))
  for _ in 0..60 {
    trial.step()
    expect_agreement(trial)
  }
}

test "the fleet agrees with the model on logs that are full of releases" {
  set_time_limit(120s)
  var trial = Trial.new(each(0..300))
  for _ in 0..40 {
    trial.step_among_releases()
    expect_agreement(trial)
  }
}

test "the fleet agrees with the model on last deliveries that read low, right and high" {
  var trial = Trial.new(each(0..150))
  for _ in 0..8 {
    whole = trial.fill_for_delivery() else continue
    margin = whole.liters / 100
    error = trial.pick([-margin - 1, -margin, -margin, -1, 0, 1, margin, margin + 1])
    trial.add(:deliver(Delivery { ..whole, liters: max(1, whole.liters + error), is_last: true }))
    expect_agreement(trial)
  }
}

test "the fleet agrees with the model on every short run of seals and checks" {
  var trial = Trial.new(0)
  trial.wash("A", "full")
  trial.add(:load(Load { name: "L", product: :milk, liters: 9, into: "A" }))
  events: List<Event> = [
    :seal("A", "1"),
    :seal("A", "2"),
    :check_seal("A", "1"),
    :check_seal("A", "2"),
    :deliver(Delivery { liters: 1, source: "A", customer: "Mallow", via: ["H"] }),
  ]

  for _ in 0..5 {
    trial.now += 5m
    trial.add(each(events))
  }

  expect_agreement(trial)
}

test "the fleet and the model refuse the same checks, after every kind of pumping" {
  var trial = Trial.new(0)
  trial.add(:load(Load { name: "L", product: :milk, liters: 9, into: "A" }))
  sealed = each("A", "B", "H")
  trial.add(:seal(sealed, "1"))
  events: List<Event> = [
    :load(Load { name: "M", product: :milk, liters: 1, into: "B", via: ["H"] }),
    :transfer(Transfer { liters: 1, source: "A", into: "B", via: ["H"] }),
    :deliver(Delivery { liters: 9, source: "A", customer: "Mallow", via: ["H"], is_last: true }),
    :discard(Discard { liters: 1, source: "A", via: ["H"] }),
    :seal(sealed, "1"),
    :check_seal(sealed, "1"),
    :start_wash(sealed, "full"),
    :end_wash(sealed),
  ]

  for _ in 0..3 { trial.add(each(events)) }

  trial.add(:check_seal(sealed, none))
  expect_agreement(trial)
}
