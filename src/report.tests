import ./helpers { at, fleet_after, lines_about, status_after }
import ./random_logs { Trial, compartments }

test "a quiet day has nothing to list" {
  report = text(status_after("06:00 load A milk 5 into T1-rear\n06:10 load B milk 5 into T1-rear"))
  expect report.contains("  milk: T1-front, T1-rear (top up), T2-front, T2-rear\n")
  expect report.contains("  whey: T1-front, T2-front, T2-rear\n")
  expect report.contains("Loads to hold\n  none\n\nAboard\n  T1-rear: 10 L of A + B (not sealed)\n")
}

test "each hold is explained" {
  report = text(status_after("""
    06:00 load W whey 5 into T1-front via H1
    06:10 load O organic 5 into T1-rear via H1
    06:20 load M milk 5 into T2-front
    06:30 transfer 5 from T1-front into T2-front
    06:40 check T1-rear broken
    06:50 discard 5 from T1-rear
    """))
  expect report.contains("""
    Loads to hold
      W (whey)
        has liquid that entered T2-front at 2027-01-04T06:30:00Z, when that held another product
        aboard T2-front
      O (organic)
        exposed to a broken seal on T1-rear at 2027-01-04T06:40:00Z
        has liquid that entered H1 at 2027-01-04T06:10:00Z, when that needed full (whey residue)
        all discarded
    """)
}

test "a hold names every customer and compartment that has some of the load" {
  report = text(status_after("""
    06:00 load Bad milk 100 into T1-front
    06:10 load Joined milk 100 into T1-front
    06:20 transfer 50 from T1-front into T2-rear
    07:00 deliver 50 from T1-front to Mallow
    08:00 deliver 10 from T2-rear to Ballineen
    09:00 lab Bad failed
    """))
  expect report.contains("""
    Loads to hold
      Bad (milk)
        failed its lab test
        delivered to Mallow at 2027-01-04T07:00:00Z
        delivered to Ballineen at 2027-01-04T08:00:00Z
        aboard T1-front, T2-rear
      Joined (milk)
        exposed to failed load Bad in T1-front at 2027-01-04T06:10:00Z
        delivered to Mallow at 2027-01-04T07:00:00Z
        delivered to Ballineen at 2027-01-04T08:00:00Z
        aboard T1-front, T2-rear

    Aboard
    """)
}

test "a wash that's running or has lapsed is explained" {
  fleet = fleet_after("06:00 load A milk 1 into T1-front via H1\n07:00 wash H2 start rinse")
  expect text(fleet.status(at("08:00"))).contains("H2: rinse before any load (wash not finished)")
  expect text(fleet.status(at("04:45") + 48h))
    .contains("H1: rinse before milk, whey (no wash in date)")
}

test "a name can't send control characters to the terminal" {
  expect not text(status_after("06:00 load \u{1b}[2J milk 1 into T1-front")).contains("\u{1b}")
}

test "each breaking of a seal has a line, which only names a place other than the seal's own" {
  report = text(status_after("""
    06:00 load A milk 100 into T1-front
    07:00 check T1-front broken
    08:00 check T1-front broken
    09:00 check H1 broken
    09:10 load B milk 100 into T1-front via H1
    """))
  expect report.contains("""
    Loads to hold
      A (milk)
        exposed to a broken seal on T1-front at 2027-01-04T07:00:00Z
        exposed to a broken seal on T1-front at 2027-01-04T08:00:00Z
        exposed to a broken seal on H1 in T1-front at 2027-01-04T09:10:00Z
        aboard T1-front
      B (milk)
        exposed to a broken seal on H1 at 2027-01-04T09:10:00Z
        exposed to a broken seal on T1-front at 2027-01-04T09:10:00Z
        exposed to a broken seal on T1-front at 2027-01-04T09:10:00Z
        aboard T1-front
    """)
}

fn release_text(release: Release) -> Text {
  "released by {release.by} at {time.Timestamp.of(release.at).text()}"
}

test "the report gives each held load's causes, and everywhere that it went" {
  var trial = Trial.new(each(0..200))
  for _ in 0..60 { trial.step() }

  status = trial.fleet.status(trial.now)
  printed = text(status)
  for hold in status.holds {
    var places = trial.model.deliveries_of(hold.load).map(delivery => {
      Text("delivered to {delivery.customer} at {time.Timestamp.of(delivery.at).text()}")
    })

    aboard = trial.model.compartments_with(hold.load)
    if not aboard.is_empty() { places.push("aboard {aboard.join(", ")}") }
    if places.is_empty() { places.push("all discarded") }
    if trial.model.last_release(hold.load) is some(release) {
      places.insert(0, "last {release_text(release)}")
    }

    expect lines_about(printed, hold)[hold.causes.size..] == places
  }

  listings = status.released.map(listed => {
    Text("  {listed.load} ({listed.product.name}): {release_text(listed.release)}\n")
  })

  expect printed.contains("\n\nReleased\n{listings.join("")}\nAboard\n") == not listings.is_empty()

  for name in compartments {
    liters = trial.model.liters_in(name)
    expect printed.contains("\n  {name}: {liters} L of ") == (liters > 0)
  }
}

test "the report calls just the usable compartments usable, and lists every wash that's needed" {
  var trial = Trial.new(each(0..200))
  for _ in 0..trial.rng.below(60) { trial.step() }

  status = trial.fleet.status(trial.now)
  lines = text(status).lines().map(line => Text(copy line))
  for product in Product.all {
    var usable = List<Text>()
    for equipment in status.equipment {
      (name, advice) = (equipment.name, equipment.advice[Int(product)])
      if compartments.has(name) and advice.wash is none and not advice.must_empty {
        usable.push(if trial.model.liters_in(name) > 0 { "{name} (top up)" } else { name })
      }

      steps = lines.filter_map(line => {
        (step, rest) = (try line.strip_prefix("  {name}: ")).cut_text(" before ")
        (loads, _) = (try rest).cut_text(" (")
        if loads == "any load" or loads.contains(product.name) { Text(copy step) } else { none }
      })

      first_step: Text = if advice.must_empty { "empty it, then " } else { "" }
      if advice.wash is some(wash) {
        expect steps == ["{first_step}{wash.name}"]
      } else {
        expect steps.is_empty()
      }
    }

    if usable.is_empty() { usable.push("none") }
    expect lines.has("  {product.name}: {usable.join(", ")}")
  }
}
