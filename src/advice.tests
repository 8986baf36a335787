// What equipment may carry next, and which wash would make it fit.
import ./agreement { expect_agreement }
import ./events { Discard, Entry, Event, Load }
import ./fleet { Advice, EquipmentStatus, Fleet, RequiredWash, Status }
import ./helpers {
  at, example_rules, fleet_after, held, lines_under, report_after, status_after, usable_for_all,
  washes_for,
}
import ./random_logs { Trial, compartments }
import ./report
import ./rules { Product }

fn find(status: Status, name: Str) -> EquipmentStatus {
  status.equipment.first_where(equipment => equipment.name == name) else panic("it's in the rules")
}

// The steps before milk, organic, cream and whey.
fn steps(status: Status, name: Str) -> List<Text> {
  find(status, name).advice.map(advice => {
    wash = advice.wash?.name else "-"
    if advice.must_empty { "empty {wash}" } else { "{wash}" }
  })
}

test "a fleet with no log needs washing" {
  expect steps(Fleet.new(example_rules()).status(at("06:00")), "P1")
    == ["full", "full", "full", "full"]
}

test "a load leaves its residue in each compartment, pump and hose that it wets" {
  status = status_after("""
    06:00 load W whey 100 into T1-front via P1
    06:10 transfer 100 from T1-front into T1-rear via H1
    06:20 discard 100 from T1-rear via H2
    """)
  expect steps(status, each("T1-front", "T1-rear", "P1", "H1", "H2"))
    == ["caustic", "full", "caustic", "-"]
  expect steps(status, "T2-front") == ["-", "-", "-", "-"]
}

test "a loaded compartment may only be topped up with the same product, if the table allows" {
  status = status_after("06:00 load M milk 70 into T1-front\n06:00 load C cream 5 into T1-rear")
  expect steps(status, "T1-front") == ["-", "empty caustic", "empty rinse", "empty -"]
  expect steps(status, "T1-rear")[2] == "empty rinse"
  expect find(status, "T1-front") is EquipmentStatus { liters: 70, loads: ["M"], .. }
}

test "contaminated equipment needs the wash for a failure, and held loads aren't topped up" {
  status = status_after("""
    06:00 load Bad milk 100 into T1-front via H1
    06:10 load Split milk 100 into T1-rear
    06:20 deliver 50 from T1-rear to Mallow via H1
    09:00 lab Bad failed
    """)
  expect find(status, "H1").contaminant == :failed_load("Bad")
  expect find(status, "H1").advice[0].wash == RequiredWash { name: "full", reason: :contaminated }
  expect steps(status, "T1-front")[0] == "empty full"
  expect steps(status, "T1-rear")[0] == "empty -"
}

test "equipment names the failed load that reached it first, and not the first result" {
  log = """
    06:00 load A milk 1000 into T1-front via P1
    06:10 load B milk 1000 into T1-rear via P1
    07:00 lab B failed
    08:00 lab A failed
    """
  expect washes_for("P1", report_after(log))
    == ["full before any load (contaminated by failed load A)"]

  overturned: Text = "{log}\n09:00 lab A overturned"
  expect washes_for("P1", report_after(overturned))
    == ["full before any load (contaminated by failed load B)"]
  expect held(overturned) == ["B"]
  expect lines_under(report_after(overturned), "Usable compartments")[0]
    == "milk: T1-front (top up), T2-front, T2-rear"
}

test "a wash that ends days late counts, and is in date from its end" {
  var fleet = fleet_after("""
    06:00 load A milk 1000 into T1-front
    06:30 discard 1000 from T1-front
    07:00 lab A failed
    08:00 wash T1-front start full
    """)
  end = at("08:00") + 5 * 24h
  fleet.record(Entry { at: end, event: :end_wash("T1-front") })
  expect lines_under(report.text(fleet.status(end + 48h - 1m)), "Usable compartments")
    == usable_for_all("T1-front")

  lapsed = report.text(fleet.status(end + 48h))
  expect lines_under(lapsed, "Usable compartments") == usable_for_all("none")
  expect washes_for("T1-front", lapsed) == [
    "rinse before milk, whey (no wash in date)",
    "caustic before organic (milk residue)",
    "rinse before cream (milk residue)",
  ]
}

test "a wash that has lapsed doesn't bring a failure back" {
  fleet = fleet_after("""
    06:00 load Bad milk 100 into T1-front via H1
    07:00 wash H1 start full
    08:00 wash H1 end
    09:00 lab Bad failed
    """)
  expect steps(fleet.status(at("08:00") + 47h), "H1") == ["-", "-", "-", "-"]
  expect steps(fleet.status(at("08:00") + 48h), "H1") == ["rinse", "caustic", "rinse", "rinse"]
}

test "the wash that's named allows for an earlier one that will lapse while it runs" {
  var fleet = fleet_after("""
    06:00 load W whey 100 into T1-front via H1
    07:00 wash H1 start caustic
    07:20 wash H1 end
    """)
  lapse = at("07:20") + 24h
  fleet.record(Entry { at: lapse - 10m, event: :start_wash("H1", "rinse") })
  if each(false, true) {
    fleet.record(Entry { at: lapse - 9m, event: :abort_wash("H1") })
  }

  expect steps(fleet.status(lapse - 6m), "H1") == ["rinse", "full", "rinse", "rinse"]
  expect steps(fleet.status(lapse - 5m), "H1") == ["caustic", "full", "caustic", "rinse"]
}

// Whether a new load would be held if it were pumped into this compartment now.
fn Trial.would_hold(self, compartment: Str, product: Product) -> Bool {
  var fleet = copy @fleet
  load = Load { name: "Next", product, liters: 1, into: compartment }
  fleet.record(Entry { at: @now, event: :load(load) })
  fleet.status(@now).holds.any(hold => hold.load == "Next")
}

// Does as the status says, straight away, and then tries each other wash in place of its one.
fn Trial.expect_advice_works(self, product: Product) {
  for equipment in @fleet.status(@now).equipment[..compartments.size] {
    var emptied = copy self
    (name, advice) = (equipment.name, equipment.advice[Int(product)])
    if advice.must_empty {
      emptied.add(:discard(Discard { liters: equipment.liters, source: name }))
    }

    expect emptied.would_hold(name, product) == (advice.wash is not none)

    advised = @rules.washes.find_where(wash => wash.name == advice.wash?.name) else continue
    for index, wash in @rules.washes {
      var washed = copy emptied
      washed.add(:start_wash(name, wash.name))
      washed.now += wash.takes
      washed.add(:end_wash(name))

      // A stronger wash will do too, unless it takes so long that an even stronger one lapses.
      is_too_slow =
        index > advised and not @model.faults_left(name, product, index + 1, @now).is_empty()
      expect washed.would_hold(name, product) == (index < advised or is_too_slow)
    }
  }
}

type StepCount = Int where 0 <= it <= 60

test "doing as advised never gets a load held, and a weaker wash does" (
  seed: Int,
  steps: StepCount,
  product: Product,
) {
  var trial = Trial.new(seed)
  for _ in 0..steps { trial.step() }
  trial.expect_advice_works(product)
}

test "advice is right just before a wash lapses, even with another running or a seal broken" {
  var trial = Trial.new(each(0..600))
  for _ in 0..trial.rng.below(30) { trial.step() }

  (name, wash) = (trial.pick(compartments), trial.pick(copy trial.rules.washes))
  liters = trial.model.liters_in(name)
  if liters > 0 { trial.add(:discard(Discard { liters, source: name })) }
  trial.wash(name, wash.name)
  trial.now += wash.lasts - 5m * trial.rng.below(10)
  trial.add(trial.pick<Event>([:start_wash(name, "rinse"), :check_seal(name, none)]))

  for product in Product.all { trial.expect_advice_works(product) }
  expect_agreement(trial)
}
