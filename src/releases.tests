// What a release covers, and what holds its load again.
import ./events { Entry }
import ./fleet { Cause, Release, Released, Status }
import ./helpers { at, fleet_after, held, hold_of, refusal_of, report_after, status_after }
import ./lines
import ./random_logs { Trial }
import ./report

fn released(log: Str) -> List<Text> { status_after(log).released.map(listed => listed.load) }

const shared_pump: Str = """
  06:00 load A milk 1000 into T1-front via P1
  06:10 load B milk 1000 into T1-rear via P1
  06:20 load C milk 1000 into T2-front via P1
  07:00 lab B failed
  """

test "a release doesn't cover a contact with a load that fails later" {
  log: Text = "{shared_pump}\n08:00 release C by QA\n09:00 lab A failed"
  expect held(log) == ["A", "B", "C"]
  expect hold_of("B", log)
    == ["failed its lab test", "exposed to failed load A in P1 at 06:10", "aboard T1-rear"]
  expect hold_of("C", log) == [
    "exposed to failed load A in P1 at 06:20",
    "last released by QA at 08:00",
    "aboard T2-front",
  ]
  expect hold_of("C", "{shared_pump}\n09:00 lab A failed") == [
    "exposed to failed load A in P1 at 06:20",
    "exposed to failed load B in P1 at 06:20",
    "aboard T2-front",
  ]
}

test "a failed load can't be released until the last of it has gone" {
  left =
    each("", "07:30 discard 999 from T1-rear\n", "07:30 transfer 1000 from T1-rear into T2-rear\n")
  expect fleet_after("{shared_pump}\n{left}08:00 release B by QA") fails lines.Mistake {
    message: "B failed its lab test, so it can't be released while any is aboard",
    ..,
  }

  closed: Text = "{shared_pump}\n07:30 discard 1000 from T1-rear\n08:00 release B by QA"
  expect held(closed) == ["C"] and released(closed).is_empty()
  expect held("{closed}\n08:30 lab B failed") == ["B", "C"]
  expect held("{closed}\n08:30 lab B overturned\n08:40 lab B failed") == ["B", "C"]
  expect hold_of("B", "{closed}\n09:00 lab A failed")
    == ["exposed to failed load A in P1 at 06:10", "last released by QA at 08:00", "all discarded"]
}

const failed_blend: Str = """
  06:00 load A milk 4000 into T1-front
  06:10 load B milk 4000 into T1-front
  06:20 load B milk 1000 into T1-rear
  07:00 lab A failed
  """

test "a load can't be released while any of it is blended with a failed load" {
  left = each(
    "",
    "07:30 discard 7999 from T1-front\n",
    "07:30 transfer 1 from T1-front into T2-rear\n07:40 discard 7999 from T1-front\n",
    "07:30 lab A failed\n07:40 lab A overturned\n",
  )
  log: Text = "{failed_blend}\n{left}08:00 release B by QA"
  expect refusal_of(log)
    == "line {log.lines().size}: B can't be released while any of it is blended with failed load A"
}

test "a release is accepted once the blend is gone, or its failure is withdrawn" {
  gone: Text = "{failed_blend}\n07:30 discard 8000 from T1-front\n08:00 release B by QA"
  expect held(gone) == ["A"] and released(gone) == ["B"]

  withdrawn: Text = "{failed_blend}\n07:30 lab A overturned\n08:00 release B by QA"
  expect held(withdrawn).is_empty() and released(withdrawn).is_empty()
}

test "a failed load that's blended with another is refused a release for its own failure" {
  expect refusal_of("{failed_blend}\n07:30 lab B failed\n08:00 release B by QA")
    == "line 6: B failed its lab test, so it can't be released while any is aboard"
}

test "a failure is new whether or not an earlier one still stands" {
  log: Text = "{shared_pump}\n08:00 release C by QA"
  expect held("{log}\n09:00 lab B failed") == ["B", "C"]
  expect released("{log}\n09:00 lab B failed").is_empty()
  expect released("{log}\n09:00 lab B failed\n09:10 release C by QA\n09:20 lab B overturned")
    == ["C"]

  overturned: Text = "{log}\n08:30 lab B overturned"
  status = fleet_after(overturned).status(at("08:45"))
  expect status.holds.is_empty() and not report.text(status).contains("Released")
  expect hold_of("C", "{overturned}\n09:00 lab B failed")[0]
    == "exposed to failed load B in P1 at 06:20"
}

test "a second failure holds a released load again, and stands until it's overturned too" {
  twice = """
    06:00 load A milk 4000 into T1-front via P1
    06:10 load B milk 4000 into T1-rear via P1
    07:00 lab A failed
    08:00 release B by QA
    09:00 lab A failed
    """
  expect held(twice) == ["A", "B"]
  expect hold_of("A", twice) == ["failed its lab test", "aboard T1-front"]
  expect hold_of("B", twice)
    == ["exposed to failed load A in P1 at 06:10", "last released by QA at 08:00", "aboard T1-rear"]

  one_left: Text = "{twice}\n10:00 lab A overturned"
  expect status_after(one_left) == status_after(twice)

  none_left: Text = "{one_left}\n10:10 lab A overturned"
  expect held(none_left).is_empty() and released(none_left).is_empty()
  expect report_after(none_left).contains("  milk: T1-front (top up), T1-rear (top up), ")
  expect fleet_after("{none_left}\n10:20 lab A overturned") fails lines.Mistake {
    line: 8,
    message: "A has no failed result to overturn",
  }
}

test "a load that was released after its delivery is held again by its own second failure" {
  log = """
    06:00 load A milk 4000 into T1-front
    06:30 deliver 4000 from T1-front to Mallow
    07:00 lab A failed
    08:00 release A by QA
    """
  expect held(log).is_empty()
  expect hold_of("A", "{log}\n09:00 lab A failed")
    == ["failed its lab test", "last released by QA at 08:00", "delivered to Mallow at 06:30"]
}

test "a load that joins released liquid is held, and the compartment isn't offered for it" {
  log = """
    05:00 wash H1 start caustic
    05:10 wash H1 abort
    06:00 load A milk 1000 into T1-front via H1
    07:00 release A by QA
    """
  status = fleet_after(log).status(at("07:30"))
  expect status.holds.is_empty()
  expect report.text(status).contains("  milk: T1-rear, T2-front, T2-rear\n")

  joined: Text = "{log}\n08:00 load B milk 1000 into T1-front"
  expect held(joined) == ["B"] and released(joined) == ["A"]
  expect hold_of("B", joined) == [
    "has liquid that entered H1 at 06:00, when that needed rinse (wash not finished)",
    "aboard T1-front",
  ]
}

test "releasing a load that isn't held covers nothing that comes later" {
  early = "05:00 load W whey 1000 into T1-front via H1\n05:30 release W by QA"
  expect status_after(early) == status_after("05:00 load W whey 1000 into T1-front via H1")

  log: Text = "{early}\n06:00 load A milk 1000 into T1-front via H1"
  causes: List<Text> = [
    "has liquid that entered H1 at 06:00, when that needed caustic (whey residue)",
    "has liquid that entered T1-front at 06:00, when that needed caustic (whey residue)",
    "has liquid that entered T1-front at 06:00, when that held another product",
  ]

  expect hold_of("W", log) == causes + ["last released by QA at 05:30", "aboard T1-front"]
  expect hold_of("A", log) == causes + ["aboard T1-front"]
}

test "a release covers one breaking of a seal, and not the next" {
  opened = """
    06:00 load A milk 3000 into T1-front
    06:10 seal T1-front 111
    07:00 check T1-front 112
    """
  resealed: Text = "{opened}\n07:30 release A by QA\n07:40 seal T1-front 222"
  expect hold_of("A", "{resealed}\n08:00 check T1-front broken") == [
    "exposed to a broken seal on T1-front at 08:00",
    "last released by QA at 07:30",
    "aboard T1-front",
  ]
  expect hold_of("A", "{opened}\n07:40 seal T1-front 222\n08:00 check T1-front broken") == [
    "exposed to a broken seal on T1-front at 07:00",
    "exposed to a broken seal on T1-front at 08:00",
    "aboard T1-front",
  ]

  status = status_after("{resealed}\n08:00 check T1-front 222")
  expect status.released
    == [Released { load: "A", product: :milk, release: Release { by: "QA", at: at("07:30") } }]
  expect report.text(status).contains("  T1-front: empty it, then full before any load (")
}

// C is released, in T2-front. That, T1-rear and P1 are contaminated by B.
fn after_release(more: Str) -> Text { "{shared_pump}\n08:00 release C by QA\n{more}" }

test "staying aboard, being drawn off, a discard and clean liquid don't hold a released load" {
  log = after_release(
    each(
      "09:00 deliver 10 from T2-front to Mallow via H1",
      "09:00 transfer 10 from T2-front into T2-rear via H1",
      "09:00 discard 10 from T2-front via P1",
      "09:00 load D milk 10 into T2-front via H1",
      "09:00 transfer 10 from T1-front into T2-front",
    )
  )
  expect released(log) == ["C"]
}

test "any later contact holds a released load again, even with what it left there itself" {
  (more, place) = each(
    ("09:00 deliver 10 from T2-front to Mallow via H1 P1", "P1"),
    (
      "08:30 deliver 10 from T2-front to Mallow via H1\n09:00 deliver 10 from T2-front to Mallow via H1",
      "H1",
    ),
    ("09:00 transfer 10 from T2-front into T1-rear", "T1-rear"),
    ("09:00 transfer 10 from T1-rear into T2-front", "T2-front"),
    ("09:00 load D milk 10 into T2-front via P1", "T2-front"),
    ("09:00 load C milk 10 into T2-front", "T2-front"),
  )
  expect status_after(after_release(more)).holds[1].causes
    == [Cause.exposed(:failed_load("B"), place, at("09:00"))]
}

test "joining liquid with an older fault holds a released load, unless it had that fault" {
  log = """
    06:00 wash H1 start rinse
    06:10 load A milk 100 into T1-front via H1
    06:20 load B milk 100 into T1-rear via H1
    06:30 transfer 50 from T1-rear into T2-front
    07:00 release B by QA
    """
  expect released("{log}\n08:00 transfer 50 from T2-front into T1-rear") == ["B"]
  expect hold_of("B", "{log}\n08:00 transfer 50 from T2-front into T1-front")[..2] == [
    "has liquid that entered H1 at 06:10, when that needed rinse (wash not finished)",
    "last released by QA at 07:00",
  ]
}

test "the order of the lines decides between entries that have the same time" {
  (release, other) = (
    "08:00 release C by QA",
    each("08:00 lab A failed", "08:00 check T2-front broken", "08:00 load W whey 1 into T2-front"),
  )
  expect held("{shared_pump}\n{release}\n{other}").has("C")
  expect released("{shared_pump}\n{other}\n{release}") == ["C"]
}

test "released loads are listed in order of loading, each with its latest release" {
  var fleet = fleet_after("""
    06:00 load A milk 1 into T1-front
    06:10 load W whey 1 into T1-front
    07:00 release W by QA
    07:10 release A by QA
    """)
  fleet.record(Entry { at: at("07:20"), event: :release("W", "Aoife") })
  expect report.text(fleet.status(at("12:00"))).contains("""
    Loads to hold
      none

    Released
      A (milk): released by QA at 2027-01-04T07:10:00Z
      W (whey): released by Aoife at 2027-01-04T07:20:00Z

    Aboard
    """)
}

fn without_load(take status: Status, load: Str) -> Status {
  status.holds.retain(hold => hold.load != load)
  status.released.retain(listed => listed.load != load)
  status
}

test "a release ends its own load's hold, and changes nothing else, then or later" {
  var trial = Trial.new(each(0..200))
  for _ in 0..trial.rng.below(30) { trial.step_among_releases() }

  load: Text = "L{trial.rng.below(5)}"
  var signed = copy trial
  signed.fleet.record(Entry { at: signed.now, event: :release(load, "Aoife") }) catch _ { return }
  expect not signed.fleet.status(signed.now).holds.any(hold => hold.load == load)

  for _ in 0..10 {
    expect without_load(signed.fleet.status(signed.now), load)
      == without_load(trial.fleet.status(trial.now), load)
    signed.step_among_releases()
    trial.step_among_releases()
  }
}
