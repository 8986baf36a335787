// Which loads are held, for logs that are written as a dispatcher would.
import ./fleet { Cause, Delivered, Hold }
import ./helpers { at, status_after }

fn held(log: Str) -> List<Text> { status_after(log).holds.map(hold => hold.load) }

test "a late result holds the load, and those that followed it through a hose" {
  log = """
    06:00 load Early milk 100 into T2-rear via H1
    06:10 load Bad milk 100 into T1-front via H1
    06:20 load Next milk 100 into T2-front via H1
    06:30 load Apart milk 100 into T1-rear via H2
    07:00 deliver 60 from T2-front to Mallow
    """
  expect held(log).is_empty()

  holds = status_after("{log}\n09:00 lab Bad failed").holds
  expect holds.map(hold => (hold.load, hold.causes[0])) == [
    ("Bad", Cause.failed_lab_test),
    ("Next", Cause.exposed(:failed_load("Bad"), "H1", at("06:20"))),
  ]
  expect holds[1].aboard == ["T2-front"]
  expect holds[1].deliveries == [Delivered { customer: "Mallow", at: at("07:00") }]
}

test "a failure follows transfers, shared pumps and the residue in an emptied compartment" {
  expect held("""
    06:00 load Bad milk 100 into T1-front
    06:00 load Joined milk 100 into T1-rear
    06:10 transfer 100 from T1-front into T1-rear via P1
    06:20 load ByResidue milk 100 into T1-front via H1
    06:30 load ByPump milk 100 into T2-front via H2 P1
    06:40 load ByHose milk 100 into T2-rear via H2
    09:00 lab Bad failed
    """)
    == ["Bad", "Joined", "ByResidue", "ByPump", "ByHose"]
}

// The loads that are held if H1 is washed this way between a failed load and the next.
fn held_after_washing(wash: Str) -> List<Text> {
  held("""
    06:00 load Bad milk 100 into T1-front via H1
    {wash}
    08:00 load Next milk 100 into T2-front via H1
    09:00 lab Bad failed
    """)
}

test "only an adequate wash that runs in full stops a failure" {
  expect held_after_washing("07:00 wash H1 start full\n07:45 wash H1 end") == ["Bad"]
  expect held_after_washing(
    each(
      "07:00 wash H1 start caustic\n07:45 wash H1 end",
      "07:00 wash H1 start full\n07:44 wash H1 end",
      "07:00 wash H1 start full\n07:50 wash H1 abort",
      "07:00 wash H1 start full",
      "07:00 wash H1 start full\n07:10 discard 1 from T1-front via H1\n08:00 wash H1 end",
      "07:00 wash H1 start full\n07:40 wash H1 start rinse\n07:50 wash H1 end",
      "07:00 wash H2 start full\n07:45 wash H2 end",
    )
  ) == ["Bad", "Next"]
}

test "a later pass lifts no hold" {
  expect held("06:00 load A milk 1 into T1-front\n07:00 lab A failed\n08:00 lab A passed") == ["A"]
}

test "contamination doesn't flow back to what stayed behind" {
  expect held("""
    06:00 load Bad milk 100 into T1-front via H1
    06:10 load Split milk 100 into T1-rear
    06:20 deliver 100 from T1-rear to Mallow via H1
    06:30 load Next milk 100 into T1-rear
    09:00 lab Bad failed
    """)
    == ["Bad", "Split"]
}

test "a discard soils its hose, but a soiled drain hose doesn't hold the rest of a load" {
  expect held("""
    06:00 load Bad milk 100 into T1-front
    06:00 load Good milk 100 into T1-rear
    06:10 discard 100 from T1-front via H1
    06:20 discard 5 from T1-rear via H1
    06:30 load Next milk 100 into T2-front via H1
    09:00 lab Bad failed
    """)
    == ["Bad", "Next"]
}

test "a status can't be asked for before the latest entry" {
  expect helpers.fleet_after("06:00 load A milk 1 into T1-front")
    .status(at("05:59")) fails :out_of_order(at("06:00"))
}
