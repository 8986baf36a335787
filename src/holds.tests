// Which loads are held, for logs that are written as a dispatcher would.
import ./fleet { Breach, Cause, Delivered, Hold, RequiredWash }
import ./helpers { at, held, hold_of, lines_under, report_after, status_after, washes_for }
import ./lines
import ./rules { Product }

test "a late result holds the load, and those that followed it through a hose" {
  log = """
    06:00 load Early milk 100 into T2-rear via H1
    06:10 load Bad milk 100 into T1-front via H1
    06:20 load Next milk 100 into T2-front via H1
    06:30 load Apart milk 100 into T1-rear via H2
    07:00 deliver 60 from T2-front to Mallow
    """
  expect held(log).is_empty()

  holds = status_after("{log}\n09:00 lab Bad failed").holds
  expect holds.map(hold => (hold.load, hold.causes[0])) == [
    ("Bad", Cause.failed_lab_test),
    ("Next", Cause.exposed(:failed_load("Bad"), "H1", at("06:20"))),
  ]
  expect holds[1].aboard == ["T2-front"]
  expect holds[1].deliveries == [Delivered { customer: "Mallow", at: at("07:00") }]
}

test "a failure follows transfers, shared pumps and the residue in an emptied compartment" {
  expect held("""
    06:00 load Bad milk 100 into T1-front
    06:00 load Joined milk 100 into T1-rear
    06:10 transfer 100 from T1-front into T1-rear via P1
    06:20 load ByResidue milk 100 into T1-front via H1
    06:30 load ByPump milk 100 into T2-front via H2 P1
    06:40 load ByHose milk 100 into T2-rear via H2
    09:00 lab Bad failed
    """)
    == ["Bad", "Joined", "ByResidue", "ByPump", "ByHose"]
}

// The loads that are held if H1 is washed this way between a failed load and the next.
fn held_after_washing(wash: Str) -> List<Text> {
  held("""
    06:00 load Bad milk 100 into T1-front via H1
    {wash}
    08:00 load Next milk 100 into T2-front via H1
    09:00 lab Bad failed
    """)
}

test "only an adequate wash that runs in full stops a failure" {
  expect held_after_washing("07:00 wash H1 start full\n07:45 wash H1 end") == ["Bad"]
  expect held_after_washing(
    each(
      "07:00 wash H1 start caustic\n07:45 wash H1 end",
      "07:00 wash H1 start full\n07:44 wash H1 end",
      "07:00 wash H1 start full\n07:50 wash H1 abort",
      "07:00 wash H1 start full",
      "07:00 wash H1 start full\n07:10 discard 1 from T1-front via H1\n08:00 wash H1 end",
      "07:00 wash H1 start full\n07:40 wash H1 start rinse\n07:50 wash H1 end",
      "07:00 wash H2 start full\n07:45 wash H2 end",
    )
  ) == ["Bad", "Next"]
}

test "no-break spaces can't hide a hose in a customer's name" {
  expect held("""
    06:00 load Bad milk 100 into T1-front
    07:00 deliver 100 from T1-front to Mallow\u{a0}via\u{a0}H1
    08:00 load Next milk 100 into T1-rear via H1
    09:00 lab Bad failed
    """)
    == ["Bad", "Next"]
}

test "a later pass lifts no hold" {
  expect held("06:00 load A milk 1 into T1-front\n07:00 lab A failed\n08:00 lab A passed") == ["A"]
}

test "an overturn withdraws one of its load's failed results, and no other cause" {
  log = """
    06:00 load A milk 1 into T1-front via P1
    06:10 load B milk 1 into T1-rear via P1
    06:20 load C milk 1 into T2-front via P1
    07:00 lab B failed
    """
  one_left: Text = "{log}\n07:10 lab A failed\n07:20 lab A failed\n08:00 lab A overturned"
  expect status_after(one_left) == status_after("{log}\n07:20 lab A failed")

  overturned: Text = "{one_left}\n08:10 lab A overturned"
  expect status_after(overturned) == status_after(log)
  expect held("{overturned}\n09:00 lab A failed") == ["A", "B", "C"]
  expect held("{overturned}\n09:00 lab A overturned") fails lines.Mistake { line: 9, .. }
}

test "contamination doesn't flow back to what stayed behind" {
  expect held("""
    06:00 load Bad milk 100 into T1-front via H1
    06:10 load Split milk 100 into T1-rear
    06:20 deliver 100 from T1-rear to Mallow via H1
    06:30 load Next milk 100 into T1-rear
    09:00 lab Bad failed
    """)
    == ["Bad", "Split"]
}

test "a hose that fills a contaminated compartment stays clean" {
  log = """
    06:00 load A milk 1000 into T1-front
    06:10 load B milk 1000 into T1-front via H1
    06:20 load C milk 1000 into T2-front via H1
    07:00 lab A failed
    """
  expect held(log) == ["A", "B"]
  expect hold_of("B", log) == ["exposed to failed load A in T1-front at 06:10", "aboard T1-front"]
  expect washes_for("H1", report_after(log))
    == ["caustic before organic (milk residue)", "rinse before cream (milk residue)"]
}

test "a hold is on the whole load, but only the part that was exposed spreads anything" {
  log = """
    06:00 load A milk 1000 into T1-front via H1
    06:10 load B milk 1000 into T1-rear
    06:20 load B milk 1000 into T2-front via H1
    06:30 load C milk 1000 into T1-rear
    07:00 lab A failed
    """
  expect held(log) == ["A", "B"]
  expect hold_of("B", log)
    == ["exposed to failed load A in H1 at 06:20", "aboard T1-rear, T2-front"]
  expect lines_under(report_after(log), "Usable compartments")[0] == "milk: T2-rear"
}

test "a discard soils its hose, but a soiled drain hose doesn't hold the rest of a load" {
  expect held("""
    06:00 load Bad milk 100 into T1-front
    06:00 load Good milk 100 into T1-rear
    06:10 discard 100 from T1-front via H1
    06:20 discard 5 from T1-rear via H1
    06:30 load Next milk 100 into T2-front via H1
    09:00 lab Bad failed
    """)
    == ["Bad", "Next"]
}

test "a status can't be asked for before the latest entry" {
  expect helpers.fleet_after("06:00 load A milk 1 into T1-front")
    .status(at("05:59")) fails :out_of_order(at("06:00"))
}

test "a load that skips a wash is held, with whatever it's mixed into, but no later load is" {
  holds = status_after("""
    06:00 load Whey whey 100 into T1-front via H1
    06:10 load Org organic 100 into T1-rear via H1
    06:20 load Joined organic 100 into T2-front
    06:30 transfer 100 from T1-rear into T2-front
    06:40 load Later organic 100 into T1-rear
    """).holds
  wash = RequiredWash { name: "full", reason: :residue(:whey) }
  expect holds.map(hold => hold.load) == ["Org", "Joined"]
  expect holds[each(0, 1)].causes
    == [Cause.breach(Breach { equipment: "H1", wash, at: at("06:10") })]
}

test "what a load picks up from a dirty hose isn't counted as its compartment's residue" {
  log = """
    06:00 load W whey 1000 into T2-front via H1
    06:10 load A milk 1000 into T1-front via H1
    06:20 discard 1000 from T1-front
    06:30 wash T1-front start caustic
    06:50 wash T1-front end
    """
  expect held(log) == ["A"]
  expect hold_of("A", log) == [
    "has liquid that entered H1 at 06:10, when that needed caustic (whey residue)",
    "all discarded",
  ]
  expect status_after(log).equipment[0].advice.all(advice => advice.may_carry())
  expect washes_for("H1", report_after(log)).has("full before organic (whey residue)")
}

test "two products in one compartment are both held, even if the table asks for no wash" {
  holds =
    status_after("06:00 load O organic 1 into T1-front\n06:10 load M milk 1 into T1-front").holds
  expect holds[each(0, 1)].causes
    == [Cause.breach(Breach { equipment: "T1-front", wash: none, at: at("06:10") })]
}

test "a load that's pumped in the middle of a wash is held" {
  expect held("06:00 wash H1 start rinse\n06:02 load A milk 1 into T1-front via H1") == ["A"]
}

test "one load of cream can use its pump again, but the next needs a rinse" {
  expect held("""
    06:00 load First cream 100 into T1-front via P1
    06:05 load First cream 100 into T1-rear via P1
    06:10 discard 5 from T1-front via P1
    06:20 deliver 95 from T1-front to Mallow via P1
    06:30 load Second cream 100 into T2-front via P1
    """)
    == ["Second"]
}

test "flushing a hose with a load doesn't stand in for its wash" {
  expect held("""
    06:00 load First cream 100 into T1-front via H1
    06:00 load Second cream 100 into T1-rear
    06:10 discard 5 from T1-rear via H1
    06:20 deliver 95 from T1-rear to Mallow via H1
    """)
    == ["Second"]
}

test "a delivery from a blend is listed for each of its loads, and for no load that came later" {
  holds = status_after("""
    06:00 load Bad milk 100 into T1-front
    06:10 load Joined milk 100 into T1-front
    07:00 deliver 50 from T1-front to Mallow
    07:10 load Late milk 100 into T1-front
    08:00 deliver 250 from T1-front to Ballineen
    09:00 lab Bad failed
    """).holds
  mallow = Delivered { customer: "Mallow", at: at("07:00") }
  ballineen = Delivered { customer: "Ballineen", at: at("08:00") }
  expect holds.map(hold => hold.load) == ["Bad", "Joined", "Late"]
  expect holds[each(0, 1)].deliveries == [mallow, ballineen]
  expect holds[2].deliveries == [ballineen]
}

test "a hold lists every compartment that has some of the load, and none that was emptied" {
  holds = status_after("""
    06:00 load Bad milk 100 into T1-front
    06:10 load Bad milk 100 into T1-rear
    06:20 transfer 40 from T1-rear into T2-rear
    06:30 transfer 100 from T1-front into T2-front
    09:00 lab Bad failed
    """).holds
  expect holds[0].aboard == ["T1-rear", "T2-front", "T2-rear"]
}

fn skipped(equipment: Str, clock: Str, wash: Str, residue: Product) -> Cause {
  needed = RequiredWash { name: wash, reason: :residue(residue) }
  :breach(Breach { equipment, wash: needed, at: at(clock) })
}

fn mixed(compartment: Str, clock: Str) -> Cause {
  :breach(Breach { equipment: compartment, wash: none, at: at(clock) })
}

test "a hold names every breach of the load's liquid, in order of time" {
  holds = status_after("""
    06:00 load Whey whey 100 into T2-front via H1 H2
    06:10 load M milk 100 into T1-front via H2
    06:20 load O organic 100 into T1-rear
    06:30 transfer 100 from T1-rear into T1-front
    06:40 deliver 200 from T1-front to Mallow via H1
    """).holds
  expect holds.map(hold => hold.load) == ["M", "O"]
  expect holds[each(0, 1)].causes == [
    skipped("H2", "06:10", "caustic", :whey),
    skipped("T1-front", "06:30", "caustic", :milk),
    mixed("T1-front", "06:30"),
    skipped("H1", "06:40", "full", :whey),
  ]
}

test "each pumping onto another product is a breach, but moving the blend to an empty one isn't" {
  holds = status_after("""
    06:00 load M milk 100 into T1-front
    06:10 load W whey 100 into T1-front
    06:20 transfer 100 from T1-front into T1-rear
    06:30 load More whey 100 into T1-rear
    """).holds
  expect holds[each(0..3)].causes == [mixed("T1-front", "06:10"), mixed("T1-rear", "06:30")]
}

test "a hose that's listed twice is judged once, as it was before the pumping" {
  holds = status_after("""
    06:00 load O organic 100 into T1-front
    06:10 load M milk 100 into T1-front
    06:20 deliver 50 from T1-front to Mallow via H1 H1
    06:30 deliver 50 from T1-front to Mallow via H1 H1
    """).holds
  expect holds[0].causes == [mixed("T1-front", "06:10"), skipped("H1", "06:30", "caustic", :milk)]
}

test "a hold names the first contact with each other failed load, even if it failed itself" {
  holds = status_after("""
    06:00 load A milk 100 into T1-front via P1
    06:10 load B milk 100 into T1-rear via H1 P1
    06:20 load C milk 100 into T2-front via H2
    06:30 transfer 50 from T2-front into T1-rear
    06:40 deliver 10 from T2-front to Mallow via P1
    07:00 lab B failed
    09:00 lab A failed
    """).holds
  expect holds.map(hold => hold.causes) == [
    [:failed_lab_test],
    [:failed_lab_test, :exposed(:failed_load("A"), "P1", at("06:10"))],
    [
      :exposed(:failed_load("B"), "T1-rear", at("06:30")),
      :exposed(:failed_load("A"), "T1-rear", at("06:30")),
    ],
  ]
}
