// Putting seals on, checking them, taking them off and replacing them.
import ./fleet { Cause, Delivered, Hold, RequiredWash }
import ./helpers { at, fleet_after, refusal_of, status_after }

const sealed_load: Str = "06:00 load A milk 9000 into T1-front\n06:10 seal T1-front 111"
const checked_load: Str = "{sealed_load}\n07:00 check T1-front 111"

// The causes of a load that was in T1-front when its seal was broken.
fn opened_at(clock: Str) -> List<Cause> {
  [:exposed(:broken_seal("T1-front"), "T1-front", at(clock))]
}

// Checks

test "a check that finds the seal that was put on changes nothing" {
  status = status_after(checked_load)
  expect status == status_after(sealed_load)
  expect status.equipment[0].seal == "111" and status.holds.is_empty()
}

test "a seal that's broken or swapped holds the load, and follows it" {
  status = status_after("""
    {sealed_load}
    07:00 check T1-front {each("broken", "112")}
    07:10 deliver 9000 from T1-front to Mallow via H1
    07:20 load B milk 100 into T1-rear via H1
    """)
  expect status.holds.map(hold => hold.causes[0]) == [
    Cause.exposed(:broken_seal("T1-front"), "T1-front", at("07:00")),
    Cause.exposed(:broken_seal("T1-front"), "H1", at("07:20")),
  ]
}

test "a broken seal needs a wash that starts after it's found, and a new seal doesn't help" {
  log = """
    06:00 wash T1-front start full
    06:10 check T1-front broken
    07:00 wash T1-front end
    07:10 seal T1-front 43
    07:20 check T1-front 43
    """
  expect status_after(log).equipment[0].advice[0].wash
    == RequiredWash { name: "full", reason: :contaminated }

  washed = status_after("{log}\n08:00 wash T1-front start full\n09:00 wash T1-front end")
  expect washed.equipment[0].advice.all(advice => advice.may_carry())
}

// Seals that a pumping or a wash takes off

fn checked_too_late(line: Int, equipment: Str) -> Text {
  "line {line}: a pumping has taken the seal off {equipment}, so log this check before that pumping or, if the seal stayed on, log the seal again after it"
}

test "pumping takes a seal off, so it can't be checked afterward" {
  pumping = each("load B milk 1 into T1-front", "discard 1 from T1-front")
  opened: Text = "{sealed_load}\n06:20 {pumping}"
  expect status_after(opened).equipment[0].seal is none
  expect refusal_of("{opened}\n07:00 check T1-front 111") == checked_too_late(4, "T1-front")
}

test "washing takes a seal off, so it can't be found there afterward" {
  opened = "06:05 seal T1-front 111\n06:10 wash T1-front start rinse"
  expect status_after(opened).equipment[0].seal is none
  expect status_after("{opened}\n07:00 check T1-front 111").equipment[0].contaminant
    == :broken_seal("T1-front")
}

test "a broken seal has to be logged before the delivery that took it off" {
  (delivery, broken) = ("08:00 deliver 9000 from T1-front to Mallow", "08:00 check T1-front broken")
  expect refusal_of("{sealed_load}\n{delivery}\n{broken}") == checked_too_late(4, "T1-front")
  expect refusal_of("{checked_load}\n{delivery}\n{broken}") == checked_too_late(5, "T1-front")

  holds = status_after("{sealed_load}\n{broken}\n{delivery}").holds
  expect holds.map(hold => hold.load) == ["A"]
  expect holds[0].causes == opened_at("08:00")
  expect holds[0].deliveries == [Delivered { customer: "Mallow", at: at("08:00") }]
}

test "a hose's seal can't be checked after the pumping that took it off" {
  expect refusal_of("""
    05:00 seal H1 5
    06:00 load A milk 9000 into T1-front via H1
    06:00 check H1 broken
    """)
    == checked_too_late(3, "H1")
}

test "a check is accepted again once a wash has started, and doesn't reach back" {
  status = status_after("""
    {sealed_load}
    08:00 deliver 9000 from T1-front to Mallow
    08:10 wash T1-front start rinse
    08:12 check T1-front broken
    """)
  expect status.holds.is_empty()
  for advice in status.equipment[0].advice {
    expect advice.wash == RequiredWash { name: "full", reason: :contaminated }
  }
}

test "a seal that stayed on through a pumping has to be logged again before it's checked" {
  (delivery, check) = ("08:00 deliver 4000 from T1-front to Mallow", "09:00 check T1-front 111")
  expect refusal_of("{sealed_load}\n{delivery}\n{check}") == checked_too_late(4, "T1-front")
  expect status_after("{sealed_load}\n{delivery}\n08:00 seal T1-front 111\n{check}").holds
    .is_empty()

  never_sealed = status_after("06:00 load A milk 9000 into T1-front\n{delivery}\n{check}")
  expect never_sealed.holds.map(hold => hold.causes) == [opened_at("09:00")]
}

// A new seal over one that's still on record

const part_delivered: Str = "08:10 deliver 1000 from T1-front to Mallow via H1"

test "a seal that's replaced unchecked counts as broken at that time" {
  swapped = "{sealed_load}\n07:00 seal T1-front 222"
  expect fleet_after(swapped).status(at("07:30")).equipment[0].seal == "222"

  status = status_after("{swapped}\n08:00 check T1-front 222\n{part_delivered}")
  expect status.holds == [
    Hold {
      load: "A",
      product: :milk,
      causes: opened_at("07:00"),
      aboard: ["T1-front"],
      deliveries: [Delivered { customer: "Mallow", at: at("08:10") }],
    },
  ]

  soiled = status.equipment.filter(equipment => equipment.contaminant == :broken_seal("T1-front"))
  expect soiled.map(equipment => equipment.name) == ["T1-front", "H1"]
  for equipment in soiled {
    for advice in equipment.advice {
      expect advice.wash == RequiredWash { name: "full", reason: :contaminated }
    }
  }
}

test "replacing a seal that was found intact holds nothing, and nor does logging one again" {
  resealing = each(
    "06:55 check T1-front 111\n07:00 seal T1-front 222\n08:00 check T1-front 222",
    "07:00 seal T1-front 111\n08:00 check T1-front 111",
    "06:55 check T1-front 111\n06:58 seal T1-front 111\n07:00 seal T1-front 222",
    "06:55 discard 1 from T1-front\n07:00 seal T1-front 222",
  )
  status = status_after("{sealed_load}\n{resealing}\n{part_delivered}")
  expect status.holds.is_empty()
  expect status.equipment[0].advice[0].may_carry()
}

test "a check of the old seal doesn't vouch for the new one" {
  last = each("333", "111")
  status = status_after("""
    {sealed_load}
    06:55 check T1-front 111
    07:00 seal T1-front 222
    07:30 seal T1-front {last}
    """)
  expect status.holds.map(hold => hold.causes) == [opened_at("07:30")]
  expect status.equipment[0].seal == last
}

test "a swapped seal interrupts a wash, as a broken one does" {
  status = status_after("""
    06:00 wash H1 start full
    06:10 seal H1 111
    06:20 seal H1 222
    07:00 wash H1 end
    07:10 load A milk 1 into T1-front via H1
    """)
  expect status.holds.map(hold => hold.causes[0])
    == [Cause.exposed(:broken_seal("H1"), "H1", at("07:10"))]
}

// A seal's number

test "a word with no digit can't be put on as a seal" {
  word = each("missing", "Broken", "broken")
  expect refusal_of("{checked_load}\n08:00 seal T1-front {word}")
    == "line 4: a seal's number has to contain a digit, and {word} has none, so if the seal is broken or missing, log check T1-front broken"
}

test "a seal's number may have letters too, and a check takes any word" {
  resealed = status_after("{checked_load}\n08:00 seal T1-front IE-40211")
  expect resealed.equipment[0].seal == "IE-40211" and resealed.holds.is_empty()
  expect status_after("{checked_load}\n08:00 check T1-front missing").holds.map(hold => hold.causes)
    == [opened_at("08:00")]
}
