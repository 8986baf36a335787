import ./fleet { Cause, Delivered, RequiredWash }
import ./helpers { at, refusal_of, status_after }

const sealed_load: Str = "06:00 load A milk 100 into T1-front\n06:05 seal T1-front 41"

test "a check that finds the seal that was put on changes nothing" {
  status = status_after("{sealed_load}\n07:00 check T1-front 41")
  expect status == status_after(sealed_load)
  expect status.equipment[0].seal == "41" and status.holds.is_empty()
}

test "a seal that's broken or swapped holds the load, and follows it" {
  status = status_after("""
    {sealed_load}
    07:00 check T1-front {each("broken", "42")}
    07:10 deliver 100 from T1-front to Mallow via H1
    07:20 load B milk 100 into T1-rear via H1
    """)
  expect status.holds.map(hold => hold.causes[0]) == [
    Cause.exposed(:broken_seal("T1-front"), "T1-front", at("07:00")),
    Cause.exposed(:broken_seal("T1-front"), "H1", at("07:20")),
  ]
}

test "pumping takes a seal off, so it can't be checked afterward" {
  pumping = each("load B milk 1 into T1-front", "discard 1 from T1-front")
  opened: Text = "{sealed_load}\n06:10 {pumping}"
  expect status_after(opened).equipment[0].seal is none
  expect refusal_of("{opened}\n07:00 check T1-front 41") == checked_too_late(4, "T1-front")
}

test "washing takes a seal off, so it can't be found there afterward" {
  opened = "06:05 seal T1-front 41\n06:10 wash T1-front start rinse"
  expect status_after(opened).equipment[0].seal is none
  expect status_after("{opened}\n07:00 check T1-front 41").equipment[0].contaminant
    == :broken_seal("T1-front")
}

test "a broken seal needs a wash that starts after it's found, and a new seal doesn't help" {
  log = """
    06:00 wash T1-front start full
    06:10 check T1-front broken
    07:00 wash T1-front end
    07:10 seal T1-front 43
    07:20 check T1-front 43
    """
  expect status_after(log).equipment[0].advice[0].wash
    == RequiredWash { name: "full", reason: :contaminated }

  washed = status_after("{log}\n08:00 wash T1-front start full\n09:00 wash T1-front end")
  expect washed.equipment[0].advice.all(advice => advice.may_carry())
}

fn checked_too_late(line: Int, equipment: Str) -> Text {
  "line {line}: a pumping has taken the seal off {equipment}, so log this check before that pumping or, if the seal stayed on, log the seal again after it"
}

const sealed_tank: Str = "06:00 load A milk 9000 into T1-front\n06:10 seal T1-front 111"

test "a broken seal has to be logged before the delivery that took it off" {
  (delivery, broken) = ("08:00 deliver 9000 from T1-front to Mallow", "08:00 check T1-front broken")
  expect refusal_of("{sealed_tank}\n{delivery}\n{broken}") == checked_too_late(4, "T1-front")
  expect refusal_of("{sealed_tank}\n07:00 check T1-front 111\n{delivery}\n{broken}")
    == checked_too_late(5, "T1-front")

  holds = status_after("{sealed_tank}\n{broken}\n{delivery}").holds
  expect holds.map(hold => hold.load) == ["A"]
  expect holds[0].causes == [:exposed(:broken_seal("T1-front"), "T1-front", at("08:00"))]
  expect holds[0].deliveries == [Delivered { customer: "Mallow", at: at("08:00") }]
}

test "a hose's seal can't be checked after the pumping that took it off" {
  expect refusal_of("""
    05:00 seal H1 5
    06:00 load A milk 9000 into T1-front via H1
    06:00 check H1 broken
    """)
    == checked_too_late(3, "H1")
}

test "a check is accepted again once a wash has started, and doesn't reach back" {
  status = status_after("""
    {sealed_tank}
    08:00 deliver 9000 from T1-front to Mallow
    08:10 wash T1-front start rinse
    08:12 check T1-front broken
    """)
  expect status.holds.is_empty()
  for advice in status.equipment[0].advice {
    expect advice.wash == RequiredWash { name: "full", reason: :contaminated }
  }
}

test "a seal that stayed on through a pumping has to be logged again before it's checked" {
  (delivery, check) = ("08:00 deliver 4000 from T1-front to Mallow", "09:00 check T1-front 111")
  expect refusal_of("{sealed_tank}\n{delivery}\n{check}") == checked_too_late(4, "T1-front")
  expect status_after("{sealed_tank}\n{delivery}\n08:00 seal T1-front 111\n{check}").holds
    .is_empty()

  never_sealed = status_after("06:00 load A milk 9000 into T1-front\n{delivery}\n{check}")
  expect never_sealed.holds.map(hold => hold.causes)
    == [[Cause.exposed(:broken_seal("T1-front"), "T1-front", at("09:00"))]]
}

const checked_tank: Str = "{sealed_tank}\n07:00 check T1-front 111"

test "a word with no digit can't be put on as a seal" {
  word = each("missing", "Broken", "broken")
  expect refusal_of("{checked_tank}\n08:00 seal T1-front {word}")
    == "line 4: a seal's number has to contain a digit, and {word} has none, so if the seal is broken or missing, log check T1-front broken"
}

test "a seal's number may have letters too, and a check takes any word" {
  resealed = status_after("{checked_tank}\n08:00 seal T1-front IE-40211")
  expect resealed.equipment[0].seal == "IE-40211" and resealed.holds.is_empty()
  expect status_after("{checked_tank}\n08:00 check T1-front missing").holds.map(hold => hold.causes)
    == [[Cause.exposed(:broken_seal("T1-front"), "T1-front", at("08:00"))]]
}
