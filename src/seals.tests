import ./fleet { Cause, RequiredWash }
import ./helpers { at, status_after }

const sealed_load: Str = "06:00 load A milk 100 into T1-front\n06:05 seal T1-front 41"

test "a check that finds the seal that was put on changes nothing" {
  status = status_after("{sealed_load}\n07:00 check T1-front 41")
  expect status == status_after(sealed_load)
  expect status.equipment[0].seal == "41" and status.holds.is_empty()
}

test "a seal that's broken or swapped holds the load, and follows it" {
  status = status_after("""
    {sealed_load}
    07:00 check T1-front {each("broken", "42")}
    07:10 deliver 100 from T1-front to Mallow via H1
    07:20 load B milk 100 into T1-rear via H1
    """)
  expect status.holds.map(hold => hold.causes[0]) == [
    Cause.exposed(:broken_seal("T1-front"), "T1-front", at("07:00")),
    Cause.exposed(:broken_seal("T1-front"), "H1", at("07:20")),
  ]
}

test "pumping or washing takes a seal off, so it can't be found there afterward" {
  opened = each(
    "{sealed_load}\n06:10 load B milk 1 into T1-front",
    "{sealed_load}\n06:10 discard 1 from T1-front",
    "06:05 seal T1-front 41\n06:10 wash T1-front start rinse",
  )
  expect status_after(opened).equipment[0].seal is none
  expect status_after("{opened}\n07:00 check T1-front 41").equipment[0].contaminant
    == :broken_seal("T1-front")
}

test "a broken seal needs a wash that starts after it's found, and a new seal doesn't help" {
  log = """
    06:00 wash T1-front start full
    06:10 check T1-front broken
    07:00 wash T1-front end
    07:10 seal T1-front 43
    07:20 check T1-front 43
    """
  expect status_after(log).equipment[0].advice[0].wash
    == RequiredWash { name: "full", reason: :contaminated }

  washed = status_after("{log}\n08:00 wash T1-front start full\n09:00 wash T1-front end")
  expect washed.equipment[0].advice.all(advice => advice.may_carry())
}
