// When a load's name may be used again.
import ./fleet { Cause }
import ./helpers { refusal_of, status_after }

const cream: Str = "06:00 load C cream 3000 into T1-front via H1"

const name_is_spent: Str =
  "some of C has been delivered or none is left aboard, so a new load needs a new name"

// Each way in which the cream can leave for good.
fn cream_that_has_left() -> Text {
  leaving = each(
    "deliver 3000 from T1-front to Mallow via H1",
    "deliver 1000 from T1-front to Mallow via H1",
    "discard 3000 from T1-front",
  )
  "{cream}\n07:00 {leaving}"
}

test "a name can't be loaded again once some of its load is delivered, or all is discarded" {
  log = "{cream_that_has_left()}\n09:00 load C {each("cream", "milk")} 3000 into T1-front via H1"
  expect refusal_of(log) == "line 3: {name_is_spent}"
}

test "nor once some has been delivered in a blend, though the rest is in another compartment" {
  expect refusal_of("""
    06:00 load C milk 100 into T1-front
    06:10 load B milk 100 into T1-rear
    06:20 transfer 1 from T1-front into T1-rear
    06:30 deliver 1 from T1-rear to Mallow
    06:40 load C milk 100 into T1-front
    """)
    == "line 5: {name_is_spent}"
}

test "a load that has left still gets its lab result" {
  holds = status_after("{cream_that_has_left()}\n09:00 lab C failed").holds
  expect holds.map(hold => (hold.load, hold.causes)) == [("C", [Cause.failed_lab_test])]
}

test "a load can be added to while some is aboard, wherever that is, and none is delivered" {
  moved = each("discard 5 from T1-front", "transfer 3000 from T1-front into T2-rear")
  status = status_after("{cream}\n06:10 {moved}\n06:20 load C cream 2000 into T1-rear via H1")
  expect status.holds.is_empty()
  expect status.totals.aboard == if moved.starts_with("discard") { 4995 } else { 5000 }
}
