// A new seal that's logged over one that's still on record.
import ./fleet { Cause, Delivered, Hold, RequiredWash }
import ./helpers { at, fleet_after, status_after }

const sealed_load: Str = "06:00 load A milk 3000 into T1-front\n06:10 seal T1-front 111"
const delivery: Str = "08:10 deliver 1000 from T1-front to Mallow via H1"

fn opened_at(clock: Str) -> List<Cause> {
  [:exposed(:broken_seal("T1-front"), "T1-front", at(clock))]
}

test "a seal that's replaced unchecked counts as broken at that time" {
  swapped = "{sealed_load}\n07:00 seal T1-front 222"
  expect fleet_after(swapped).status(at("07:30")).equipment[0].seal == "222"

  status = status_after("{swapped}\n08:00 check T1-front 222\n{delivery}")
  expect status.holds == [
    Hold {
      load: "A",
      product: :milk,
      causes: opened_at("07:00"),
      aboard: ["T1-front"],
      deliveries: [Delivered { customer: "Mallow", at: at("08:10") }],
    },
  ]

  soiled = status.equipment.filter(equipment => equipment.contaminant == :broken_seal("T1-front"))
  expect soiled.map(equipment => equipment.name) == ["T1-front", "H1"]
  for equipment in soiled {
    for advice in equipment.advice {
      expect advice.wash == RequiredWash { name: "full", reason: :contaminated }
    }
  }
}

test "replacing a seal that was found intact holds nothing, and nor does logging one again" {
  resealing = each(
    "06:55 check T1-front 111\n07:00 seal T1-front 222\n08:00 check T1-front 222",
    "07:00 seal T1-front 111\n08:00 check T1-front 111",
    "06:55 check T1-front 111\n06:58 seal T1-front 111\n07:00 seal T1-front 222",
    "06:55 discard 1 from T1-front\n07:00 seal T1-front 222",
  )
  status = status_after("{sealed_load}\n{resealing}\n{delivery}")
  expect status.holds.is_empty()
  expect status.equipment[0].advice[0].may_carry()
}

test "a check of the old seal doesn't vouch for the new one" {
  last = each("333", "111")
  status = status_after("""
    {sealed_load}
    06:55 check T1-front 111
    07:00 seal T1-front 222
    07:30 seal T1-front {last}
    """)
  expect status.holds.map(hold => hold.causes) == [opened_at("07:30")]
  expect status.equipment[0].seal == last
}

test "a swapped seal interrupts a wash, as a broken one does" {
  status = status_after("""
    06:00 wash H1 start full
    06:10 seal H1 111
    06:20 seal H1 222
    07:00 wash H1 end
    07:10 load A milk 1 into T1-front via H1
    """)
  expect status.holds.map(hold => hold.causes[0])
    == [Cause.exposed(:broken_seal("H1"), "H1", at("07:10"))]
}
