// Deliveries that say that they emptied their compartment.
import ./events { Delivery }
import ./fleet { Delivered }
import ./helpers { at, held, refusal_of, report_after, status_after }
import ./random_logs { Trial }

fn last_line(log: Str) -> Text {
  report_after(log).lines().last() else panic("a report has lines")
}

fn delivered_and_washed(amount: Str) -> Text {
  """
    06:00 load A milk 9000 into T1-front
    07:00 deliver {amount} from T1-front to Mallow
    07:10 wash T1-front start full
    07:55 wash T1-front end
    """
}

test "a compartment can be washed after its last delivery, with no discard" {
  log = delivered_and_washed("last 8988")
  expect status_after(log).equipment[0].advice.all(advice => advice.may_carry())
  expect last_line(log) == "9000 L loaded = 8988 delivered + 12 discarded + 0 aboard"
  expect refusal_of(delivered_and_washed("8988"))
    == "line 3: T1-front can't be washed with 12 L aboard"
}

test "the reading has to be within 1% of what's aboard" {
  expect last_line(delivered_and_washed("last 9000"))
    == "9000 L loaded = 9000 delivered + 0 discarded + 0 aboard"
  expect last_line(delivered_and_washed("last 8910"))
    == "9000 L loaded = 8910 delivered + 90 discarded + 0 aboard"
  expect refusal_of(delivered_and_washed("last 0"))
    == "line 2: 0 isn't a whole number of liters above 0"
  reading = each(8909, 9091, 9100)
  expect refusal_of(delivered_and_washed("last {reading}"))
    == "line 2: a reading of {reading} L isn't within 1% of the 9000 L that T1-front holds"
}

test "a reading that's up to 1% high gives the report of an exact one" {
  log = delivered_and_washed("last {each(9001, 9050, 9090)}")
  expect status_after(log) == status_after(delivered_and_washed("last 9000"))
  expect last_line(log) == "9000 L loaded = 9000 delivered + 0 discarded + 0 aboard"
}

test "the 1% is of what's left, and not of what was loaded" {
  start = "06:00 load A milk 9000 into T1-front\n07:00 deliver 8801 from T1-front to Mallow"
  log: Text = "{start}\n08:00 deliver last 198 from T1-front to Ballineen"
  expect last_line(log) == "9000 L loaded = 8999 delivered + 1 discarded + 0 aboard"
  expect refusal_of(log.replace("198", "197"))
    == "line 3: a reading of 197 L isn't within 1% of the 199 L that T1-front holds"
  expect refusal_of("{log}\n08:10 deliver last 1 from T1-front to Mallow")
    == "line 4: a reading of 1 L isn't within 1% of the 0 L that T1-front holds"
}

test "a last delivery takes all of a blend, is listed once, and contaminates its hose" {
  log = """
    06:00 load A milk 4000 into T1-front
    06:30 load B milk 5000 into T1-front
    07:00 deliver last 8990 from T1-front to Mallow via H1
    07:30 load C milk 2000 into T1-rear via H1
    09:00 lab A failed
    """
  holds = status_after(log).holds
  expect holds.map(hold => hold.load) == ["A", "B", "C"]
  for hold in holds[..2] {
    expect hold.deliveries == [Delivered { customer: "Mallow", at: at("07:00") }]
    expect hold.aboard.is_empty()
  }

  expect holds[2].causes == [:exposed(:failed_load("A"), "H1", at("07:30"))]
  expect held("{log}\n09:30 release A by QA") == ["B", "C"]
}

test "a last delivery differs from a plain one of everything only in the totals, then or later" {
  var plain = Trial.new(each(0..150))
  var metered = copy plain, unseen = 0
  for _ in 0..8 {
    _ = metered.fill_for_delivery()
    whole = plain.fill_for_delivery() else continue
    reading = whole.liters - whole.liters / 100
    plain.add(:deliver(whole))
    metered.add(:deliver(Delivery { ..whole, liters: reading, is_last: true }))
    unseen += whole.liters - reading

    var expected = plain.fleet.status(plain.now)
    expected.totals.delivered -= unseen
    expected.totals.discarded += unseen
    expect metered.fleet.status(metered.now) == expected
  }
}
