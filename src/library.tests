// README.md's example of the library.
import ./events { Entry, Load }
import ./fleet { Fleet }
import ./helpers
import ./rules_file

fn loads_to_hold(rules_text: Str, now: Moment) -> List<Text> {
  var tankers = Fleet.new(rules_file.parse(rules_text))
  tankers.record(Entry { at: now - 2h, event: :start_wash("T1-front", "full") })
  tankers.record(Entry { at: now - 1h, event: :end_wash("T1-front") })
  load = Load { name: "Walsh-104", product: :milk, liters: 9000, into: "T1-front" }
  tankers.record(Entry { at: now - 1h, event: :load(load) })
  tankers.record(Entry { at: now, event: :lab("Walsh-104", :failed) })
  tankers.status(now).holds.map(hold => hold.load)
}

test "the library can be used without a log file" {
  expect loads_to_hold(helpers.example_rules_text(), helpers.at("12:00")) == ["Walsh-104"]
}
