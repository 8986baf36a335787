// What several modules' tests share.
import ./events { Entry }
import ./fleet { Fleet, Status }
import ./log_file
import ./rules { Rules, Strength }
import ./rules_file

pub const example_rules_bytes: [u8] = embed "../example/rules.txt"

pub const rinse: Strength = 1
pub const caustic: Strength = 2
pub const full: Strength = 3

pub fn example_rules_text() -> Text { example_rules_bytes.utf8() else panic("the example is text") }

pub fn example_rules() -> Rules { rules_file.parse(example_rules_text()) }

// A time such as 06:30, on the day of the tests.
pub fn at(clock: Str) -> Moment { log_file.parse_time("2027-01-04T{clock}:00Z") }

// Gives everything a full wash that ends at 05:00, and then replays lines that begin like "06:30 ".
pub fn fleet_after(log: Str) -> Fleet {
  var fleet = Fleet.new(example_rules())
  names = example_rules().equipment.map(equipment => equipment.name)
  for name in names {
    fleet.record(Entry { at: at("04:00"), event: :start_wash(name, "full") })
  }

  for name in names {
    fleet.record(Entry { at: at("05:00"), event: :end_wash(name) })
  }

  dated = log.lines().map(line => "{at(line[..5])}{line[5..]}")
  log_file.each_entry(dated.join("\n"), entry => fleet.record(entry))
  fleet
}

pub fn status_after(log: Str) -> Status { fleet_after(log).status(at("12:00")) }

// What the dispatcher is told of a log's mistake.
pub fn refusal_of(log: Str) -> Text? {
  _ = fleet_after(log) catch e { return "{e}" }
  none
}
