// What several modules' tests share.
import ./fleet { Fleet, Hold, Status }
import ./log_file
import ./report
import ./rules { Rules, Strength }
import ./rules_file

pub const example_rules_bytes: [u8] = embed "../example/rules.txt"

pub const rinse: Strength = 1
pub const caustic: Strength = 2
pub const full: Strength = 3

pub fn example_rules_text() -> Text { example_rules_bytes.utf8() else panic("the example is text") }

pub fn example_rules() -> Rules { rules_file.parse(example_rules_text()) }

// A time such as 06:30, on the day of the tests.
pub fn at(clock: Str) -> Moment { log_file.parse_time("2027-01-04T{clock}:00Z") }

// Puts lines that begin like "06:30 " on the day of the tests.
pub fn dated(log: Str) -> Text {
  log.lines().map(line => "2027-01-04T{line[..5]}:00Z{line[5..]}\n").join("")
}

// A log that gives everything a full wash, from 04:00 to 04:45.
pub fn morning_washes() -> Text {
  equipment = example_rules().equipment
  starts = equipment.map(item => "04:00 wash {item.name} start full\n")
  ends = equipment.map(item => "04:45 wash {item.name} end\n")
  dated((starts + ends).join(""))
}

// Replays the morning's washes, and then lines that begin like "06:30 ". A mistake's line number
// doesn't count the washes.
pub fn fleet_after(log: Str) -> Fleet {
  var fleet = Fleet.new(example_rules())
  log_file.each_entry(morning_washes(), entry => fleet.record(entry))
  log_file.each_entry(dated(log), entry => fleet.record(entry))
  fleet
}

pub fn status_after(log: Str) -> Status { fleet_after(log).status(at("12:00")) }

pub fn report_after(log: Str) -> Text { report.text(status_after(log)) }

pub fn held(log: Str) -> List<Text> { status_after(log).holds.map(hold => hold.load) }

// What the dispatcher is told of a log's mistake.
pub fn refusal_of(log: Str) -> Text? {
  _ = fleet_after(log) catch e { return "{e}" }
  none
}

// The lines below a heading of a report, which is a section's title or the first line of a hold.
// They lose the indent that puts them under it.
pub fn lines_under(printed: Str, heading: Str) -> List<Text> {
  parts = printed.split_text("\n{heading}\n").list()
  [_, below] = parts else panic("the report has that heading just once")
  is_hold = heading.starts_with("  ")
  indent = if is_hold { "    " } else { "  " }
  var found = List<Text>()
  for line in below.lines() {
    if line.is_empty() or (is_hold and not line.starts_with(indent)) { break }
    found.push(line.strip_prefix(indent) else panic("a section's lines are indented"))
  }

  found
}

pub fn lines_about(printed: Str, hold: Hold) -> List<Text> {
  lines_under(printed, "  {hold.load} ({hold.product.name})")
}

// The lines of a load's hold in the report, with their times shortened.
pub fn hold_of(load: Str, log: Str) -> List<Text> {
  status = status_after(log)
  hold = status.holds.first_where(hold => hold.load == load) else panic("the load is held")
  lines_about(report.text(status).replace("2027-01-04T", "").replace(":00Z", ""), hold)
}

// The lines of a report that say which washes some equipment needs, without its name.
pub fn washes_for(equipment: Str, printed: Str) -> List<Text> {
  lines_under(printed, "Required washes")
    .filter_map(line => { Text(copy try line.strip_prefix("{equipment}: ")) })
}

// The lines under "Usable compartments", if every product may go in the same ones.
pub fn usable_for_all(compartments: Str) -> List<Text> {
  ["milk", "organic", "cream", "whey"].map(product => Text("{product}: {compartments}"))
}
