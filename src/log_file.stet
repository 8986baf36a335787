// Reads the log's entries from text. README.md describes the format.
import time
import ./events { Delivery, Discard, Entry, Event, LabResult, Load, Refusal, Transfer, Volume }
import ./lines { BadLine }
import ./rules_file { parse_product }

// Passes on each entry in turn. A line that can't be read or is refused fails with its number.
pub fn each_entry(text: Str, handle: fn(Entry) fails Refusal) {
  lines.each_line(text, (_, words) => {
    entry = Entry { at: parse_time(words[0]), event: parse_event(words[1..]) }
    handle(entry) catch refusal { fail BadLine { message: "{refusal}" } }
  })
}

// The offset is required, since Irish clocks repeat an hour each October.
pub fn parse_time(word: Str) -> Moment {
  time.parse(word)
    else fail BadLine { message: "{word} isn't a time, such as 2027-01-07T06:30:00Z" }
}

fn parse_event(words: [Str]) -> Event {
  match words {
    ["load", name, product, liters, "into", into, ..] => :load(Load {
      name,
      product: parse_product(product),
      liters: parse_liters(liters),
      into,
      via: parse_via(words[6..]),
    })
    ["transfer", liters, "from", source, "into", into, ..] =>
      :transfer(Transfer { liters: parse_liters(liters), source, into, via: parse_via(words[6..]) })
    ["deliver", liters, "from", source, "to", customer, ..] => :deliver(Delivery {
      liters: parse_liters(liters),
      source,
      customer,
      via: parse_via(words[6..]),
    })
    ["deliver", "last", liters, "from", source, "to", customer, ..] => :deliver(Delivery {
      liters: parse_liters(liters),
      source,
      customer,
      via: parse_via(words[7..]),
      is_last: true,
    })
    ["discard", liters, "from", source, ..] =>
      :discard(Discard { liters: parse_liters(liters), source, via: parse_via(words[4..]) })
    ["wash", equipment, "start", wash] => :start_wash(equipment, wash)
    ["wash", equipment, "end"] => :end_wash(equipment)
    ["wash", equipment, "abort"] => :abort_wash(equipment)
    ["seal", equipment, number] => :seal(equipment, parse_seal_number(number, equipment))
    ["check", equipment, "broken"] => :check_seal(equipment, none)
    ["check", equipment, number] => :check_seal(equipment, number)
    ["lab", load, word] if LabResult.from_name(word) is some(result) => :lab(load, result)
    ["release", load, "by", who] => :release(load, who)
    [verb, ..] => fail BadLine { message: "expected {usage(verb)}" }
    [] => fail BadLine { message: "expected an event after the time" }
  }
}

table usage(verb: Str) -> Str {
  "load"     => "load NAME PRODUCT LITERS into COMPARTMENT [via ...]"
  "transfer" => "transfer LITERS from COMPARTMENT into COMPARTMENT [via ...]"
  "deliver"  => "deliver [last] LITERS from COMPARTMENT to CUSTOMER [via ...]"
  "discard"  => "discard LITERS from COMPARTMENT [via ...]"
  "wash"     => "wash EQUIPMENT, and then start WASH, end or abort"
  "seal"     => "seal EQUIPMENT NUMBER, or for a broken one, check EQUIPMENT broken"
  "check"    => "check EQUIPMENT, and then the seal's number or broken"
  "lab"      => "lab LOAD, and then passed, failed or overturned"
  "release"  => "release LOAD by WHO, where WHO is one word"
  else       => "load, transfer, deliver, discard, wash, seal, check, lab or release"
}

fn parse_liters(word: Str) -> Volume {
  if word.to_int() is some(number) and Volume.of(number) is some(liters) { return liters }
  fail BadLine { message: "{word} isn't a whole number of liters above 0" }
}

// A word such as "missing" mustn't go on record as a new seal, which would hide the broken one.
fn parse_seal_number(word: Str, equipment: Str) -> Text {
  if word.bytes.any(byte => byte.is_digit()) { return word }
  fail BadLine {
    message: "a seal's number has to contain a digit, and {word} has none, so if the seal is broken or missing, log check {equipment} broken",
  }
}

fn parse_via(words: [Str]) -> List<Text> {
  match words {
    [] => []
    ["via", _, ..] => words[1..].map(word => Text(copy word))
    else => fail BadLine { message: "expected the end of the line, or via and some pumps or hoses" }
  }
}
