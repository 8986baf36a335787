import ./helpers { caustic, example_rules, example_rules_text, full, rinse }

test "the example's washes, table and equipment are read" {
  example = example_rules()
  expect example.wash(caustic) == Wash { name: "caustic", takes: 20m, lasts: 24h }
  expect example.separation(:milk, :milk) == rules.no_wash
  expect example.separation(:milk, :cream) == rinse
  expect example.separation(:cream, :milk) == caustic
  expect example.after_failure == full
  expect example.equipment.size == 7
  expect example.equipment[4] == Equipment { name: "P1", kind: :pump }
}

test "the columns can be in any order" {
  swapped = parse(example_rules_text().replace("milk     organic", "organic  milk"))
  expect swapped.separation(:whey, :milk) == full
  expect swapped.separation(:whey, :organic) == caustic
}

test "an unknown load needs the strongest wash that any load could" {
  lenient = parse(example_rules_text().replace("failure  full", "failure  caustic"))
  expect lenient.separation(none, :organic) == full
  expect lenient.separation(none, :whey) == caustic
}

test "a file from Windows reads the same" {
  expect parse("\u{feff}" + example_rules_text().replace("\n", "\r\n")) == example_rules()
}

// What's wrong with the example once one piece of it has been replaced.
fn mistake(piece: Str, replacement: Str) -> Text {
  _ = parse(example_rules_text().replace(piece, replacement)) catch e { return "{e}" }
  "nothing"
}

test "a mistake in a wash is reported with its line" {
  expect mistake("takes 5m", "") == "line 2: expected: wash NAME takes DURATION lasts DURATION"
  expect mistake("12h", "12") == "line 2: 12 isn't a duration, such as 20m or 24h"
  expect mistake("12h", "-12h") == "line 2: -12h isn't a duration, such as 20m or 24h"
  expect mistake("12h", "0h") == "line 2: a wash has to last for some time"
  expect mistake("wash rinse", "wash -") == "line 2: - stands for no wash, so it can't name one"
  expect mistake("wash full", "wash rinse") == "line 4: the wash rinse is listed twice"
}

test "a table with a gap or a doubt is refused" {
  expect mistake("cream    whey", "cream cream")
    == "line 7: the heading has to name milk, organic, cream and whey once each"
  expect mistake("before", "# before") == "line 8: the table's `before` line has to come first"
  expect mistake("after milk", "before") == "line 8: the table already has a heading"
  expect mistake("after milk", "after skim") == "line 8: skim isn't milk, organic, cream or whey"
  expect mistake("after milk     -", "after milk")
    == "line 8: expected a wash or - for each of the four products"
  expect mistake("after organic", "after milk") == "line 9: there's already a row for milk"
  expect mistake("failure  full", "failure -") == "line 14: no wash above is named -"
  expect mistake("failure  full", "failure") == "line 14: expected: after failure WASH"
  expect mistake("pump P1", "after failure rinse") == "line 17: there's already a row for failure"
  expect mistake("after whey", "# after whey") == "the table has no row `after whey`"
  expect mistake("after failure", "# after failure") == "the table has no row `after failure`"
}

test "equipment needs a kind, and a name of its own" {
  expect mistake("hose H1", "hose P1") == "line 18: P1 is listed twice"
  expect mistake("pump P1", "valve V1")
    == "line 17: expected wash, before, after, compartment, hose or pump, and its details"
}

test "damaged rules are read or refused, and never cause a panic" (position: u16, byte: Ascii) {
  var damaged = copy example_rules_text().bytes
  damaged[Int(position) % damaged.size] = byte
  _ = parse(damaged.utf8_lossy()) catch _ { return }
}
