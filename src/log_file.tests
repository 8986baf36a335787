fn entries(text: Str) -> List<Entry> {
  var found = List<Entry>()
  each_entry(text, entry => found.push(entry))
  found
}

fn event(words: Str) -> Event { entries("2027-01-04T06:00:00Z {words}")[0].event }

fn mistake(words: Str) -> Text {
  _ = event(words) catch e { return e.message }
  "nothing"
}

test "each kind of event is read" {
  expect event("load A cream 900 into C via P H")
    == :load(Load { name: "A", product: :cream, liters: 900, into: "C", via: ["P", "H"] })
  expect event("transfer 5 from C into D via H")
    == :transfer(Transfer { liters: 5, source: "C", into: "D", via: ["H"] })
  expect event("deliver 5 from C to #2 via H")
    == :deliver(Delivery { liters: 5, source: "C", customer: "#2", via: ["H"] })
  expect event("deliver last 5 from C to Mallow")
    == :deliver(Delivery { liters: 5, source: "C", customer: "Mallow", is_last: true })
  expect event("discard 5 from C") == :discard(Discard { liters: 5, source: "C" })
  expect event("wash C start full") == :start_wash("C", "full")
  expect event("wash C end") == :end_wash("C")
  expect event("wash C abort") == :abort_wash("C")
  expect event("seal C 0041") == :seal("C", "0041")
  expect event("check C 0041") == :check_seal("C", "0041")
  expect event("check C broken") == :check_seal("C", none)
  expect event("lab A failed") == :lab("A", :failed)
  expect event("lab A passed") == :lab("A", :passed)
  expect event("lab A overturned") == :lab("A", :overturned)
  expect event("release A by QA") == :release("A", "QA")
}

// One that was dropped would never be traced.
test "every pump and hose of every kind of pumping is read" {
  via = List.filled_by(each(1..=6), number => Text("H{number}"))
  ending: Text = "via {via.join(" ")}"
  expect event("load A milk 9 into C {ending}")
    == :load(Load { name: "A", product: :milk, liters: 9, into: "C", via })
  expect event("transfer 9 from C into D {ending}")
    == :transfer(Transfer { liters: 9, source: "C", into: "D", via })
  expect event("deliver 9 from C to Mallow {ending}")
    == :deliver(Delivery { liters: 9, source: "C", customer: "Mallow", via })
  expect event("deliver last 9 from C to Mallow {ending}")
    == :deliver(Delivery { liters: 9, source: "C", customer: "Mallow", via, is_last: true })
  expect event("discard 9 from C {ending}") == :discard(Discard { liters: 9, source: "C", via })
}

test "a seal is put on just if its number has a digit, and a check takes any word" (text: Text) {
  // These have the characters on either side of the ten digits, and numerals of other kinds.
  middle = each("", "0", "5", "9", "/", ":", "O", "²", "٣", "５")
  letters = text.bytes.filter(byte => byte.is_letter()).utf8_lossy()
  word: Text = "{each("", "#", letters)}{middle}{each("", "é", letters)}"
  if word.is_empty() { return }

  if middle is "0" | "5" | "9" {
    expect event("seal C {word}") == :seal("C", word)
  } else {
    expect mistake("seal C {word}").starts_with("a seal's number has to contain a digit")
  }

  expect event("check C {word}") == :check_seal("C", if word == "broken" { none } else { word })
}

test "times are compared by their offsets, even in the hour that October repeats" {
  both = entries("2027-10-31T01:50:00+01:00 wash C end\n2027-10-31T01:10:00Z wash C end")
  expect both[1].at - both[0].at == 20m
  expect entries("2027-10-31T01:10:00 wash C end") fails lines.Mistake { line: 1, .. }
}

test "a line that can't be read says what was expected" {
  expect mistake("") == "expected an event after the time"
  expect mistake("drive T1").starts_with("expected load, transfer, ")
  expect mistake("seal C").starts_with("expected seal EQUIPMENT NUMBER")
  expect mistake("seal C broken").ends_with("log check C broken")
  expect mistake("lab A maybe") == "expected lab LOAD, and then passed, failed or overturned"
  expect mistake("release A{each("", " by", " QA", " by Mary Walsh")}")
    == "expected release LOAD by WHO, where WHO is one word"
  expect mistake("load A skim 1 into C") == "skim isn't milk, organic, cream or whey"
  liters = each("0", "-5", "1.5", "9,000", "9223372036854775808")
  expect mistake("discard {liters} from C") == "{liters} isn't a whole number of liters above 0"
  expect mistake("discard 1 from C {each("via", "H1", "# via H1")}")
    == "expected the end of the line, or via and some pumps or hoses"
}

test "only a delivery takes the word last, and it still needs its liters" {
  expect mistake("transfer last 5 from C into D").starts_with("expected transfer LITERS ")
  expect mistake("discard last 5 from C").starts_with("expected discard LITERS ")
  expect mistake("deliver 5 last from C to Mallow").starts_with("expected deliver [last] LITERS ")
  expect mistake("deliver last from C to Mallow") == "last isn't a whole number of liters above 0"
  expect event("deliver 5 from last to last")
    == :deliver(Delivery { liters: 5, source: "last", customer: "last" })
}

test "a refusal is reported with its line, counting blank lines and comments" {
  text = "# Monday\n\n2027-01-04T06:00:00Z wash H1 end\n"
  expect each_entry(text, _ => { fail Refusal.not_being_washed("H1") }) fails lines.Mistake {
    line: 3,
    message: "no wash of H1 has been started",
  }
}
