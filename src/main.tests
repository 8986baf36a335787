// These tests run the real main on a simulated machine.
import server/scenarios { CommandResult, run_command, start_command, write_file }
import ./helpers { dated, example_rules, lines_under, morning_washes, usable_for_all }

const example_log: [u8] = embed "../example/log.txt"
const example_report: [u8] = embed "../example/report.txt"
const readme: [u8] = embed "../README.md"

const at_noon: Str = "rules log --at 2027-01-04T12:00:00Z"

fn with_tool(scene: fn()) {
  scenarios.run(
    main,
    autostart: false,
    files: [("rules", helpers.example_rules_bytes), ("log", example_log)],
    scene,
  )
}

fn refusal(exit_code: u8, message: Str) -> CommandResult {
  CommandResult { exit_code, stderr: "tankwash: {message}\n" }
}

test "the example gives its report" with scenarios {
  with_tool(() => {
    expect run_command(at_noon) == CommandResult { stdout: example_report.utf8_lossy() }
  })
}

test "README.md shows the example's report" {
  expect readme.utf8_lossy().contains("```text\n{example_report.utf8_lossy()}```")
}

test "an empty log gets a report, in which nothing is usable" with scenarios {
  with_tool(() => {
    write_file("log", "")
    result = run_command(at_noon)
    expect result.exit_code == 0
    expect lines_under(result.stdout, "Usable compartments") == usable_for_all("none")
    expect lines_under(result.stdout, "Required washes")
      == ["T1-front", "T1-rear", "T2-front", "T2-rear", "P1", "H1", "H2"].map(
        name => Text("{name}: full before any load (earlier loads unknown)")
      )
    expect lines_under(result.stdout, each("Loads to hold", "Aboard")) == ["none"]
    expect result.stdout.ends_with("\n0 L loaded = 0 delivered + 0 discarded + 0 aboard\n")
  })
}

test "times may have any offset, and are reported in UTC" with scenarios {
  with_tool(() => {
    log = """
      2027-01-04T07:00:00+01:00 load A milk 4000 into T1-front
      2027-01-04T06:30:00Z deliver 4000 from T1-front to Mallow
      2027-01-04T09:00:00+01:00 lab A failed
      """
    write_file("log", "{morning_washes()}{log}")
    result = run_command("rules log --at 2027-01-04T13:00:00+01:00")
    expect result.exit_code == 0 and result.stdout.starts_with("Status at 2027-01-04T12:00:00Z\n")
    expect lines_under(result.stdout, "  A (milk)")
      == ["failed its lab test", "delivered to Mallow at 2027-01-04T06:30:00Z"]
  })
}

test "an earlier time shows what was known then, and says what it leaves out" with scenarios {
  with_tool(() => {
    before = run_command("rules log --at 2027-01-04T10:59:59Z").stdout
    expect before.contains("Loads to hold\n  none\n")
    expect before.ends_with("\nThis leaves out 1 later entry.\n")
    expect run_command("rules log --at 2027-01-04T11:00:00Z").stdout.contains("failed its lab test")
  })
}

test "--at gives the report of a log that ended then, wherever that falls" {
  entries = example_log.utf8_lossy()
    .lines()
    .filter(line => line.starts_with("2027"))
    .map(line => Text(copy line))
  cutoff = log_file.parse_time(entries[each(0..entries.size)][..20]) - each(0us, 1us)
  earlier = entries.filter(line => log_file.parse_time(line[..20]) <= cutoff)

  (whole, later_entries) = replay(example_rules(), entries.join("\n"), cutoff)
  (shortened, _) = replay(example_rules(), earlier.join("\n"), helpers.at("12:00"))
  expect whole.status(cutoff) == shortened.status(cutoff)
  expect later_entries == entries.size - earlier.size
}

test "without --at, washes are judged by the clock, and not by the last entry" with scenarios {
  with_tool(() => {
    for (age, usable) in [(47h, "T1-front"), (49h, "none")] {
      end = Clock.now() - age
      write_file("log", "{end - 1h} wash T1-front start full\n{end} wash T1-front end")
      expect run_command("rules log").stdout.contains("  milk: {usable}\n")
    }
  })
}

test "a mistyped date can't hide a failed result" with scenarios {
  with_tool(() => {
    write_file("log", example_log.utf8_lossy().replace("2027-01-04T11", "2207-01-04T11"))
    result = run_command("rules log")
    expect result.exit_code == 1 and result.stderr.ends_with("mend their times or pass --at\n")

    write_file("log", example_log.utf8_lossy().replace("2027-01-04T09:35", "2207-01-04T09:35"))
    expect run_command(at_noon).stderr.starts_with("tankwash: log: line 30: this is earlier than ")
  })
}

test "a comment that ends in a carriage return can't hide a failed result" with scenarios {
  with_tool(() => {
    line_end = each("\n", "delivered.\n")
    write_file("log", example_log.utf8_lossy().replace(line_end, line_end.replace("\n", "\r")))
    expect run_command(at_noon) == CommandResult { stdout: example_report.utf8_lossy() }
  })
}

test "files that are missing or wrong are reported" with scenarios {
  with_tool(() => {
    expect run_command("rules x") == refusal(2, `"x": no such file or folder`)
    expect run_command("rules log --at noon").exit_code == 2
    write_file("log", "2027-01-04T06:00:00Z discard 5 from T1-front")
    expect run_command(at_noon) == refusal(1, "log: line 1: T1-front holds only 0 L")
    write_file("rules", "")
    expect run_command(at_noon) == refusal(1, "rules: the table has no row `after milk`")
  })
}

test "a name that's reused after its delivery gets no report" with scenarios {
  with_tool(() => {
    write_file(
      "log",
      """
        2027-01-04T06:00:00Z load C cream 3000 into T1-front via H1
        2027-01-04T07:00:00Z deliver 3000 from T1-front to Mallow via H1
        2027-01-04T09:00:00Z load C cream 3000 into T1-front via H1
        """,
    )
    why = "some of C has been delivered or none is left aboard, so a new load needs a new name"
    expect run_command(at_noon) == refusal(1, "log: line 3: {why}")
  })
}

// The example's log, and then lines that begin like "11:30 ".
fn write_example_and(lines: Str) {
  write_file("log", "{example_log.utf8_lossy()}{dated(lines)}")
}

test "an overturned result gives the report of a log without it" with scenarios {
  with_tool(() => {
    write_file("log", example_log.utf8_lossy().replace("2027-01-04T11:00:00Z lab", "# lab"))
    without = run_command(at_noon)
    expect without.stdout.contains("Loads to hold\n  none\n")
    expect without.stdout.contains("  milk: T1-front, T1-rear (top up), T2-front\n")

    write_example_and("11:30 lab Walsh-104 overturned")
    expect run_command(at_noon) == without
    expect run_command("rules log --at 2027-01-04T11:15:00Z").stdout.contains("failed its lab test")

    write_example_and("11:30 lab Byrne-221 overturned")
    expect run_command(at_noon)
      == refusal(1, "log: line 31: Byrne-221 has no failed result to overturn")
  })
}

// The example's report, with other text in place of its holds.
fn example_report_with(holds: Str) -> Text {
  whole = example_report.utf8_lossy()
  (above, below) = (whole.cut_text("Loads to hold\n").0, whole.cut_text("\nAboard\n").1)
  "{above}Loads to hold\n{holds}\n\nAboard\n{below else panic("the report has that title")}"
}

test "a released load is listed apart while it's aboard, and the rest is as before" with scenarios {
  with_tool(() => {
    walsh =
      "  Walsh-104 (milk)\n    failed its lab test\n    delivered to Mallow at 2027-01-04T08:00:00Z"
    released = "Released\n  Byrne-221 (milk): released by QA at 2027-01-04T11:30:00Z"
    write_example_and("11:30 release Byrne-221 by QA")
    expect run_command(at_noon)
      == CommandResult { stdout: example_report_with("{walsh}\n\n{released}") }

    write_example_and("11:30 release Byrne-221 by QA\n11:40 release Walsh-104 by QA")
    expect run_command(at_noon).stdout == example_report_with("  none\n\n{released}")
    expect run_command("rules log --at 2027-01-04T11:15:00Z").stdout
      == example_report.utf8_lossy().replace("T12:00", "T11:15")
        + "\nThis leaves out 2 later entries.\n"

    write_example_and("11:30 release Nobody by QA")
    expect run_command(at_noon) == refusal(1, "log: line 31: nothing named Nobody has been loaded")
  })
}

test "a released load is held again if it leaves through a contaminated hose" with scenarios {
  with_tool(() => {
    log = "11:30 release Byrne-221 by QA\n11:40 deliver 7500 from T1-rear to Mallow"
    write_example_and("{log} via H1")
    expect run_command(at_noon).stdout.contains("""
        Byrne-221 (milk)
          exposed to failed load Walsh-104 in H1 at 2027-01-04T11:40:00Z
          last released by QA at 2027-01-04T11:30:00Z
          delivered to Mallow at 2027-01-04T11:40:00Z

      Aboard
      """)

    write_example_and(log)
    result = run_command(at_noon)
    expect result.exit_code == 0 and not result.stdout.contains("Byrne-221")
  })
}

test "a last delivery stands in for the discard that followed it" with scenarios {
  with_tool(() => {
    log = example_log.utf8_lossy().replace("deliver 8980", "deliver last 8980")
    write_file("log", log.replace("2027-01-04T08:10:00Z discard 20 from T1-front\n", ""))
    expect run_command(at_noon) == CommandResult { stdout: example_report.utf8_lossy() }

    write_file("log", log)
    expect run_command(at_noon) == refusal(1, "log: line 23: T1-front holds only 0 L")
  })
}

test "a last delivery leaves none of a released load aboard, and cleans nothing" with scenarios {
  with_tool(() => {
    write_example_and(
      "11:30 release Byrne-221 by QA\n11:40 deliver last 7490 from T1-rear to Mallow"
    )
    printed = run_command(at_noon).stdout
    expect printed.contains(
      "  T1-rear: full before any load (contaminated by failed load Walsh-104)\n"
    )
    expect printed.ends_with("""
      Loads to hold
        Walsh-104 (milk)
          failed its lab test
          delivered to Mallow at 2027-01-04T08:00:00Z

      Aboard
        none

      28500 L loaded = 28470 delivered + 30 discarded + 0 aboard

      """)
  })
}

test "a late check, an unsafe release or a seal with no digit gets no report" with scenarios {
  with_tool(() => {
    (first, second, why) = each(
      ("deliver 7500 from T1-rear to Mallow", "check T1-rear broken", "the seal off T1-rear"),
      ("check T1-rear 7", "seal T1-rear missing", "has to contain a digit"),
      ("lab Byrne-221 failed", "release New by QA", "blended with failed load Byrne-221"),
    )
    write_example_and(
      "11:10 load New milk 1 into T1-rear\n11:10 seal T1-rear 7\n11:20 {first}\n11:20 {second}"
    )
    result = run_command(at_noon)
    expect result.exit_code == 1 and result.stdout.is_empty()
    expect result.stderr.starts_with("tankwash: log: line 34: ") and result.stderr.contains(why)
  })
}

test "a reader that goes away ends the tool with 141" with scenarios {
  with_tool(() => {
    process = start_command(at_noon)
    process.close_output()
    expect process.wait_for_exit(1m) == 141
  })
}

test "a damaged log is replayed or refused, and never causes a panic" (position: u16, byte: Ascii) {
  var damaged = copy example_log
  damaged[Int(position) % damaged.size] = byte
  noon = helpers.at("12:00")
  (fleet, _) = replay(example_rules(), damaged.utf8_lossy(), noon) catch _ { return }
  expect report.text(fleet.status(noon)).starts_with("Status at ")
}
