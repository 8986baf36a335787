// tankwash RULES LOG [--at TIME]
import cli
import io
import system
import time
import ./fleet { Fleet }
import ./log_file
import ./report
import ./rules { Rules }
import ./rules_file

// Replays a tanker log, and lists usable compartments, required washes and loads to hold.
data Options {
  rules: cli.File,      // the washes, the table and the equipment
  log: cli.File,        // the pumping, washes, seal checks, lab results and releases
  at: time.Timestamp?,  // report as of this time, such as 2027-01-07T06:30:00Z, and not now
}

Options is cli.Cli { rules as "RULES", log as "LOG", at as "--at TIME" }

table Problem | exit_code: u8 {
  bad_input   | 1
  unreadable  | 2
  output_lost | 3
}

data Failure { problem: Problem, message: Text }

fn read_file(file: cli.File) -> Text {
  io.read_text(file.path()) catch e { fail Failure { problem: :unreadable, message: "{e}" } }
}

fn bad_input(file: cli.File, message: Str) -> Failure {
  Failure { problem: :bad_input, message: "{file.text()}: {message}" }
}

// The entries after `cutoff` are still checked, so that one mistyped date can't hide all that
// follows it. Returns the fleet as it was at the cutoff, and how many entries came later.
fn replay(rules: Rules, log: Str, cutoff: Moment) -> (Fleet, Int) {
  var fleet = Fleet.new(rules), at_cutoff: Fleet? = none, later_entries = 0
  log_file.each_entry(log, entry => {
    if entry.at > cutoff {
      if at_cutoff is none { at_cutoff = fleet }
      later_entries += 1
    }

    fleet.record(entry)
  })

  (at_cutoff else fleet, later_entries)
}

fn run(options: Options) {
  (rules_text, log) = (read_file(options.rules), read_file(options.log))
  rules = rules_file.parse(rules_text) catch e { fail bad_input(options.rules, "{e}") }
  now = options.at?.moment() else Clock.now()
  (fleet, later_entries) = replay(rules, log, now) catch e { fail bad_input(options.log, "{e}") }

  // A failed result with a mistyped date mustn't be left out unless the dispatcher asks.
  if later_entries > 0 and options.at is none {
    fail bad_input(options.log, "it has entries after {now}, so mend their times or pass --at")
  }

  status = fleet.status(now) catch _ { panic("no entry is after the cutoff") }
  var output = report.text(status)
  if later_entries > 0 {
    output.add("\nThis leaves out {later_entries.with_noun("later entry", "later entries")}.\n")
  }

  io.with_stdout(print => print(output)) catch e {
    fail Failure { problem: :output_lost, message: "the output is incomplete: {e}" }
  }
}

fn main() -> u8 {
  options = cli.read<Options>("tankwash") catch e { return cli.report(e) }
  run(options) catch failure {
    return io.report(failure.problem.exit_code, "tankwash: {system.unquoted_line(failure.message)}")
  }

  0
}
