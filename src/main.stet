// tankwash RULES
import cli
import io
import system
import ./rules_file

// Checks the dispatcher's rules.
data Options {
  rules: cli.File,  // the washes, the table and the equipment
}

Options is cli.Cli { rules as "RULES" }

fn report_error(exit_code: u8, message: Str) -> u8 {
  io.report(exit_code, "tankwash: {system.unquoted_line(message)}")
}

fn main() -> u8 {
  options = cli.read<Options>("tankwash") catch e { return cli.report(e) }
  rules_text = io.read_text(options.rules.path()) catch e { return report_error(2, "{e}") }
  _ = rules_file.parse(rules_text) catch e { return report_error(1, "{options.rules.text()}: {e}") }
  0
}
