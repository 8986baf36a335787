#!/bin/sh
# Replays a year of 150 compartments, which is about 440,000 entries. Each has a hose of its own,
# and one load fails every day.
set -eu

grep -v '^compartment\|^pump\|^hose' "$(dirname "$0")/../example/rules.txt" > rules
awk 'BEGIN { for (c = 0; c < 150; c++) print "compartment C" c "\nhose H" c }' >> rules

awk '
function each_compartment(clock, line,   c, entry) {
  for (c = 0; c < 150; c++) {
    entry = line
    gsub("@", c, entry)
    print date "T" clock ":00Z " entry
  }
}
BEGIN {
  split("31 28 31 30 31 30 31 31 30 31 30 31", days)
  for (month = 1; month <= 12; month++) for (day = 1; day <= days[month]; day++) {
    date = sprintf("2026-%02d-%02d", month, day)
    each_compartment("04:00", "wash C@ start full")
    each_compartment("04:00", "wash H@ start full")
    each_compartment("05:00", "wash C@ end")
    each_compartment("05:00", "wash H@ end")
    each_compartment("06:00", "load " date "-a@ milk 4000 into C@ via H@")
    each_compartment("07:00", "load " date "-b@ milk 5000 into C@ via H@")
    each_compartment("09:00", "deliver 8990 from C@ to Mallow via H@")
    each_compartment("09:30", "discard 10 from C@")
    print date "T12:00:00Z lab " date "-a7 failed"
  }
}' > log

"$PROGRAM" rules log --at 2026-12-31T13:00:00Z > out

[ "$(grep -c 'failed its lab test' out)" = 365 ]
[ "$(grep -c 'exposed to failed load' out)" = 365 ]
grep -qx '492750000 L loaded = 492202500 delivered + 547500 discarded + 0 aboard' out

# The same year, with each hold released on its day.
awk '{ print } $2 == "lab" {
  other = $3
  sub("-a7$", "-b7", other)
  print $1 " release " $3 " by QA\n" $1 " release " other " by QA"
}' log > released_log

"$PROGRAM" rules released_log --at 2026-12-31T13:00:00Z > released_out

[ "$(grep -c ' release ' released_log)" = 730 ]
awk '/^Loads to hold$/ { print; print "  none"; skip = 1 } /^$/ { skip = 0 } !skip' out |
  diff - released_out

# The same year, with each failure logged 300 times, and all but one of those overturned.
awk '{ print } $2 == "lab" {
  for (i = 1; i < 300; i++) print
  for (i = 1; i < 300; i++) print $1 " lab " $3 " overturned"
}' log > repeated_log

"$PROGRAM" rules repeated_log --at 2026-12-31T13:00:00Z | diff out -

# The same year, with each delivery marked as the last in place of its discard.
awk '$2 == "deliver" { $2 = "deliver last" } $2 != "discard"' log > last_log

"$PROGRAM" rules last_log --at 2026-12-31T13:00:00Z > last_out

[ "$(grep -c ' deliver last ' last_log)" = 54750 ]
diff out last_out

# The same year, with each of those reading 1% high.
sed 's/ deliver last 8990 / deliver last 9090 /' last_log > high_log

"$PROGRAM" rules high_log --at 2026-12-31T13:00:00Z > high_out

sed 's/492202500 delivered + 547500 discarded/492750000 delivered + 0 discarded/' out |
  diff - high_out
