// What a wash leaves behind if it doesn't run in full.
import ./helpers {
  at, fleet_after, lines_under, report_after, status_after, usable_for_all, washes_for,
}
import ./report

test "a clean compartment is fit for nothing after a wash is cut short, until one runs in full" {
  log = "06:00 wash T1-front start caustic\n06:10 wash T1-front {each("abort", "end")}"
  expect lines_under(report_after(log), "Usable compartments")
    == usable_for_all("T1-rear, T2-front, T2-rear")
  expect lines_under(report_after(log), "Required washes")
    == ["T1-front: rinse before any load (wash not finished)"]

  rinsed = report_after("{log}\n06:20 wash T1-front start rinse\n06:25 wash T1-front end")
  expect lines_under(rinsed, "Usable compartments")
    == usable_for_all("T1-front, T1-rear, T2-front, T2-rear")
}

test "every load through a hose is held until a wash has run in full, and none by their residue" {
  printed = report_after("""
    06:00 wash H1 start caustic
    06:10 wash H1 abort
    06:20 load A milk 1000 into T1-front via H1
    06:30 load B milk 1000 into T1-rear via H1
    06:40 wash H1 start rinse
    06:45 wash H1 end
    06:50 load D milk 1000 into T2-front via H1
    07:00 deliver 1000 from T1-front to Mallow
    07:10 load E milk 1000 into T1-front
    """)
  expect lines_under(printed, "Loads to hold") == [
    "A (milk)",
    "  has liquid that entered H1 at 2027-01-04T06:20:00Z, when that needed rinse (wash not finished)",
    "  delivered to Mallow at 2027-01-04T07:00:00Z",
    "B (milk)",
    "  has liquid that entered H1 at 2027-01-04T06:30:00Z, when that needed rinse (wash not finished)",
    "  aboard T1-rear",
  ]
}

test "pumping through a running wash doesn't stand in for the rest of it" {
  status = status_after("""
    06:00 wash P1 start caustic
    06:10 load A milk 1 into T1-front via P1
    06:30 wash P1 end
    06:40 load B milk 1 into T1-rear via P1
    """)
  expect status.holds.map(hold => hold.load) == ["A", "B"]
}

test "a residue that asks for a wash is still given as the reason" {
  printed = report_after("""
    06:00 load W whey 1000 into T1-front
    06:30 deliver 1000 from T1-front to Mallow
    07:00 wash T1-front start full
    07:10 wash T1-front abort
    """)
  expect lines_under(printed, "Required washes") == [
    "T1-front: caustic before milk, cream (whey residue)",
    "T1-front: full before organic (whey residue)",
    "T1-front: rinse before whey (wash not finished)",
  ]
  expect lines_under(printed, "Loads to hold") == ["none"]
}

test "an unfinished wash is given ahead of there being no wash in date" {
  fleet = fleet_after("""
    06:00 load A milk 1 into T1-front via H1
    07:00 wash H1 start rinse
    07:01 wash H1 abort
    """)
  expect washes_for("H1", report.text(fleet.status(at("04:45") + 48h))) == [
    "rinse before milk, whey (wash not finished)",
    "caustic before organic (milk residue)",
    "rinse before cream (milk residue)",
  ]
}
