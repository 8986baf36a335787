// Writes a status for the dispatcher to read.
import printf
import time
import ./fleet {
  Cause, Contaminant, Delivered, EquipmentStatus, Hold, Release, Released, RequiredWash, Status,
}
import ./rules { Product }

pub fn text(status: Status) -> Text {
  totals = status.totals
  released = status.released.map(listed => released_line(listed))
  paragraphs: List<List<Text>> = [
    ["Status at {time_text(status.at)}"],
    section("Usable compartments", Product.all.map(product => usable_line(status, product))),
    section("Required washes", status.equipment.flat_map(equipment => wash_lines(equipment))),
    section("Loads to hold", status.holds.flat_map(hold => hold_lines(hold))),
    if released.is_empty() { [] } else { section("Released", released) },
    section("Aboard", status.equipment.filter_map(equipment => aboard_line(equipment))),
    [
      "{totals.loaded} L loaded = {totals.delivered} delivered + {totals.discarded} discarded + {totals.aboard} aboard",
    ],
  ]

  // Names come from the files, and mustn't be able to hide a line on a terminal.
  paragraphs
    .filter(lines => not lines.is_empty())
    .map(lines => lines.map(line => "{printf.replace_control_chars(line)}\n").join(""))
    .join("\n")
}

// Unlike a Moment's own text, this has no fraction on a whole second.
fn time_text(moment: Moment) -> Text { time.Timestamp.of(moment).text() }

fn section(title: Str, lines: [Text]) -> List<Text> {
  if lines.is_empty() { return [title, "  none"] }
  var indented = lines.map(line => "  {line}")
  indented.insert(0, title)
  indented
}

fn usable_line(status: Status, product: Product) -> Text {
  usable = status.equipment.filter_map(equipment => {
    is_usable = equipment.kind is :compartment
      and equipment.advice.any(advice => advice.product == product and advice.may_carry())
    if not is_usable { return none }
    if equipment.liters > 0 { "{equipment.name} (top up)" } else { equipment.name }
  })

  if usable.is_empty() { "{product.name}: none" } else { "{product.name}: {usable.join(", ")}" }
}

// Products that need the same wash for the same reason share a line.
fn wash_lines(equipment: EquipmentStatus) -> List<Text> {
  var products_by_wash = Map<(Text, Text), List<Text>>()
  for advice in equipment.advice {
    wash = advice.wash else continue
    step: Text = if advice.must_empty { "empty it, then {wash.name}" } else { wash.name }
    reason = if wash.reason is :contaminated and equipment.contaminant is some(contaminant) {
      "contaminated by {describe_contaminant(contaminant)}"
    } else {
      describe_reason(wash)
    }

    products_by_wash.get_or_insert((step, reason), []).push(advice.product.name)
  }

  products_by_wash.map((key, products) => {
    (step, reason) = key
    loads = if products.size == Product.all.size { "any load" } else { products.join(", ") }
    "{equipment.name}: {step} before {loads} ({reason})"
  })
}

fn describe_reason(wash: RequiredWash) -> Text {
  match wash.reason {
    :residue(product) => "{product.name} residue"
    :unknown_history => "earlier loads unknown"
    :no_wash_in_date => "no wash in date"
    :wash_not_finished => "wash not finished"
    :contaminated => "contaminated"
  }
}

fn describe_contaminant(contaminant: Contaminant) -> Text {
  match contaminant {
    :failed_load(name) => "failed load {name}"
    :broken_seal(name) => "a broken seal on {name}"
  }
}

fn hold_lines(hold: Hold) -> List<Text> {
  // No cause is left out, and no customer goes uncalled.
  claim every cause in hold.causes { result.has(cause_line(cause)) }
  claim every delivery in hold.deliveries { result.has(delivery_line(delivery)) }

  var lines: List<Text> = ["{hold.load} ({hold.product.name})"]
  for cause in hold.causes { lines.push(cause_line(cause)) }
  if hold.last_release is some(release) { lines.push("  last {describe_release(release)}") }
  for delivery in hold.deliveries { lines.push(delivery_line(delivery)) }
  if not hold.aboard.is_empty() { lines.push("  aboard {hold.aboard.join(", ")}") }
  if hold.aboard.is_empty() and hold.deliveries.is_empty() { lines.push("  all discarded") }
  lines
}

fn cause_line(cause: Cause) -> Text { "  {describe_cause(cause)}" }

fn delivery_line(delivery: Delivered) -> Text {
  "  delivered to {delivery.customer} at {time_text(delivery.at)}"
}

fn describe_cause(cause: Cause) -> Text {
  match cause {
    :failed_lab_test => "failed its lab test"
    :exposed(contaminant, equipment, at) => {
      place: Text = if contaminant == :broken_seal(equipment) { "" } else { " in {equipment}" }
      "exposed to {describe_contaminant(contaminant)}{place} at {time_text(at)}"
    }
    :breach(breach) => {
      fault: Text = if breach.wash is some(wash) {
        "needed {wash.name} ({describe_reason(wash)})"
      } else {
        "held another product"
      }

      "has liquid that entered {breach.equipment} at {time_text(breach.at)}, when that {fault}"
    }
  }
}

fn released_line(listed: Released) -> Text {
  "{listed.load} ({listed.product.name}): {describe_release(listed.release)}"
}

fn describe_release(release: Release) -> Text {
  "released by {release.by} at {time_text(release.at)}"
}

fn aboard_line(equipment: EquipmentStatus) -> Text? {
  if equipment.liters == 0 { return none }
  seal: Text = if equipment.seal is some(number) { "seal {number}" } else { "not sealed" }
  "{equipment.name}: {equipment.liters} L of {equipment.loads.join(" + ")} ({seal})"
}
