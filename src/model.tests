// A slow, plain model of the rules. It keeps the whole log, and searches it to answer each
// question. It shares the library's input and output types, and none of its code.
import ./events { Entry }
import ./fleet { Delivered }
import ./ledger { Totals }
import ./rules { Product, Rules }

type Pumping {
  loads: Set<Text>,
  source: Text? = none,
  via: List<Text>,
  into: Text? = none,
  is_waste: Bool = false,
}

// One entry, with what was worked out as it was added.
type Row {
  entry: Entry,
  pumping: Pumping? = none,
  unfit: Set<Text> = Set(),  // the equipment that wasn't fit for the pumping
  broken_seal: Text? = none,
  finished_wash: (Text, Int)? = none,  // the equipment, and the wash's strength
  mixed: Set<Text> = Set(),            // the loads in the compartment that was filled or found open
}

pub type Model {
  rules: Rules,
  rows: List<Row> = [],
  products: Map<Text, Product> = Map(),
  contents: Map<Text, Set<Text>> = Map(),
  liters: Map<Text, Int> = Map(),
  spoiled: Set<Text> = Set(),   // compartments whose contents were in a breach
  breached: Set<Text> = Set(),  // loads that were
}

pub fn Model.new(rules: Rules) -> Model { Model { rules } }

pub fn Model.liters_in(self, name: Str) -> Int { @liters.get(name) else 0 }

pub fn Model.loads_in(self, name: Str) -> Set<Text> { @contents.get(name) else Set() }

pub fn Model.product_of(self, load: Str) -> Product { @products[load] }

pub fn Model.compartments_with(self, load: Str) -> List<Text> {
  @rules.equipment.map(equipment => equipment.name).filter(name => @loads_in(name).has(load))
}

pub fn Model.deliveries_of(self, load: Str) -> List<Delivered> {
  @rows.filter_map(row => {
    :deliver(delivery) = row.entry.event else return none
    if not (try row.pumping).loads.has(load) { return none }
    Delivered { customer: delivery.customer, at: row.entry.at }
  })
}

pub fn Model.totals(self) -> Totals {
  var loaded = 0, delivered = 0, discarded = 0
  for row in @rows {
    match row.entry.event {
      :load(load) => loaded += load.liters
      :deliver(delivery) => delivered += delivery.liters
      :discard(discard) => discarded += discard.liters
      else => {}
    }
  }

  Totals { loaded, delivered, discarded, aboard: @liters.values().sum() }
}

fn Row.wets(self, name: Str) -> Bool {
  @pumping is some(pumping) and (pumping.via.has(name) or pumping.into == name)
}

// The latest wash of this equipment, unless the log has ended it.
fn Model.open_wash(self, name: Str) -> Int? {
  for index, row in reverse @rows {
    match row.entry.event {
      :start_wash(washed, _) if washed == name => return index
      :end_wash(washed) | :abort_wash(washed) if washed == name => return none
      else => {}
    }
  }

  none
}

fn Model.running_wash(self, name: Str) -> Int? {
  start = try @open_wash(name)
  if @rows[start..].any(row => row.wets(name) or row.broken_seal == name) { none } else { start }
}

pub fn Model.seal_on(self, name: Str) -> Text? {
  for row in reverse @rows {
    if row.wets(name) or row.pumping?.source == name or row.broken_seal == name { return none }
    if row.entry.event is :start_wash(washed, _) and washed == name { return none }
    if row.entry.event is :seal(sealed, number) and sealed == name { return number }
  }

  none
}

// Whether a wash of at least this strength came at or after this row, and was in date for the next
// load, which may be the one that's asked about now.
fn Model.is_washed_since(self, name: Str, first: Int, strength: Int, now: Moment) -> Bool {
  for index in first..@rows.size {
    (washed, used) = @rows[index].finished_wash else continue
    next_load = @rows[index..].first_where(row => row.wets(name))?.entry.at else now
    is_in_date = next_load - @rows[index].entry.at < @rules.washes[used - 1].lasts
    if washed == name and used >= strength and is_in_date { return true }
  }

  strength == 0
}

pub fn Model.is_fit(self, name: Str, product: Product, loads: Set<Text>, now: Moment) -> Bool {
  column = @rules.separations.map(row => row[Int(product)])
  if not (column + [@rules.after_failure]).all(wash => @is_washed_since(name, 0, wash, now)) {
    return false
  }

  is_same_load = @rows.last_where(row => row.wets(name)) is some(last)
    and last.pumping?.loads == loads
    and not last.unfit.has(name)
  for index, row in @rows {
    if not row.wets(name) { continue }
    for load in row.pumping?.loads else Set() {
      earlier = @products[load]
      if is_same_load and earlier == product { continue }
      if not @is_washed_since(name, index, column[Int(earlier)], now) { return false }
    }
  }

  @running_wash(name) is none and @rows.any(row => {
    row.finished_wash is some((washed, used))
      and washed == name
      and now - row.entry.at < @rules.washes[used - 1].lasts
  })
}

// Returns false if the entry can't have happened.
pub fn Model.add(edit self, entry: Entry) -> Bool {
  var row = Row { entry }
  match entry.event {
    :load(load) => {
      if @products.get_or_insert(load.name, load.product) != load.product { return false }
      row.pumping = Pumping { loads: Set.of([load.name]), via: load.via, into: load.into }
      @pump(edit row, load.liters)
    }
    :transfer(move) => {
      if move.source == move.into or move.liters > @liters_in(move.source) { return false }
      row.pumping = Pumping { ..@drawing(move.source, move.via), into: move.into }
      @pump(edit row, move.liters)
    }
    :deliver(delivery) => {
      if delivery.liters > @liters_in(delivery.source) { return false }
      row.pumping = @drawing(delivery.source, delivery.via)
      @pump(edit row, delivery.liters)
    }
    :discard(discard) => {
      if discard.liters > @liters_in(discard.source) { return false }
      row.pumping = Pumping { ..@drawing(discard.source, discard.via), is_waste: true }
      @pump(edit row, discard.liters)
    }
    :start_wash(name, _) => if @liters_in(name) > 0 { return false }
    :abort_wash(name) => if @open_wash(name) is none { return false }
    :end_wash(name) => {
      if @open_wash(name) is none { return false }
      if @running_wash(name) is some(start) and @rows[start].entry.event is :start_wash(_, used) {
        for index, wash in @rules.washes {
          ran_in_full = entry.at - @rows[start].entry.at >= wash.takes
          if wash.name == used and ran_in_full { row.finished_wash = (name, index + 1) }
        }
      }
    }
    :seal(_, _) => {}
    :check_seal(name, found) => if found is none or found != @seal_on(name) {
      (row.broken_seal, row.mixed) = (name, @loads_in(name))
    }
    :lab(load, _) => if not @products.has(load) { return false }
  }

  @rows.push(row)
  true
}

fn Model.drawing(self, source: Str, via: [Text]) -> Pumping {
  Pumping { loads: @loads_in(source), source, via }
}

fn Model.pump(edit self, edit row: Row, liters: Int) {
  pumping = row.pumping else panic("the row is a pumping")
  for equipment in @rules.equipment {
    is_fit = pumping.loads.all(load => {
      @is_fit(equipment.name, @products[load], pumping.loads, row.entry.at)
    })

    if row.wets(equipment.name) and not is_fit { row.unfit.add(equipment.name) }
  }

  is_spoiled = not row.unfit.is_empty() or (pumping.source is some(source) and @spoiled.has(source))
  if is_spoiled and not pumping.is_waste { @breached.add_all(pumping.loads) }

  if pumping.source is some(source) {
    @liters[source] -= liters
    if @liters[source] == 0 {
      @contents.swap_remove(source)
      @spoiled.swap_remove(source)
    }
  }

  if pumping.into is some(into) {
    @liters[into] = @liters_in(into) + liters
    row.mixed = @loads_in(into).union(pumping.loads)
    @contents[into] = row.mixed
    if is_spoiled or Set.of(row.mixed.map(load => @products[load])).size > 1 { @spoiled.add(into) }
    if @spoiled.has(into) { @breached.add_all(row.mixed) }
  }
}

pub data Verdict { contaminated: Set<Text>, held: Set<Text> }

pub fn Model.verdict(self) -> Verdict {
  var failed = Set<Text>()
  for row in @rows {
    if row.entry.event is :lab(load, :failed) { failed.add(load) }
  }

  var held = failed.union(@breached), soilings = List<(Int, Text)>()
  for index, row in @rows {
    if row.broken_seal is some(name) {
      soilings.push((index, name))
      held.add_all(row.mixed)
    }

    pumping = row.pumping else continue
    dirty = @still_soiled(soilings, index)
    if pumping.loads.has_any(failed)
        or pumping.via.any(name => dirty.has(name))
        or (pumping.source is some(source) and dirty.has(source)) {
      for name in pumping.via { soilings.push((index, name)) }
      if pumping.into is some(into) { soilings.push((index, into)) }
      if not pumping.is_waste { held.add_all(pumping.loads.union(row.mixed)) }
    }

    if pumping.into is some(into) and dirty.has(into) { held.add_all(row.mixed) }
  }

  Verdict { contaminated: @still_soiled(soilings, @rows.size), held }
}

// The equipment that was soiled at some row, and has had no adequate wash from there to `end`.
fn Model.still_soiled(self, soilings: [(Int, Text)], end: Int) -> Set<Text> {
  Set.of(soilings.filter_map(((index, name)) => {
    is_washed = @rows[index..end].any(row => {
      row.finished_wash is some((washed, used)) and washed == name and used >= @rules.after_failure
    })

    if is_washed { none } else { name }
  }))
}
