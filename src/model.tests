// A slow, plain model of the rules. It keeps the whole log, and searches it to answer each
// question. It shares the library's input and output types, and none of its code.
import ./events { Entry, Event }
import ./fleet { Breach, Cause, Contaminant, Delivered, Release, RequiredWash }
import ./ledger { Totals }
import ./rules { Kind, Product, Rules }
import ./surface { Reason }

type Pumping {
  loads: Set<Text>,
  source: Text? = none,
  via: List<Text>,
  into: Text? = none,
  is_waste: Bool = false,
}

// One entry, with what was worked out as it was added.
type Row {
  entry: Entry,
  pumping: Pumping? = none,
  unfit: Set<Text> = Set(),  // the equipment that wasn't fit for the pumping
  broken_seal: Text? = none,
  unsealed: List<Text> = [],  // the equipment whose seal the pumping took off
  new_seal: Text? = none,  // the equipment, if it got a number that wasn't on record
  finished_wash: (Text, Int)? = none,  // the equipment, and the wash's strength
  present: Set<Text> = Set(),  // the loads that were in the compartment to be filled, or found open
  breaches: Set<Int> = Set(),  // those of the liquid that was pumped, once it had arrived
  delivered: Int = 0,  // the liters of a delivery that count as delivered
  unmetered: Int = 0,  // the liters of a last delivery that the plant's meter didn't see
}

// One breach, in each way that it could be reported, since several faults may need the same wash.
type Wordings = List<Breach>

pub type Model {
  rules: Rules,
  rows: List<Row> = [],
  products: Map<Text, Product> = Map(),
  contents: Map<Text, Set<Text>> = Map(),
  liters: Map<Text, Int> = Map(),
  breaches: List<Wordings> = [],
  spoiled: Map<Text, Set<Int>> = Map(),  // the breaches of each compartment's contents
}

pub fn Model.new(rules: Rules) -> Model { Model { rules } }

pub fn Model.liters_in(self, name: Str) -> Int { @liters.get(name) else 0 }

pub fn Model.loads_in(self, name: Str) -> Set<Text> { @contents.get(name) else Set() }

pub fn Model.product_of(self, load: Str) -> Product { @products[load] }

pub fn Model.compartments_with(self, load: Str) -> List<Text> {
  @rules.equipment.map(equipment => equipment.name).filter(name => @loads_in(name).has(load))
}

pub fn Model.deliveries_of(self, load: Str) -> List<Delivered> {
  @rows.filter_map(row => {
    :deliver(delivery) = row.entry.event else return none
    if not (try row.pumping).loads.has(load) { return none }
    Delivered { customer: delivery.customer, at: row.entry.at }
  })
}

// Whether no more may be loaded under this name.
pub fn Model.is_spent(self, load: Str) -> Bool {
  @products.has(load)
    and (@compartments_with(load).is_empty() or not @deliveries_of(load).is_empty())
}

pub fn Model.totals(self) -> Totals {
  var loaded = 0, delivered = 0, discarded = 0
  for row in @rows {
    match row.entry.event {
      :load(load) => loaded += load.liters
      :deliver(_) => {
        delivered += row.delivered
        discarded += row.unmetered
      }
      :discard(discard) => discarded += discard.liters
      else => {}
    }
  }

  Totals { loaded, delivered, discarded, aboard: @liters.values().sum() }
}

fn Pumping.wetted(self) -> List<Text> {
  if @into is some(into) { @via + [into] } else { @via }
}

fn Row.wets(self, name: Str) -> Bool {
  @pumping is some(pumping) and (pumping.via.has(name) or pumping.into == name)
}

// The latest wash of this equipment, unless the log has ended it.
fn Model.open_wash(self, name: Str) -> Int? {
  for index, row in reverse @rows {
    match row.entry.event {
      :start_wash(washed, _) if washed == name => return index
      :end_wash(washed) | :abort_wash(washed) if washed == name => return none
      else => {}
    }
  }

  none
}

fn Model.running_wash(self, name: Str) -> Int? {
  start = try @open_wash(name)
  if @rows[start..].any(row => row.wets(name) or row.broken_seal == name) { none } else { start }
}

// Whether a wash of this equipment has started since the last one that ran in full.
fn Model.has_unfinished_wash(self, name: Str) -> Bool {
  for row in reverse @rows {
    if row.finished_wash is some((washed, _)) and washed == name { return false }
    if row.entry.event is :start_wash(washed, _) and washed == name { return true }
  }

  false
}

pub fn Model.seal_on(self, name: Str) -> Text? {
  for row in reverse @rows {
    if row.entry.event is :seal(sealed, number) and sealed == name { return number }
    if row.wets(name) or row.pumping?.source == name or row.broken_seal == name { return none }
    if row.entry.event is :start_wash(washed, _) and washed == name { return none }
  }

  none
}

// Whether a pumping has taken a seal off this equipment, with no seal or start of a wash since.
fn Model.is_unsealed_by_pumping(self, name: Str) -> Bool {
  opened = @rows.find_last_where(row => row.unsealed.has(name)) else return false
  not @rows[opened..].any(row => {
    row.entry.event is :seal(place, _) | :start_wash(place, _) and place == name
  })
}

// Whether a check has found the seal that's on record since that was put on.
fn Model.is_seal_checked(self, name: Str) -> Bool {
  put_on = @rows.find_last_where(row => row.new_seal == name) else return false
  @rows[put_on..].any(row => row.entry.event == :check_seal(name, @seal_on(name)))
}

// Whether a wash of at least this strength came at or after this row, and was in date for the next
// load, which may be the one that's asked about now.
fn Model.is_washed_since(self, name: Str, first: Int, strength: Int, now: Moment) -> Bool {
  for index in first..@rows.size {
    (washed, used) = @rows[index].finished_wash else continue
    next_load = @rows[index..].first_where(row => row.wets(name))?.entry.at else now
    is_in_date = next_load - @rows[index].entry.at < @rules.washes[used - 1].lasts
    if washed == name and used >= strength and is_in_date { return true }
  }

  strength == 0
}

// Something that makes equipment unfit, and the weakest wash that would mend it.
pub data Fault { strength: Int, reason: Reason }

fn Model.faults(self, name: Str, product: Product, loads: Set<Text>, now: Moment) -> List<Fault> {
  var faults = List<Fault>()
  column = @rules.separations.map(row => row[Int(product)])
  for strength in column + [@rules.after_failure] {
    if not @is_washed_since(name, 0, strength, now) {
      faults.push(Fault { strength, reason: :unknown_history })
    }
  }

  is_same_load = @rows.last_where(row => row.wets(name)) is some(last)
    and last.pumping?.loads == loads
    and not last.unfit.has(name)
  for index, row in @rows {
    if not row.wets(name) { continue }
    for load in row.pumping?.loads else Set() {
      earlier = @products[load]
      if is_same_load and earlier == product { continue }
      if not @is_washed_since(name, index, column[Int(earlier)], now) {
        faults.push(Fault { strength: column[Int(earlier)], reason: :residue(earlier) })
      }
    }
  }

  // Any wash mends the faults below, so each is only given if there's no other.
  if not faults.is_empty() { return faults }
  if @has_unfinished_wash(name) { return [Fault { strength: 1, reason: :wash_not_finished }] }

  has_wash_in_date = @rows.any(row => {
    row.finished_wash is some((washed, used))
      and washed == name
      and now - row.entry.at < @rules.washes[used - 1].lasts
  })

  if has_wash_in_date { [] } else { [Fault { strength: 1, reason: :no_wash_in_date }] }
}

// The weakest wash that would mend all of the faults, once for each fault that needs it.
fn Model.cures(self, faults: [Fault]) -> List<RequiredWash> {
  faults
    .filter(fault => faults.all(other => other.strength <= fault.strength))
    .map(fault => RequiredWash {
      name: @rules.washes[fault.strength - 1].name,
      reason: fault.reason,
    })
}

// The faults that would be left at the end of this wash, if it were started now.
pub fn Model.faults_left(
  self,
  name: Str,
  product: Product,
  strength: Int,
  now: Moment,
) -> List<Fault> {
  end = now + @rules.washes[strength - 1].takes
  @faults(name, product, Set(), end).filter(fault => fault.strength > strength)
}

// The wash that a new load needs, with each reason that's true. It's empty if none is needed.
pub fn Model.washes_needed(
  self,
  name: Str,
  product: Product,
  is_contaminated: Bool,
  now: Moment,
) -> List<RequiredWash> {
  var faults = @faults(name, product, Set(), now)
  if is_contaminated {
    // The dispatcher is told of contamination, unless something else needs a stronger wash.
    faults.retain(fault => fault.strength > @rules.after_failure)
    faults.push(Fault { strength: @rules.after_failure, reason: :contaminated })
  }

  // A wash that would leave a fault gives way to the next one up, because of that fault.
  var strength = faults.map(fault => fault.strength).max() else return []
  while strength < @rules.washes.size {
    left = @faults_left(name, product, strength, now)
    if left.is_empty() { break }
    faults = left
    strength += 1
  }

  @cures(faults).map(cure => RequiredWash { ..cure, name: @rules.washes[strength - 1].name })
}

fn Model.is_one_of(self, name: Str, kinds: [Kind]) -> Bool {
  @rules.equipment.any(equipment => equipment.name == name and kinds.has(equipment.kind))
}

fn Model.can_pump(self, ends: [Text], via: [Text]) -> Bool {
  ends.all(name => @is_one_of(name, [:compartment]))
    and via.all(name => @is_one_of(name, [:pump, :hose]))
}

fn Model.has_right_names(self, event: Event) -> Bool {
  match event {
    :load(load) => @can_pump([load.into], load.via)
    :transfer(move) => @can_pump([move.source, move.into], move.via)
    :deliver(delivery) => @can_pump([delivery.source], delivery.via)
    :discard(discard) => @can_pump([discard.source], discard.via)
    :start_wash(name, used) =>
      @is_one_of(name, Kind.all) and @rules.washes.any(wash => wash.name == used)
    :end_wash(name) | :abort_wash(name) | :seal(name, _) | :check_seal(name, _) =>
      @is_one_of(name, Kind.all)
    :lab(load, _) | :release(load, _) => @products.has(load)
  }
}

// Returns false if the entry is refused.
pub fn Model.add(edit self, entry: Entry) -> Bool {
  if @rows.any(row => row.entry.at > entry.at) or not @has_right_names(entry.event) { return false }

  var row = Row { entry }
  match entry.event {
    :load(load) => {
      if @is_spent(load.name) { return false }
      if @products.get_or_insert(load.name, load.product) != load.product { return false }
      row.pumping = Pumping { loads: Set.of([load.name]), via: load.via, into: load.into }
      @pump(edit row, load.liters)
    }
    :transfer(move) => {
      if move.source == move.into or move.liters > @liters_in(move.source) { return false }
      row.pumping = Pumping { ..@drawing(move.source, move.via), into: move.into }
      @pump(edit row, move.liters)
    }
    :deliver(delivery) => {
      liters = if delivery.is_last { @liters_in(delivery.source) } else { delivery.liters }
      if liters > @liters_in(delivery.source) { return false }
      if (liters - delivery.liters).abs() * 100 > liters { return false }
      row.delivered = min(liters, delivery.liters)
      row.unmetered = liters - row.delivered
      row.pumping = @drawing(delivery.source, delivery.via)
      @pump(edit row, liters)
    }
    :discard(discard) => {
      if discard.liters > @liters_in(discard.source) { return false }
      row.pumping = Pumping { ..@drawing(discard.source, discard.via), is_waste: true }
      @pump(edit row, discard.liters)
    }
    :start_wash(name, _) => if @liters_in(name) > 0 { return false }
    :abort_wash(name) => if @open_wash(name) is none { return false }
    :end_wash(name) => {
      if @open_wash(name) is none { return false }
      if @running_wash(name) is some(start) and @rows[start].entry.event is :start_wash(_, used) {
        for index, wash in @rules.washes {
          ran_in_full = entry.at - @rows[start].entry.at >= wash.takes
          if wash.name == used and ran_in_full { row.finished_wash = (name, index + 1) }
        }
      }
    }
    :lab(load, result) => if result is :overturned and not @failures().has(load) { return false }
    :release(load, _) => {
      if @failures().has(load) and not @compartments_with(load).is_empty() { return false }
      if @is_blended_with_failure(load) { return false }
    }
    :seal(name, number) => if @seal_on(name) != number {
      row.new_seal = name
      if @seal_on(name) is not none and not @is_seal_checked(name) {
        (row.broken_seal, row.present) = (name, @loads_in(name))
      }
    }
    :check_seal(name, found) => {
      if @is_unsealed_by_pumping(name) { return false }
      if found is none or found != @seal_on(name) {
        (row.broken_seal, row.present) = (name, @loads_in(name))
      }
    }
  }

  @rows.push(row)
  true
}

fn Model.drawing(self, source: Str, via: [Text]) -> Pumping {
  Pumping { loads: @loads_in(source), source, via }
}

fn Model.pump(edit self, edit row: Row, liters: Int) {
  pumping = row.pumping else panic("the row is a pumping")
  at = row.entry.at
  row.unsealed = @rules.equipment
    .map(equipment => equipment.name)
    .filter(name => (row.wets(name) or pumping.source == name) and @seal_on(name) is not none)
  if pumping.source is some(source) { row.breaches = @spoiled[source] }
  for equipment in Set.of(pumping.wetted()) {
    faults =
      pumping.loads.keys().flat_map(load => @faults(equipment, @products[load], pumping.loads, at))
    if faults.is_empty() { continue }
    row.unfit.add(equipment)
    row.breaches.add(@breaches.size)
    @breaches.push(@cures(faults).map(wash => Breach { equipment, wash, at }))
  }

  if pumping.source is some(source) {
    @liters[source] -= liters
    if @liters[source] == 0 {
      @contents.swap_remove(source)
      @spoiled.swap_remove(source)
    }
  }

  if pumping.into is some(into) {
    row.present = @loads_in(into)
    mixed = @loads_in(into).union(pumping.loads)
    if @liters_in(into) > 0 and Set.of(mixed.map(load => @products[load])).size > 1 {
      row.breaches.add(@breaches.size)
      @breaches.push([Breach { equipment: into, wash: none, at }])
    }

    row.breaches.add_all(@spoiled.get(into) else Set())
    @liters[into] = @liters_in(into) + liters
    @contents[into] = mixed
    @spoiled[into] = row.breaches
  }
}

// The breaches that a load had before this row.
fn Model.breaches_before(self, load: Str, end: Int) -> Set<Int> {
  var found = Set<Int>()
  for row in @rows[..end] {
    pumping = row.pumping else continue
    if not pumping.is_waste and (pumping.loads.has(load) or row.present.has(load)) {
      found.add_all(row.breaches)
    }
  }

  found
}

// Each load that has a standing failure, with the rows of its failed results that still stand.
pub fn Model.failures(self) -> Map<Text, List<Int>> {
  var standing = Map<Text, List<Int>>()
  for index, row in @rows {
    match row.entry.event {
      :lab(load, :failed) => standing.get_or_insert(load, []).push(index)
      :lab(load, :overturned) => _ = standing[load].remove(0)
      else => {}
    }
  }

  standing.filter((_, rows) => not rows.is_empty())
}

pub fn Model.is_blended_with_failure(self, load: Str) -> Bool {
  @compartments_with(load).any(name => {
    @loads_in(name).any(other => other != load and @failures().has(other))
  })
}

// A failed load or the breaking of a seal, and each row that made it known.
data Source { contaminant: Contaminant, known: List<Int> }

// Whether each row has one of these releases after it.
fn are_covered(rows: [Int], releases: [Int]) -> Bool {
  rows.all(row => releases.any(release => row < release))
}

data Soiling { row: Int, equipment: Text, source: Source }

// A load's contact with contamination.
data Meeting { row: Int, load: Text, source: Source, place: Text }

pub data Verdict {
  contaminated: Map<Text, Contaminant>,
  failures: Map<Text, List<Int>>,
  meetings: List<Meeting>,
}

pub fn Model.verdict(self) -> Verdict {
  failures = @failures()
  var soilings = List<Soiling>(), meetings = List<Meeting>()
  for index, row in @rows {
    if row.broken_seal is some(place) {
      source = Source { contaminant: :broken_seal(place), known: [index] }
      soilings.push(Soiling { row: index, equipment: place, source })
      for load in row.present { meetings.push(Meeting { row: index, load, source, place }) }
    }

    pumping = row.pumping else continue
    loads: Set<Text> = if pumping.is_waste { Set() } else { pumping.loads }
    for place in pumping.wetted() {
      for source in @still_on(place, soilings, index) {
        for load in loads { meetings.push(Meeting { row: index, load, source, place }) }
      }
    }

    var carried = loads.filter_map(load => {
      Source { contaminant: :failed_load(load), known: try failures.get(load) }
    })

    passed = if pumping.source is some(source) { [source] + pumping.via } else { pumping.via }
    for name in passed { carried.append(@still_on(name, soilings, index)) }
    for source in Set.of(carried) {
      for equipment in pumping.wetted() { soilings.push(Soiling { row: index, equipment, source }) }
      place = pumping.into else continue
      for load in row.present { meetings.push(Meeting { row: index, load, source, place }) }
    }
  }

  var contaminated = Map<Text, Contaminant>()
  for equipment in @rules.equipment {
    if @still_on(equipment.name, soilings, @rows.size).first() is some(source) {
      contaminated[equipment.name] = source.contaminant
    }
  }

  Verdict { contaminated, failures, meetings }
}

// What soiled this equipment at some row, with no adequate wash from there to `end`.
fn Model.still_on(self, name: Str, soilings: [Soiling], end: Int) -> List<Source> {
  soilings.filter_map(soiling => {
    if soiling.equipment != name { return none }
    is_washed = @rows[soiling.row..end].any(row => {
      row.finished_wash is some((washed, used)) and washed == name and used >= @rules.after_failure
    })

    if is_washed { none } else { soiling.source }
  })
}

fn Model.release_rows(self, load: Str) -> List<Int> {
  var found = List<Int>()
  for index, row in @rows {
    if row.entry.event is :release(released, _) and released == load { found.push(index) }
  }

  found
}

pub fn Model.last_release(self, load: Str) -> Release? {
  entry = @rows[try @release_rows(load).last()].entry
  :release(_, by) = entry.event else panic("the row is a release")
  Release { by, at: entry.at }
}

// The causes that none of these releases covers, each in every way that it could be worded.
fn Model.causes_despite(self, load: Str, releases: [Int], verdict: Verdict) -> List<List<Cause>> {
  var causes = List<List<Cause>>()
  if verdict.failures.get(load) is some(known) and not are_covered(known, releases) {
    causes.push([:failed_lab_test])
  }

  meetings = verdict.meetings.filter(meeting => {
    meeting.load == load
      and meeting.source.contaminant != :failed_load(load)
      and not are_covered(meeting.source.known + [meeting.row], releases)
  })

  for index, meeting in meetings {
    if meetings[..index].any(earlier => earlier.source == meeting.source) { continue }
    at = @rows[meeting.row].entry.at
    causes.push([:exposed(meeting.source.contaminant, meeting.place, at)])
  }

  var breaches = @breaches_before(load, @rows.size)
  for release in releases { breaches.remove_all(@breaches_before(load, release)) }
  for breach in breaches.keys().sorted() {
    causes.push(@breaches[breach].map(wording => Cause.breach(wording)))
  }

  causes
}

// The causes that a load's hold should list, or none if it shouldn't be held.
pub fn Model.causes_of(self, load: Str, verdict: Verdict) -> List<List<Cause>> {
  @causes_despite(load, @release_rows(load), verdict)
}

// The loads that have any cause, even one that's covered, in order of loading.
pub fn Model.suspect_loads(self, verdict: Verdict) -> List<Text> {
  @products.keys().filter(load => not @causes_despite(load, [], verdict).is_empty())
}
