// The library's entry point. Make a Fleet from the rules, record the log's entries in order, and
// ask for its `status`. The parts in claims/ hold the terms and proofs of claims, and never run.
part status
part claims/breaches, claims/covers, claims/harms, claims/listings, claims/meaning, claims/spread

import ./events { Delivery, Discard, Entry, Event, Load, Refusal, Transfer }
import ./ledger { Ledger, Totals }
import ./rules { Product, Rules }
import ./surface { Need, Surface }
import ./trace {
  BrokenSeal, Contact, EquipmentId, Failures, LoadId, Origin, Pumping, Route, Standing, Trace,
}

// Liquid in a compartment or on its way. Loads that have met can't be told apart again, so whatever
// is drawn off has some of each.
type Blend {
  loads: Set<LoadId> = Set(),
  products: Set<Product> = Set(),
  breaches: Set<BreachId> = Set(),  // each of its loads has all of these on record
}

// A pumping that the rules didn't allow. `wash` is the one that the equipment needed, or none if
// the fault was that it held another product.
pub data Breach { equipment: Text, wash: RequiredWash?, at: Moment }

// A position in the fleet's list of breaches, which is in order of time.
type BreachId = Size

type Seal =
  | absent
  | on(number: Text, is_checked: Bool)  // Whether a check has found it intact since it was put on.
  | pumped_off  // A pumping took it off, and there has been no new seal or start of a wash since.

fn Seal.number(self) -> Text? {
  if self is :on(number, _) { number } else { none }
}

fn Seal.note_pumping(edit self) {
  if self is :on(_, _) { self = :pumped_off }
}

// The state of a compartment, a pump or a hose. Only a compartment has contents.
type Vessel {
  surface: Surface = Surface.new(),
  contents: Blend = Blend {},
  seal: Seal = :absent,
  last_loads: Set<LoadId> = Set(),  // what last went in, provided that the surface was fit for it
}

type LoadRecord {
  product: Product,
  deliveries: List<Delivered> = [],
  breaches: Set<BreachId> = Set(),
}

pub data Release { by: Text, at: Moment }

// A load's latest release, and what was on record at that line of the log. It covers whatever an
// earlier one did.
data SignOff { release: Release, failure_count: Size, contact_count: Size, breaches: Set<BreachId> }

pub type Fleet {
  rules: Rules,
  ids: Map<Text, EquipmentId>,
  vessels: List<Vessel>,                 // by EquipmentId
  ledger: Ledger,                        // by EquipmentId
  loads: Map<Text, LoadRecord> = Map(),  // a LoadId is a position here
  failed: Failures = Map(),
  failure_count: Size = 0,  // including those that were overturned
  contacts: List<Contact> = [],
  breaches: List<Breach> = [],
  sign_offs: Map<LoadId, SignOff> = Map(),
  latest: Moment? = none,
}
  claim @vessels.size == @rules.equipment.size and @ledger.aboard.size == @rules.equipment.size
  claim every name, id in @ids {
    id < @rules.equipment.size and @rules.equipment[id].name == name
  }
  claim every id, equipment in @rules.equipment { @ids.get(equipment.name) == id }
  claim every pub method {
    if (old self).is_sound() { @is_sound() }
  }

pub fn Fleet.new(take rules: Rules) -> Fleet {
  claim result.rules == old rules and result.ledger.loaded == 0 and result.is_sound()
  claim result.loads.is_empty() and result.failed.is_empty() and result.contacts.is_empty()
  claim result.sign_offs.is_empty()
  claim result.latest is none and every vessel in result.vessels {
    vessel.surface.is_unknown()
      and vessel.seal is :absent
      and vessel.contents.breaches.is_empty()
      and vessel.contents.products.is_empty()
  }

  var ids = Map<Text, EquipmentId>()
  for id, equipment in rules.equipment { ids[equipment.name] = id }
  count = rules.equipment.size
  Fleet { rules, ids, vessels: List.filled_by(count, _ => Vessel {}), ledger: Ledger.new(count) }
}

pub fn Fleet.totals(self) -> Totals { @ledger.totals() }

// The log says what did happen, so an entry is only refused if it's impossible.
pub fn Fleet.record(edit self, entry: Entry) {
  spec is_in_order = if old @latest is some(latest) { latest <= entry.at }

  claim succeeds == (is_in_order and (old self).is_possible(entry.event))
  claim if fails { identical(self, old self) }
  claim if succeeds { @latest == entry.at and @rules == old @rules }
  claim if succeeds and entry.event is :release(_, _) { @is_alike_but_for_sign_offs(old self) }
  claim if succeeds and entry.event is :deliver(delivery) {
    @has_delivered_plainly(old self, delivery, entry.at)
  }

  // These are spelled out in claims/: meaning.stet, breaches.stet, spread.stet and covers.stet.
  claim if succeeds { @has_recorded(old self, entry.event, entry.at) }
  claim if succeeds { @has_judged_pumping(old self, entry.event, entry.at) }
  claim if succeeds { @has_excused_no_flush(old self, entry.event, entry.at) }
  claim if succeeds and (old self).is_sound() { @has_spread(old self, entry.event, entry.at) }
  claim if succeeds and (old self).is_sound() { @has_tracked_causes(old self, entry.event) }

  Entry { at, event } = entry
  @check_order(at)
  match event {
    :load(load) => @load(load, at)
    :transfer(transfer) => @transfer(transfer, at)
    :deliver(delivery) if delivery.is_last => @deliver_last(delivery, at)
    :deliver(delivery) => @deliver(delivery, at)
    :discard(discard) => @discard(discard, at)
    :start_wash(equipment, wash) => @start_wash(equipment, wash, at)
    :end_wash(equipment) => @end_wash(equipment, at)
    :abort_wash(equipment) => @abort_wash(equipment)
    :seal(equipment, number) => @seal(equipment, number, at)
    :check_seal(equipment, found) => @check_seal(equipment, found, at)
    :lab(load, result) => @note_lab_result(load, result)
    :release(load, by) => @release(load, Release { by, at })
  }

  @latest = at
  proof step_is_sound(old self, self, event, at)
}

fn Fleet.check_order(self, at: Moment) {
  if @latest is some(latest) and at < latest { fail Refusal.out_of_order(latest) }
}

fn Fleet.find(self, name: Str) -> EquipmentId {
  @ids.get(name) else fail Refusal.unknown_equipment(name)
}

fn Fleet.find_compartment(self, name: Str) -> EquipmentId {
  claim succeeds == @is_compartment(name)
  claim if succeeds { @ids.get(name) == result }

  id = @find(name)
  if @rules.equipment[id].kind is not :compartment { fail Refusal.not_a_compartment(name) }
  id
}

fn Fleet.find_pumps_and_hoses(self, names: [Text]) -> List<EquipmentId> {
  claim succeeds == every name in names { @is_pump_or_hose(name) }
  claim if succeeds {
    every id: EquipmentId {
      result.has(id) == (id < @vessels.size and names.has(@rules.equipment[id].name))
    }
  }

  names.map(name => {
    id = @find(name)
    if @rules.equipment[id].kind is :compartment { fail Refusal.not_a_pump_or_hose(name) }
    id
  })
}

fn refusal_for(problem: ledger.Problem, compartment: Str) -> Refusal {
  match problem {
    :not_enough(aboard) => :not_enough(compartment, aboard)
    :reading_far_off(aboard, reading) => :reading_far_off(compartment, aboard, reading)
    :too_many_to_count => :too_many_liters
  }
}

fn Fleet.find_load(self, name: Str) -> LoadId {
  LoadId(@loads.position(name) else fail Refusal.unknown_load(name))
}

fn Fleet.has_some_of(self, load: LoadId) -> Bool {
  @vessels.any(vessel => vessel.contents.loads.has(load))
}

// A name that's loaded again is more of the same load, as when one farm fills two compartments.
// That can't be so once the load has had a delivery, or has all gone.
fn Fleet.check_name(self, load: Load) {
  position = @loads.position(load.name) else return
  known = @loads.value_at(position)
  is_spent = not known.deliveries.is_empty() or not @has_some_of(LoadId(position))
  if is_spent { fail Refusal.spent_name(load.name) }
  if known.product != load.product { fail Refusal.other_product(load.name, known.product) }
}

fn Fleet.load(edit self, load: Load, at: Moment) {
  claim succeeds == (old self).is_possible(:load(load))
  claim if fails { identical(self, old self) }
  claim if succeeds { @has_recorded(old self, :load(load), at) }
  claim if succeeds { @has_judged_pumping(old self, :load(load), at) }
  claim if succeeds { @has_excused_no_flush(old self, :load(load), at) }

  (into, via) = (@find_compartment(load.into), @find_pumps_and_hoses(load.via))
  @check_name(load)
  @ledger.load(into, load.liters) catch e { fail refusal_for(e, load.into) }
  id = LoadId(@loads.position_or_insert(load.name, LoadRecord { product: load.product }))
  flow = Blend { loads: Set.of([id]), products: Set.of([load.product]) }
  route = Route { via, into }
  proof breach_is_judged_alike(old self, self, :load(load), flow, route, at)
  spec drawn = self
  @pump(flow, route, at)
  proof breaches_are_shared(old self, drawn, self, :load(load), flow, route, at)
  proof flush_is_judged_alike(old self, self, :load(load), flow, at)
}

fn Fleet.transfer(edit self, transfer: Transfer, at: Moment) {
  claim succeeds == (old self).is_possible(:transfer(transfer))
  claim if fails { identical(self, old self) }
  claim if succeeds { @has_recorded(old self, :transfer(transfer), at) }
  claim if succeeds { @has_judged_pumping(old self, :transfer(transfer), at) }
  claim if succeeds { @has_excused_no_flush(old self, :transfer(transfer), at) }

  (source, into) = (@find_compartment(transfer.source), @find_compartment(transfer.into))
  via = @find_pumps_and_hoses(transfer.via)
  if source == into { fail Refusal.into_itself(transfer.source) }
  @ledger.transfer(source, into, transfer.liters) catch e { fail refusal_for(e, transfer.source) }
  (flow, route) = (@draw(source), Route { source, via, into })
  proof breach_is_judged_alike(old self, self, :transfer(transfer), flow, route, at)
  spec drawn = self
  @pump(flow, route, at)
  proof breaches_are_shared(old self, drawn, self, :transfer(transfer), flow, route, at)
  proof flush_is_judged_alike(old self, self, :transfer(transfer), flow, at)
}

fn Fleet.deliver(edit self, delivery: Delivery, at: Moment) {
  require not delivery.is_last

  claim succeeds == (old self).is_possible(:deliver(delivery))
  claim if fails { identical(self, old self) }
  claim if succeeds { @has_recorded(old self, :deliver(delivery), at) }
  claim if succeeds { @has_judged_pumping(old self, :deliver(delivery), at) }
  claim if succeeds { @has_excused_no_flush(old self, :deliver(delivery), at) }

  (source, via) = (@find_compartment(delivery.source), @find_pumps_and_hoses(delivery.via))
  @ledger.deliver(source, delivery.liters) catch e { fail refusal_for(e, delivery.source) }
  (flow, route) = (@draw(source), Route { source, via })
  note_delivery(edit @loads, flow, Delivered { customer: delivery.customer, at })
  proof breach_is_judged_alike(old self, self, :deliver(delivery), flow, route, at)
  @pump(flow, route, at)
  proof flush_is_judged_alike(old self, self, :deliver(delivery), flow, at)
}

// This is a plain delivery of all that's aboard. Then what the meter didn't see is written off. A
// reading that's high adds nothing, since liters that were never loaded can't be delivered.
fn Fleet.deliver_last(edit self, delivery: Delivery, at: Moment) {
  require delivery.is_last

  claim succeeds == (old self).is_possible(:deliver(delivery))
  claim if fails { identical(self, old self) }
  claim if succeeds { @has_recorded(old self, :deliver(delivery), at) }
  claim if succeeds { @has_judged_pumping(old self, :deliver(delivery), at) }
  claim if succeeds { @has_excused_no_flush(old self, :deliver(delivery), at) }
  claim if succeeds { @has_delivered_plainly(old self, delivery, at) }

  source = @find_compartment(delivery.source)
  @ledger.check_reading(source, delivery.liters) catch e { fail refusal_for(e, delivery.source) }
  aboard = @ledger.aboard[source]
  @deliver(Delivery { ..delivery, liters: aboard, is_last: false }, at)
  if delivery.liters < aboard { @ledger.write_off(aboard - delivery.liters) }
}

fn note_delivery(edit loads: Map<Text, LoadRecord>, blend: Blend, delivery: Delivered) {
  claim loads.size == old loads.size
  claim every position in 0..loads.size {
    was = (old loads).value_at(position)
    added: [Delivered] = if blend.loads.has(LoadId(position)) { [delivery] } else { [] }
    loads.key_at(position) == (old loads).key_at(position)
      and loads.value_at(position).product == was.product
      and identical(loads.value_at(position).breaches, was.breaches)
      and loads.value_at(position).deliveries == was.deliveries + added
  }

  for id in blend.loads {
    invariant every position in 0..loads.size {
      is_done = blend.loads.has(LoadId(position)) and not _rest.has(LoadId(position))
      added: [Delivered] = if is_done { [delivery] } else { [] }
      loads.value_at(position).deliveries == (old loads).value_at(position).deliveries + added
    }

    loads.value_at(Int(id)).deliveries.push(delivery)
  }
}

fn Fleet.discard(edit self, discard: Discard, at: Moment) {
  claim succeeds == (old self).is_possible(:discard(discard))
  claim if fails { identical(self, old self) }
  claim if succeeds { @has_recorded(old self, :discard(discard), at) }
  claim if succeeds { @has_judged_pumping(old self, :discard(discard), at) }
  claim if succeeds { @has_excused_no_flush(old self, :discard(discard), at) }

  (source, via) = (@find_compartment(discard.source), @find_pumps_and_hoses(discard.via))
  @ledger.discard(source, discard.liters) catch e { fail refusal_for(e, discard.source) }
  flow = @draw(source)
  _ = @wet_all(via, flow, at)
  proof flush_is_judged_alike(old self, self, :discard(discard), flow, at)

  // What's thrown away still soils the hoses. But it's no longer part of any load, so a dirty
  // drain hose doesn't put a hold on the rest.
  @contacts.push(:pumping(Pumping { at, route: Route { source, via }, loads: [] }))
}

// Returns what flows out of a compartment, once the ledger has counted it.
fn Fleet.draw(edit self, source: EquipmentId) -> Blend {
  spec was = old @vessels[source]

  claim identical(result, was.contents) and identical(@vessels[source].last_loads, was.last_loads)
  claim @vessels[source].seal.is_pumped_from(was.seal) and @vessels[source].surface == was.surface
  claim if @ledger.aboard[source] == 0 {
    contents = @vessels[source].contents
    contents.loads.is_empty() and contents.products.is_empty() and contents.breaches.is_empty()
  } else {
    identical(@vessels[source].contents, was.contents)
  }

  claim every id, other in old @vessels { id == source or identical(@vessels[id], other) }

  @vessels[source].seal.note_pumping()
  edit contents = @vessels[source].contents
  if @ledger.aboard[source] == 0 { replace(edit contents, Blend {}) } else { contents }
}

fn Fleet.pump(edit self, drawn: Blend, route: Route, at: Moment) {
  claim are_same_loads(@loads, old @loads)
  claim every id, was in old @vessels {
    if route.into == id {
      @vessels[id].contents.is_mix_of(was.contents, drawn)
    } else {
      identical(@vessels[id].contents, was.contents)
    }
  }

  claim every id, was in old @vessels {
    if route.via.has(id) or route.into == id {
      @vessels[id].has_carried(was, drawn, at)
    } else {
      identical(@vessels[id], was)
    }
  }

  claim every id, was in old @vessels {
    if route.via.has(id) or route.into == id {
      @vessels[id].has_excused_no_flush(was, drawn, @rules, at)
    }
  }

  claim (old @contacts).is_prefix_of(@contacts)
  claim @contacts.size == old @contacts.size + 1
  claim @contacts[old @contacts.size] is :pumping(pumping)
    and pumping.at == at
    and pumping.route == route
    and every load: LoadId {
      pumping.loads.has(load) == drawn.loads.has(load)
        and pumping.joined.has(load)
          == (route.into is some(into) and (old self).has_aboard(into, load))
    }

  claim @has_judged_flow(old self, drawn, route, at)

  var found = @wet_all(route.wetted(), drawn, at)
  if route.into is some(into) and @vessels[into].contents.has_other_product_than(drawn) {
    found.push(Breach { equipment: @name_of(into), wash: none, at })
  }

  fresh = @list_breaches(found)
  note_breaches(edit @loads, drawn.loads, fresh)
  joined: List<LoadId> = if route.into is some(into) {
    @vessels[into].contents.loads.keys()
  } else {
    []
  }

  @contacts.push(:pumping(Pumping { at, route, loads: drawn.loads.keys(), joined }))
  if route.into is some(into) {
    @mix(Blend { ..drawn, breaches: fresh.union(drawn.breaches) }, into)
  }
}

// Whether the two would make a blend of several products. That's never so if either is empty.
fn Blend.has_other_product_than(self, flow: Blend) -> Bool {
  @products.any(aboard => flow.products.any(pumped => pumped != aboard))
}

// Adds some breaches to the fleet's list, and returns their ids.
fn Fleet.list_breaches(edit self, found: [Breach]) -> Set<BreachId> {
  claim @breaches == old @breaches + found
  claim every id: BreachId {
    result.has(id) == (old @breaches.size <= id < @breaches.size)
  }

  var ids = Set<BreachId>()
  for breach in found {
    ids.add(@breaches.size)
    @breaches.push(breach)
  }

  ids
}

// Wets each surface once, however often it's listed, and returns a breach for each that was unfit.
fn Fleet.wet_all(edit self, ids: [EquipmentId], flow: Blend, at: Moment) -> List<Breach> {
  claim @has_wetted(old self, ids, flow, at)
  claim every id, was in old @vessels {
    if ids.has(id) { @vessels[id].has_excused_no_flush(was, flow, @rules, at) }
  }

  claim result.is_empty() == (old self).are_fit_for(ids, flow, at)

  var found = List<Breach>()
  for done, id in ids {
    invariant @has_wetted(old self, ids[..done], flow, at)
    invariant every other, was in old @vessels {
      if ids[..done].has(other) { @vessels[other].has_excused_no_flush(was, flow, @rules, at) }
    }

    if ids[..done].has(id) { continue }
    if @wet(id, flow, at) is some(breach) { found.push(breach) }
  }

  found
}

// Leaves a flow's residue on a surface, and returns the breach if that wasn't fit for it.
fn Fleet.wet(edit self, id: EquipmentId, flow: Blend, at: Moment) -> Breach? {
  require id < @vessels.size

  claim @vessels[id].has_carried(old @vessels[id], flow, at)
  claim identical(@vessels[id].contents, old @vessels[id].contents)
  claim every other, was in old @vessels { other == id or identical(@vessels[other], was) }
  claim (result is none) == (old @vessels[id]).is_fit_for(flow, @rules, at)
  claim if result is not none { @vessels[id].last_loads.is_empty() }
  claim if result is some(breach) { (old self).is_described_by(breach, id, flow, at) }

  edit vessel = @vessels[id]
  vessel.seal.note_pumping()
  is_same_load = vessel.last_loads == flow.loads
  needs =
    flow.products.filter_map(product => vessel.surface.need(@rules, product, at, is_same_load))
  vessel.surface.carry_all(flow.products, at)
  vessel.last_loads = if needs.is_empty() { flow.loads } else { Set() }

  need = try needs.max_by(need => need.wash)
  Breach { equipment: @name_of(id), wash: @required_wash(need), at }
}

fn note_breaches(edit loads: Map<Text, LoadRecord>, ids: Set<LoadId>, breaches: Set<BreachId>) {
  claim are_same_loads(loads, old loads)
  claim every load: LoadId {
    every breach: BreachId {
      has_breach(loads, load, breach)
        == (has_breach(old loads, load, breach) or (ids.has(load) and breaches.has(breach)))
    }
  }

  if breaches.is_empty() { return }
  for id in ids {
    invariant every load: LoadId {
      is_done = ids.has(load) and not _rest.has(load)
      every breach: BreachId {
        has_breach(loads, load, breach)
          == (has_breach(old loads, load, breach) or (is_done and breaches.has(breach)))
      }
    }

    loads.value_at(Int(id)).breaches.add_all(breaches)
  }
}

fn Fleet.mix(edit self, flow: Blend, into: EquipmentId) {
  spec was = old @vessels[into]

  claim @vessels[into].contents.is_mix_of(was.contents, flow)
  claim @vessels[into].surface == was.surface and @vessels[into].seal == was.seal
  claim every id, other in old @vessels { id == into or identical(@vessels[id], other) }
  claim are_same_loads(@loads, old @loads)
  claim identical(@vessels[into].last_loads, was.last_loads)
  claim every breach: BreachId {
    @vessels[into].contents.breaches.has(breach)
      == (was.contents.breaches.has(breach) or flow.breaches.has(breach))
  }

  claim if is_on_record(old @loads, was.contents) and is_on_record(old @loads, flow) {
    every load: LoadId {
      every breach: BreachId {
        has_breach(@loads, load, breach)
          == (has_breach(old @loads, load, breach) or @vessels[into].contents.shares(load, breach))
      }
    }
  }

  // Each side's loads have that side's breaches already, so they only need the other's.
  edit contents = @vessels[into].contents
  note_breaches(edit @loads, contents.loads, flow.breaches.difference(contents.breaches))
  note_breaches(edit @loads, flow.loads, contents.breaches.difference(flow.breaches))
  contents.loads.add_all(flow.loads)
  contents.products.add_all(flow.products)
  contents.breaches.add_all(flow.breaches)
}

fn Fleet.start_wash(edit self, equipment: Str, wash: Str, at: Moment) {
  claim succeeds == (old self).is_possible(:start_wash(equipment, wash))
  claim if fails { identical(self, old self) }
  claim if succeeds { @has_recorded(old self, :start_wash(equipment, wash), at) }
  claim if succeeds {
    @has_judged_pumping(old self, :start_wash(equipment, wash), at)
  }

  id = @find(equipment)
  strength = rules.strength_of(@rules.washes, wash) else fail Refusal.unknown_wash(wash)
  if @ledger.aboard[id] > 0 { fail Refusal.not_empty(equipment, @ledger.aboard[id]) }
  @vessels[id].seal = :absent
  @vessels[id].surface.start_wash(strength, @rules.wash(strength), at)
}

fn Fleet.end_wash(edit self, equipment: Str, at: Moment) {
  claim succeeds == (old self).is_possible(:end_wash(equipment))
  claim if fails { identical(self, old self) }
  claim if succeeds { @has_recorded(old self, :end_wash(equipment), at) }
  claim if succeeds { @has_judged_pumping(old self, :end_wash(equipment), at) }

  id = @find(equipment)
  finished = @vessels[id].surface.end_wash(at) catch _ { fail Refusal.not_being_washed(equipment) }
  if finished >= @rules.after_failure { @contacts.push(:washed_out(id)) }
}

fn Fleet.abort_wash(edit self, equipment: Str) {
  claim if fails { identical(self, old self) }
  claim @contacts == old @contacts

  id = @find(equipment)
  @vessels[id].surface.abort_wash() catch _ { fail Refusal.not_being_washed(equipment) }
}

// If nobody checked the old seal, then a new one may be hiding an opened hatch.
fn Fleet.seal(edit self, equipment: Str, number: Text, at: Moment) {
  claim succeeds == (old self).is_possible(:seal(equipment, number))
  claim if fails { identical(self, old self) }
  claim if succeeds { @has_recorded(old self, :seal(equipment, number), at) }
  claim if succeeds { @has_judged_pumping(old self, :seal(equipment, number), at) }

  id = @find(equipment)
  if @vessels[id].seal is :on(earlier, is_checked) {
    if earlier == number { return }
    if not is_checked { @note_broken_seal(id, at) }
  }

  @vessels[id].seal = :on(number, is_checked: false)
}

// A seal that the log doesn't know of is as bad as a broken one, since anyone may have put it on.
fn Fleet.check_seal(edit self, equipment: Str, found: Text?, at: Moment) {
  claim succeeds == (old self).is_possible(:check_seal(equipment, found))
  claim if fails { identical(self, old self) }
  claim if succeeds { @has_recorded(old self, :check_seal(equipment, found), at) }
  claim if succeeds {
    @has_judged_pumping(old self, :check_seal(equipment, found), at)
  }

  id = @find(equipment)
  match @vessels[id].seal {
    :on(number, _) if found == number => @vessels[id].seal = :on(number, is_checked: true)
    :on(_, _) | :absent => @note_broken_seal(id, at)

    // The log can't tell whether this was seen before the pumping, over liquid that has since gone.
    :pumped_off => fail Refusal.seal_pumped_off(equipment)
  }
}

fn Fleet.note_broken_seal(edit self, id: EquipmentId, at: Moment) {
  @vessels[id].seal = :absent
  @vessels[id].surface.interrupt_wash()
  loads = @vessels[id].contents.loads.keys()
  @contacts.push(:seal_broken(BrokenSeal { at, equipment: id, loads }))
}

// Each failed result stands until an overturn of its own. A pass undoes none of them.
fn Fleet.note_lab_result(edit self, load: Str, result: events.LabResult) {
  id = @find_load(load)
  match result {
    :passed => {}
    :failed => {
      earlier = @failed.get(id)?.count else 0
      @failed[id] = Standing { count: earlier + 1, latest: @failure_count }
      @failure_count += 1
    }
    :overturned => {
      edit standing = @failed.get(id) else fail Refusal.no_standing_failure(load)
      if standing.count > 1 { standing.count -= 1 } else { @failed.swap_remove(id) }
    }
  }
}

// A load with a standing failure that shares a compartment with this one, which may be itself.
fn Fleet.failure_blended_with(self, load: LoadId) -> LoadId? {
  claim if result is some(bad) { @failed.has(bad) and @are_blended(load, bad) }
  claim if result is none {
    every bad: LoadId { not (@failed.has(bad) and @are_blended(load, bad)) }
  }

  for vessel in @vessels {
    if not vessel.contents.loads.has(load) { continue }
    for other in vessel.contents.loads {
      if @failed.has(other) { return other }
    }
  }

  none
}

fn Fleet.release(edit self, load: Str, release: Release) {
  id = @find_load(load)
  if @failed.has(id) and @has_some_of(id) { fail Refusal.failed_and_aboard(load) }
  if @failure_blended_with(id) is some(bad) {
    fail Refusal.blended_with_failure(load, @load_name(bad))
  }

  @sign_offs[id] = SignOff {
    release,
    failure_count: @failure_count,
    contact_count: @contacts.size,
    breaches: @loads.value_at(Int(id)).breaches,
  }
}
