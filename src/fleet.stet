// The library's entry point. Make a Fleet from the rules, record the log's entries in order, and
// ask for its `status`. The parts in fleet/ have the code, by subject. Those in claims/ hold the
// terms and proofs of claims, and never run.
part fleet/lookups, fleet/movements, fleet/pumping, fleet/washes, fleet/seals
part fleet/lab_results, fleet/releases, fleet/status, fleet/advice, fleet/holds
part claims/breaches, claims/covers, claims/harms, claims/listings, claims/meaning, claims/spread

import ./events { Delivery, Discard, Entry, Event, Load, Refusal, Transfer }
import ./ledger { Ledger, Totals }
import ./rules { Product, Rules }
import ./surface { Need, Surface }
import ./trace {
  BrokenSeal, Contact, EquipmentId, Failures, LoadId, Origin, Pumping, Route, Standing, Trace,
}

// The state of a compartment, a pump or a hose. Only a compartment has contents.
type Vessel {
  surface: Surface = Surface.new(),
  contents: Blend = Blend {},
  seal: Seal = :absent,
  last_loads: Set<LoadId> = Set(),  // what last went in, provided that the surface was fit for it
}

type LoadRecord {
  product: Product,
  deliveries: List<Delivered> = [],
  breaches: Set<BreachId> = Set(),
}

pub type Fleet {
  rules: Rules,
  ids: Map<Text, EquipmentId>,
  vessels: List<Vessel>,                 // by EquipmentId
  ledger: Ledger,                        // by EquipmentId
  loads: Map<Text, LoadRecord> = Map(),  // a LoadId is a position here
  failed: Failures = Map(),
  failure_count: Size = 0,  // including those that were overturned
  contacts: List<Contact> = [],
  breaches: List<Breach> = [],
  sign_offs: Map<LoadId, SignOff> = Map(),
  latest: Moment? = none,
}
  claim @vessels.size == @rules.equipment.size and @ledger.aboard.size == @rules.equipment.size
  claim every name, id in @ids {
    id < @rules.equipment.size and @rules.equipment[id].name == name
  }
  claim every id, equipment in @rules.equipment { @ids.get(equipment.name) == id }
  claim every pub method {
    if (old self).is_sound() { @is_sound() }
  }

pub fn Fleet.new(take rules: Rules) -> Fleet {
  claim result.rules == old rules and result.ledger.loaded == 0 and result.is_sound()
  claim result.loads.is_empty() and result.failed.is_empty() and result.contacts.is_empty()
  claim result.sign_offs.is_empty()
  claim result.latest is none and every vessel in result.vessels {
    vessel.surface.is_unknown()
      and vessel.seal is :absent
      and vessel.contents.breaches.is_empty()
      and vessel.contents.products.is_empty()
  }

  var ids = Map<Text, EquipmentId>()
  for id, equipment in rules.equipment { ids[equipment.name] = id }
  count = rules.equipment.size
  Fleet { rules, ids, vessels: List.filled_by(count, _ => Vessel {}), ledger: Ledger.new(count) }
}

pub fn Fleet.totals(self) -> Totals { @ledger.totals() }

// Refuses an entry that can't have happened, and also some that can have but aren't safe to take,
// such as a late check of a seal or the release of a failed load. `accepts` has the exact rule. A
// pumping that skips a wash isn't refused. It's recorded, and its load is held.
pub fn Fleet.record(edit self, entry: Entry) {
  spec is_in_order = if old @latest is some(latest) { latest <= entry.at }

  claim succeeds == (is_in_order and (old self).accepts(entry.event))
  claim if fails { identical(self, old self) }
  claim if succeeds { @latest == entry.at and @rules == old @rules }
  claim if succeeds and entry.event is :release(_, _) { @is_alike_but_for_sign_offs(old self) }
  claim if succeeds and entry.event is :deliver(delivery) {
    @has_delivered_plainly(old self, delivery, entry.at)
  }

  // These are spelled out in claims/: meaning.stet, breaches.stet, spread.stet and covers.stet.
  claim if succeeds { @has_recorded(old self, entry.event, entry.at) }
  claim if succeeds { @has_judged_pumping(old self, entry.event, entry.at) }
  claim if succeeds { @has_excused_no_flush(old self, entry.event, entry.at) }
  claim if succeeds and (old self).is_sound() { @has_spread(old self, entry.event, entry.at) }
  claim if succeeds and (old self).is_sound() { @has_tracked_causes(old self, entry.event) }

  Entry { at, event } = entry
  @check_order(at)
  match event {
    :load(load) => @load(load, at)
    :transfer(transfer) => @transfer(transfer, at)
    :deliver(delivery) if delivery.is_last => @deliver_last(delivery, at)
    :deliver(delivery) => @deliver(delivery, at)
    :discard(discard) => @discard(discard, at)
    :start_wash(equipment, wash) => @start_wash(equipment, wash, at)
    :end_wash(equipment) => @end_wash(equipment, at)
    :abort_wash(equipment) => @abort_wash(equipment)
    :seal(equipment, number) => @seal(equipment, number, at)
    :check_seal(equipment, found) => @check_seal(equipment, found, at)
    :lab(load, result) => @note_lab_result(load, result)
    :release(load, by) => @release(load, Release { by, at })
  }

  @latest = at
  proof step_is_sound(old self, self, event, at)
}

fn Fleet.check_order(self, at: Moment) {
  if @latest is some(latest) and at < latest { fail Refusal.out_of_order(latest) }
}
