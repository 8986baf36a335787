// Proves that a failure spreads from entry to entry as the spec says, and as far as the status.
// None of this runs. `failed` is any set of loads, since a lab result may come at any later time.
part of fleet

spec fn Fleet.is_contaminated(self, failed: Set<LoadId>, id: EquipmentId) -> Bool {
  trace.is_suspect(@contacts, failed, @contacts.size, id)
}

spec fn Fleet.is_exposed(self, failed: Set<LoadId>, load: LoadId) -> Bool {
  trace.is_exposed(@contacts, failed, @contacts.size, load)
}

// True of a new fleet, and kept by each public method, so it's true of any fleet that a caller has.
spec fn Fleet.is_sound(self) -> Bool {
  @is_consistent()
    and @has_shared_breaches()
    and every failed: Set<LoadId> { @has_traced_contents(failed) }
}

// Whether each compartment that has a failed load aboard is contaminated.
spec fn Fleet.has_traced_contents(self, failed: Set<LoadId>) -> Bool {
  opaque

  every id: EquipmentId {
    every load: LoadId {
      if failed.has(load) and @has_aboard(id, load) { @is_contaminated(failed, id) }
    }
  }
}

// Whether this event, coming next, pumps a failed load, or pumps through contaminated equipment.
spec fn Fleet.pumps_contamination(self, event: Event, failed: Set<LoadId>) -> Bool {
  (any load: LoadId { failed.has(load) and @pumps(event, load) })
    or any id: EquipmentId { @runs_through(event, id) and @is_contaminated(failed, id) }
}

spec fn Fleet.has_spread(self, before: Fleet, event: Event, at: Moment) -> Bool {
  opaque

  every failed: Set<LoadId> {
    @has_spread_to_equipment(before, event, at, failed)
      and @has_spread_to_loads(before, event, failed)
  }
}

// Whether contamination reached just what this event wetted or found open, and left just what it
// washed out.
spec fn Fleet.has_spread_to_equipment(
  self,
  before: Fleet,
  event: Event,
  at: Moment,
  failed: Set<LoadId>,
) -> Bool {
  every id: EquipmentId {
    @is_contaminated(failed, id)
      == ((before.is_contaminated(failed, id) and not before.washes_out(event, at, id))
        or before.finds_seal_broken(event, id)
        or (before.wets(event, id) and before.pumps_contamination(event, failed)))
  }
}

// Whether this event exposed just the loads that it pumped with contamination, other than to throw
// them away, and those in a contaminated compartment that it filled or found open.
spec fn Fleet.has_spread_to_loads(self, before: Fleet, event: Event, failed: Set<LoadId>) -> Bool {
  every load: LoadId {
    is_in_flow = before.pumps(event, load) and event is not :discard(_)
    is_in_compartment =
      before.disturbs(event) is some(id) and @has_aboard(id, load) and @is_contaminated(failed, id)
    @is_exposed(failed, load)
      == (before.is_exposed(failed, load)
        or (is_in_flow and before.pumps_contamination(event, failed))
        or is_in_compartment)
  }
}

// The equipment that this event, coming next, fills or finds open.
spec fn Fleet.disturbs(self, event: Event) -> EquipmentId? {
  if event.into() is some(name) { return @ids.get(name) }
  if event is :seal(name, _) | :check_seal(name, _)
      and @ids.get(name) is some(id)
      and @finds_seal_broken(event, id) {
    return id
  }

  none
}

spec fn Fleet.is_step_from(self, before: Fleet, event: Event, at: Moment) -> Bool {
  before.is_possible(event)
    and @rules == before.rules
    and identical(@ids, before.ids)
    and @has_recorded(before, event, at)
    and @has_judged_pumping(before, event, at)
}

proof fn step_is_sound(before: Fleet, after: Fleet, event: Event, at: Moment) {
  require after.is_step_from(before, event, at)

  claim if before.is_sound() { after.is_sound() and after.has_spread(before, event, at) }

  prove every failed: Set<LoadId> {
    if before.is_sound() {
      after.has_spread_to_equipment(before, event, at, failed)
        and after.has_spread_to_loads(before, event, failed)
        and after.has_traced_contents(failed)
    }
  } by {
    contamination_spreads(before, after, event, at, failed)
  }
}

proof fn contamination_spreads(
  before: Fleet,
  after: Fleet,
  event: Event,
  at: Moment,
  failed: Set<LoadId>,
) {
  require after.is_step_from(before, event, at)
  require before.is_consistent(), before.has_traced_contents(failed)

  claim after.has_spread_to_equipment(before, event, at, failed)
  claim after.has_spread_to_loads(before, event, failed)
  claim after.has_traced_contents(failed)

  count = before.contacts.size
  trace.later_contacts_change_nothing(before.contacts, after.contacts, failed, count)
  if event is :load(_) | :transfer(_) | :deliver(_) | :discard(_) {
    pumping_spreads(before, after.contacts, event, at, failed)
  }

  if before.disturbs(event) is some(id) { mixing_spreads(after, id, at, failed) }
}

proof fn pumping_spreads(
  before: Fleet,
  history: [Contact],
  event: Event,
  at: Moment,
  failed: Set<LoadId>,
) {
  spec count = before.contacts.size
  spec is_dirty = before.pumps_contamination(event, failed)

  require before.contacts.is_prefix_of(history), count < history.size
  require before.is_pumping(history[count], event, at), before.has_traced_contents(failed)

  claim every id: EquipmentId {
    trace.is_suspect(history, failed, count + 1, id)
      == (before.is_contaminated(failed, id) or (is_dirty and before.wets(event, id)))
  }

  claim every load: LoadId {
    trace.is_exposed(history, failed, count + 1, load)
      == (before.is_exposed(failed, load)
        or (is_dirty and before.pumps(event, load) and event is not :discard(_)))
  }

  trace.later_contacts_change_nothing(before.contacts, history, failed, count)
  if history[count] is :touch(touch) {
    prove every load: LoadId {
      if failed.has(load)
          and before.pumps(event, load)
          and event.source() is some(name)
          and before.ids.get(name) is some(source) {
        touch.sources.has(source) and trace.is_suspect(history, failed, count, source)
      }
    }

    prove every id in touch.sources { before.runs_through(event, id) }
  }
}

proof fn mixing_spreads(after: Fleet, vessel: EquipmentId, at: Moment, failed: Set<LoadId>) {
  spec count = after.contacts.size - 1
  spec is_dirty = trace.is_suspect(after.contacts, failed, count, vessel)

  require count >= 0, after.is_mixing(after.contacts[count], vessel, at)
  require every load: LoadId {
    if failed.has(load) and after.has_aboard(vessel, load) { is_dirty }
  }

  claim every id: EquipmentId {
    after.is_contaminated(failed, id) == trace.is_suspect(after.contacts, failed, count, id)
  }

  claim every load: LoadId {
    after.is_exposed(failed, load)
      == (trace.is_exposed(after.contacts, failed, count, load)
        or (is_dirty and after.has_aboard(vessel, load)))
  }
}

// For proofs only. The harm, from the log to the status: however late a load's result comes,
// another load is held if it was pumped through or into equipment that the failed one had wetted,
// unless an adequate wash ran in full in between.
pub fn no_later_load_is_missed(
  given: Rules,
  log: [Entry],
  bad: LoadId,
  common: EquipmentId,
  victim: LoadId,
  now: Moment,
) -> ProofOnly<Bool> {
  claim if succeeds { result }

  var fleet = Fleet.new(given)
  spec var is_soiled = false
  spec var is_touched = false
  for entry in log {
    invariant fleet.is_sound()
    invariant if is_touched { 0 <= Int(victim) < fleet.loads.size }
    invariant every failed: Set<LoadId> {
      if failed.has(bad) {
        (if is_soiled { fleet.is_contaminated(failed, common) })
          and if is_touched { fleet.is_exposed(failed, victim) }
      }
    }

    spec event = entry.event
    spec before = fleet
    spec is_used = before.runs_through(event, common) or before.wets(event, common)
    fleet.record(entry)
    spec is_touched = is_touched
      or (is_soiled and is_used and before.pumps(event, victim) and event is not :discard(_))
    spec is_soiled = (is_soiled and not before.washes_out(event, entry.at, common))
      or (before.wets(event, common) and before.pumps(event, bad))
  }

  holds = fleet.status(now).holds
  proof_only(
    if is_touched and fleet.failed.has(bad) {
      holds.any(hold => hold.load == fleet.loads.key_at(Int(victim)))
    }
  )
}
