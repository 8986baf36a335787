// Proves that a failure spreads from entry to entry as the spec says, and as far as the status.
// None of this runs. Every load is followed as an origin, since its result may come at any time.
part of fleet

spec fn Fleet.has_on(self, id: EquipmentId, origin: Origin) -> Bool {
  trace.is_on(@contacts, @contacts.size, id, origin)
}

spec fn Fleet.is_contaminated(self, id: EquipmentId) -> Bool {
  any origin: Origin { origin.counts(@failed) and @has_on(id, origin) }
}

// Whether a load has met an origin, at this position in the history or later.
spec fn Fleet.has_met(self, load: LoadId, origin: Origin, since: Int) -> Bool {
  opaque

  any position: Size {
    since <= position and trace.meets(@contacts, position, load, origin)
  }
}

// True of a new fleet, and kept by each public method, so it's true of any fleet that a caller has.
spec fn Fleet.is_sound(self) -> Bool {
  @is_consistent() and @has_shared_breaches() and @has_traced_contents()
}

// Whether each load is on the compartments that it's in, and has met all else that's on them. So
// nothing is missed by saying that being drawn from a compartment isn't a contact.
spec fn Fleet.has_traced_contents(self) -> Bool {
  opaque

  every id: EquipmentId {
    every load: LoadId {
      if @has_aboard(id, load) {
        @has_on(id, :failed_load(load)) and every origin: Origin {
          if @has_on(id, origin) { origin == :failed_load(load) or @has_met(load, origin, 0) }
        }
      }
    }
  }
}

// Whether this event, coming next, pumps an origin, or pumps from or through equipment that has it.
spec fn Fleet.carries(self, event: Event, origin: Origin) -> Bool {
  (origin is :failed_load(load) and @pumps(event, load))
    or any id: EquipmentId { @runs_through(event, id) and @has_on(id, origin) }
}

// Whether this event, coming next, is the breaking of this seal that an origin stands for.
spec fn Fleet.opens(self, event: Event, id: EquipmentId, origin: Origin) -> Bool {
  @finds_seal_broken(event, id) and origin.is_breaking(id, @contacts.size)
}

// Whether this event, coming next, is a contact between a load and an origin. It is if the load is
// pumped through or into equipment that has the origin, other than to throw it away, if liquid that
// carries the origin joins it, or if that's a seal that's found broken over it.
spec fn Fleet.exposes(self, event: Event, load: LoadId, origin: Origin) -> Bool {
  (@pumps(event, load)
      and event is not :discard(_)
      and any id: EquipmentId { @wets(event, id) and @has_on(id, origin) })
    or (@joins(event, load) and @carries(event, origin))
    or any id: EquipmentId { @has_aboard(id, load) and @opens(event, id, origin) }
}

spec fn Fleet.has_spread(self, before: Fleet, event: Event, at: Moment) -> Bool {
  opaque

  @has_spread_to_equipment(before, event, at) and @has_spread_to_loads(before, event)
}

// Whether each origin reached just what this event wetted with it or found open, and left just what
// it washed out.
spec fn Fleet.has_spread_to_equipment(self, before: Fleet, event: Event, at: Moment) -> Bool {
  every id: EquipmentId {
    every origin: Origin {
      @has_on(id, origin)
        == ((before.has_on(id, origin) and not before.washes_out(event, at, id))
          or before.opens(event, id, origin)
          or (before.wets(event, id) and before.carries(event, origin)))
    }
  }
}

// Whether each load kept its earlier contacts, and gained just those of this event.
spec fn Fleet.has_spread_to_loads(self, before: Fleet, event: Event) -> Bool {
  every load: LoadId {
    every origin: Origin {
      every since: Size {
        @has_met(load, origin, since)
          == (before.has_met(load, origin, since)
            or (since <= before.contacts.size and before.exposes(event, load, origin)))
      }
    }
  }
}

spec fn Fleet.is_step_from(self, before: Fleet, event: Event, at: Moment) -> Bool {
  before.is_possible(event)
    and @rules == before.rules
    and identical(@ids, before.ids)
    and @has_recorded(before, event, at)
    and @has_judged_pumping(before, event, at)
}

proof fn step_is_sound(before: Fleet, after: Fleet, event: Event, at: Moment) {
  require after.is_step_from(before, event, at)

  claim if before.is_sound() { after.is_sound() and after.has_spread(before, event, at) }

  if before.is_sound() { contamination_spreads(before, after, event, at) }
}

proof fn contamination_spreads(before: Fleet, after: Fleet, event: Event, at: Moment) {
  require after.is_step_from(before, event, at)
  require before.is_consistent(), before.has_traced_contents()

  claim after.has_spread_to_equipment(before, event, at)
  claim after.has_spread_to_loads(before, event)
  claim after.has_traced_contents()

  trace.later_contacts_change_nothing(before.contacts, after.contacts, before.contacts.size)
}

// For proofs only. The harm, from the log to the status: however late a load's result comes,
// another load is held if it was pumped through or into equipment that the failed one had wetted,
// unless an adequate wash ran in full in between.
pub fn no_later_load_is_missed(
  given: Rules,
  log: [Entry],
  bad: LoadId,
  common: EquipmentId,
  victim: LoadId,
  now: Moment,
) -> ProofOnly<Bool> {
  claim if succeeds { result }

  var fleet = Fleet.new(given)
  spec var is_soiled = false
  spec var is_touched = false
  for entry in log {
    invariant fleet.is_sound()
    invariant if is_touched { 0 <= Int(victim) < fleet.loads.size }
    invariant if is_soiled { fleet.has_on(common, :failed_load(bad)) }
    invariant if is_touched { victim == bad or fleet.has_met(victim, :failed_load(bad), 0) }

    spec event = entry.event
    spec before = fleet
    spec is_used = before.runs_through(event, common) or before.wets(event, common)
    fleet.record(entry)
    spec is_touched = is_touched
      or (is_soiled and is_used and before.pumps(event, victim) and event is not :discard(_))
    spec is_soiled = (is_soiled and not before.washes_out(event, entry.at, common))
      or (before.wets(event, common) and before.pumps(event, bad))
  }

  holds = fleet.status(now).holds
  proof_only(
    if is_touched and fleet.failed.has(bad) {
      holds.any(hold => hold.load == fleet.loads.key_at(Int(victim)))
    }
  )
}
