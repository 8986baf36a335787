// Proves that a failure spreads from entry to entry as the spec says. None of this runs. Every load
// is followed as an origin, since its result may come at any time.
part of fleet

spec fn Fleet.has_on(self, id: EquipmentId, origin: Origin) -> Bool {
  trace.is_on(@contacts, @contacts.size, id, origin)
}

spec fn Fleet.is_contaminated(self, id: EquipmentId) -> Bool {
  any origin: Origin { origin.counts(@failed) and @has_on(id, origin) }
}

// The position in the history of a load's latest contact with an origin, or -1 for none.
spec fn Fleet.last_met(self, load: LoadId, origin: Origin) -> Int {
  trace.last_met(@contacts, @contacts.size, load, origin)
}

spec fn Fleet.has_ever_met(self, load: LoadId, origin: Origin) -> Bool {
  @last_met(load, origin) >= 0
}

// True of a new fleet, and kept by each public method, so it's true of any fleet that a caller has.
spec fn Fleet.is_sound(self) -> Bool {
  @is_consistent() and @has_shared_breaches() and @has_traced_contents() and @has_sound_sign_offs()
}

// Whether each load is on the compartments that it's in, and has met all else that's on them. So
// nothing is missed by saying that being drawn from a compartment isn't a contact.
spec fn Fleet.has_traced_contents(self) -> Bool {
  opaque

  every id: EquipmentId {
    every load: LoadId {
      every origin: Origin { @has_traced(id, load, origin) }
    }
  }
}

spec fn Fleet.has_traced(self, id: EquipmentId, load: LoadId, origin: Origin) -> Bool {
  if @has_aboard(id, load) {
    @rules.equipment[id].kind is :compartment
      and if origin == :failed_load(load) {
        @has_on(id, origin)
      } else {
        @has_ever_met(load, origin) or not @has_on(id, origin)
      }
  }
}

// Whether this event, coming next, pumps an origin, or pumps from or through equipment that has it.
spec fn Fleet.carries(self, event: Event, origin: Origin) -> Bool {
  (origin is :failed_load(load) and @pumps(event, load))
    or any id: EquipmentId { @runs_through(event, id) and @has_on(id, origin) }
}

// Whether this event, coming next, is the breaking of this seal that an origin stands for.
spec fn Fleet.opens(self, event: Event, id: EquipmentId, origin: Origin) -> Bool {
  @finds_seal_broken(event, id) and origin.is_breaking(id, @contacts.size)
}

// Whether this event, coming next, is a contact between a load and an origin. It is if the load is
// pumped through or into equipment that has the origin, other than to throw it away, if liquid that
// carries the origin joins it, or if that's a seal that's found broken over it.
spec fn Fleet.exposes(self, event: Event, load: LoadId, origin: Origin) -> Bool {
  (@pumps(event, load)
      and event is not :discard(_)
      and any id: EquipmentId { @wets(event, id) and @has_on(id, origin) })
    or (@joins(event, load) and @carries(event, origin))
    or any id: EquipmentId { @has_aboard(id, load) and @opens(event, id, origin) }
}

spec fn Fleet.has_spread(self, before: Fleet, event: Event, at: Moment) -> Bool {
  opaque

  @has_spread_to_equipment(before, event, at) and @has_spread_to_loads(before, event)
}

// Whether each origin reached just what this event wetted with it or found open, and left just what
// it washed out.
spec fn Fleet.has_spread_to_equipment(self, before: Fleet, event: Event, at: Moment) -> Bool {
  every id: EquipmentId {
    every origin: Origin {
      @has_on(id, origin)
        == ((before.has_on(id, origin) and not before.washes_out(event, at, id))
          or before.opens(event, id, origin)
          or (before.wets(event, id) and before.carries(event, origin)))
    }
  }
}

// Whether each load's latest contact with each origin moved up just if this event was one.
spec fn Fleet.has_spread_to_loads(self, before: Fleet, event: Event) -> Bool {
  every load: LoadId {
    every origin: Origin {
      @last_met(load, origin)
        == if before.exposes(event, load, origin) {
          before.contacts.size
        } else {
          before.last_met(load, origin)
        }
    }
  }
}

spec fn Fleet.is_step_from(self, before: Fleet, event: Event, at: Moment) -> Bool {
  before.accepts(event)
    and @rules == before.rules
    and identical(@ids, before.ids)
    and @has_recorded(before, event, at)
    and @has_judged_pumping(before, event, at)
}

proof fn step_is_sound(before: Fleet, after: Fleet, event: Event, at: Moment) {
  require after.is_step_from(before, event, at)

  claim if before.is_sound() { after.is_sound() and after.has_spread(before, event, at) }
  claim if before.is_sound() { after.has_tracked_causes(before, event) }

  if before.is_sound() {
    contamination_spreads(before, after, event, at)
    causes_are_tracked(before, after, event, at)
  }
}

proof fn contamination_spreads(before: Fleet, after: Fleet, event: Event, at: Moment) {
  require after.is_step_from(before, event, at)
  require before.is_consistent(), before.has_traced_contents()

  claim after.has_spread_to_equipment(before, event, at)
  claim after.has_spread_to_loads(before, event)
  claim after.has_traced_contents()

  trace.later_contacts_change_nothing(before.contacts, after.contacts, before.contacts.size)
  if event is :load(_) | :transfer(_) | :deliver(_) | :discard(_) {
    prove every origin: Origin { before.is_pumping_traced(after.contacts, event, origin) } by {
      pumping_spreads(before, after.contacts, event, at, origin)
    }
  }

  contents_stay_traced(before, after, event, at)
}

// Whether the contact after this fleet's last does with an origin just what this pumping does.
spec fn Fleet.is_pumping_traced(self, history: [Contact], event: Event, origin: Origin) -> Bool {
  (every id: EquipmentId {
    trace.is_on(history, @contacts.size + 1, id, origin)
      == (@has_on(id, origin) or (@wets(event, id) and @carries(event, origin)))
  })
    and every load: LoadId {
      trace.meets(history, @contacts.size, load, origin) == @exposes(event, load, origin)
    }
}

proof fn pumping_spreads(
  before: Fleet,
  history: [Contact],
  event: Event,
  at: Moment,
  origin: Origin,
) {
  spec count = before.contacts.size

  require event is :load(_) | :transfer(_) | :deliver(_) | :discard(_)
  require before.contacts.is_prefix_of(history), count < history.size
  require before.is_pumping(history[count], event, at), before.has_traced_contents()

  claim before.is_pumping_traced(history, event, origin)

  trace.later_contacts_change_nothing(before.contacts, history, count)
  if history[count] is :pumping(Pumping { route, loads, .. }) {
    prove every id in route.via { before.runs_through(event, id) and before.wets(event, id) }
    prove before.carries(event, origin)
      == ((origin is :failed_load(load) and loads.has(load))
        or (route.source is some(source) and trace.is_on(history, count, source, origin))
        or any passed in route.via { trace.is_on(history, count, passed, origin) })
  }
}

proof fn contents_stay_traced(before: Fleet, after: Fleet, event: Event, at: Moment) {
  require after.is_step_from(before, event, at)
  require before.is_consistent(), before.has_traced_contents()
  require after.has_spread_to_equipment(before, event, at), after.has_spread_to_loads(before, event)

  claim after.has_traced_contents()

  prove every id: EquipmentId {
    every load: LoadId {
      every origin: Origin { after.has_traced(id, load, origin) }
    }
  } by {
    prove if before.has_ever_met(load, origin) { after.has_ever_met(load, origin) }
    prove if before.has_aboard(id, load) and before.wets(event, id) { before.joins(event, load) }
  }
}

// Two loads that are blended have met, and the entry that blends them is a contact.
proof fn blending_is_a_contact(
  before: Fleet,
  after: Fleet,
  event: Event,
  load: LoadId,
  other: LoadId,
) {
  spec origin = Origin.failed_load(other)

  require load != other, before.has_traced_contents()
  require after.rules == before.rules, after.has_moved_loads(before, event)

  claim if before.are_blended(load, other) { before.has_ever_met(load, origin) }
  claim if after.are_blended(load, other) and not before.are_blended(load, other) {
    before.exposes(event, load, origin)
  }
}
