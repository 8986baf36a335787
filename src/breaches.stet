// Which loads an entry puts in breach, in the words of `Fleet.record`'s claims. None of this runs.
part of fleet

// Whether an event put just the right loads and contents in breach.
spec fn Fleet.has_judged_pumping(self, before: Fleet, event: Event, at: Moment) -> Bool {
  if before.is_consistent() and before.has_noticed_mixing() {
    @has_spoiled_contents(before, event, at)
      and @has_noted_breaches(before, event, at)
      and @has_noticed_mixing()
  }
}

spec fn Fleet.has_noticed_mixing(self) -> Bool {
  every vessel in @vessels { vessel.contents.has_noticed_mixing() }
}

// Whether a blend of two products is in breach, as it has to be.
spec fn Blend.has_noticed_mixing(self) -> Bool { @breach is not none or not @is_mixed() }

spec fn Blend.is_mixed(self) -> Bool { @products.size > 1 }

// Whether this equipment is fit for all that this event, coming next, pumps.
spec fn Fleet.is_fit_for(self, event: Event, at: Moment, id: EquipmentId) -> Bool {
  vessel = @vessels[id]
  is_same_load = every load: LoadId { vessel.last_loads.has(load) == @pumps(event, load) }
  every product: Product {
    if @pumps_product(event, product) { vessel.surface.is_fit(@rules, product, at, is_same_load) }
  }
}

// Whether this event, coming next, pumps liquid that's in breach, or wets anything that's unfit.
spec fn Fleet.pumps_in_breach(self, event: Event, at: Moment) -> Bool {
  opaque

  (event.source() is some(name)
      and @ids.get(name) is some(source)
      and @vessels[source].contents.breach is not none)
    or any id in 0..@vessels.size { @wets(event, id) and not @is_fit_for(event, at, id) }
}

// Whether a compartment's contents are in breach just if they were already, or what went in was, or
// they're of two products.
spec fn Fleet.has_spoiled_contents(self, before: Fleet, event: Event, at: Moment) -> Bool {
  every id, equipment in @rules.equipment {
    (was, contents) = (before.vessels[id].contents, @vessels[id].contents)
    if event.into() == equipment.name {
      (contents.breach is not none)
          == (was.breach is not none or before.pumps_in_breach(event, at) or contents.is_mixed())
        and every product: Product {
          contents.products.has(product)
            == (was.products.has(product) or before.pumps_product(event, product))
        }
    } else if event.source() == equipment.name and @ledger.aboard[id] == 0 {
      contents.breach is none and contents.products.is_empty()
    } else {
      identical(contents, was)
    }
  }
}

// Whether each load kept any breach that it had, and got one just if it was pumped in breach, other
// than to throw it away, or is among contents in breach that this event added to.
spec fn Fleet.has_noted_breaches(self, before: Fleet, event: Event, at: Moment) -> Bool {
  every position in 0..@loads.size {
    load = LoadId(position)
    is_in_flow = before.pumps(event, load) and event is not :discard(_)
    is_in_compartment = event.into() is some(name)
      and @ids.get(name) is some(into)
      and @has_aboard(into, load)
      and @vessels[into].contents.breach is not none
    if before.breach_of(load) is some(first) {
      @breach_of(load) == first
    } else {
      (@breach_of(load) is not none)
        == ((is_in_flow and before.pumps_in_breach(event, at)) or is_in_compartment)
    }
  }
}

// Whether any load that a vessel counts as its last really was the last to wet it.
spec fn Fleet.has_noted_last_loads(self, before: Fleet, event: Event) -> Bool {
  every id, vessel in @vessels {
    if before.wets(event, id) {
      every load in vessel.last_loads { before.pumps(event, load) }
    } else {
      identical(vessel.last_loads, before.vessels[id].last_loads)
    }
  }
}

// A vessel's last loads are let off the residue of their own product. Whether they're only counted
// as such if it was fit for them, or the table asks for no wash there anyway, so that flushing it
// with a load never stands in for a wash.
spec fn Fleet.has_excused_no_flush(self, before: Fleet, event: Event, at: Moment) -> Bool {
  opaque

  every id, vessel in @vessels {
    if before.wets(event, id) and not vessel.last_loads.is_empty() {
      before.is_fit_for(event, at, id) or every product: Product {
        if before.pumps_product(event, product) { before.rules.lets_repeat(product) }
      }
    }
  }
}

// The same for one vessel, once the flow has been drawn.
spec fn Vessel.has_excused_no_flush(
  self,
  before: Vessel,
  flow: Blend,
  given: Rules,
  at: Moment,
) -> Bool {
  opaque

  @last_loads.is_empty()
    or before.is_fit_for(flow, given, at)
    or every product in flow.products { given.lets_repeat(product) }
}

// Whether a load has kept its breach, or else has one just if `is_due`.
spec fn is_breach_noted(record: LoadRecord, was: LoadRecord, is_due: Bool) -> Bool {
  if was.breach is none {
    (record.breach is not none) == is_due
  } else {
    record.breach == was.breach
  }
}

// Whether a breach names this equipment and time, and the strongest wash that any product needed.
spec fn Fleet.is_described_by(
  self,
  breach: Breach,
  id: EquipmentId,
  flow: Blend,
  at: Moment,
) -> Bool {
  vessel = @vessels[id]
  is_same_load = vessel.last_loads == flow.loads
  breach.equipment == @rules.equipment[id].name and breach.at == at and any worst in flow.products {
    vessel.surface.need(@rules, worst, at, is_same_load) is some(named)
      and breach.wash?.name == @rules.washes[named.wash - 1].name
      and every product in flow.products {
        if vessel.surface.need(@rules, product, at, is_same_load) is some(needed) {
          needed.wash <= named.wash
        }
      }
  }
}

// The same as `pumps_in_breach`, once the flow has been drawn and its route looked up.
spec fn Fleet.is_in_breach(self, flow: Blend, route: Route, at: Moment) -> Bool {
  opaque

  flow.breach is not none or any id, vessel in @vessels {
    (route.via.has(id) or route.into == id) and not vessel.is_fit_for(flow, @rules, at)
  }
}

proof fn breach_is_judged_alike(
  before: Fleet,
  drawn: Fleet,
  event: Event,
  flow: Blend,
  route: Route,
  at: Moment,
) {
  require drawn.rules == before.rules
  require every id, was in before.vessels {
    drawn.vessels[id].surface == was.surface
      and identical(drawn.vessels[id].last_loads, was.last_loads)
  }

  require every id in 0..before.vessels.size {
    before.wets(event, id) == (route.via.has(id) or route.into == id)
  }

  require every load: LoadId { flow.loads.has(load) == before.pumps(event, load) }
  require every product: Product {
    flow.products.has(product) == before.pumps_product(event, product)
  }

  require (flow.breach is not none)
    == (event.source() is some(name)
      and before.ids.get(name) is some(source)
      and before.vessels[source].contents.breach is not none)

  claim drawn.is_in_breach(flow, route, at) == before.pumps_in_breach(event, at)

  prove every id, vessel in drawn.vessels {
    (vessel.last_loads == flow.loads) == every load: LoadId {
      before.vessels[id].last_loads.has(load) == before.pumps(event, load)
    }
  }

  prove every id, vessel in drawn.vessels {
    vessel.is_fit_for(flow, drawn.rules, at) == before.is_fit_for(event, at, id)
  }
}

proof fn flush_is_judged_alike(before: Fleet, after: Fleet, event: Event, flow: Blend, at: Moment) {
  require after.vessels.size == before.vessels.size
  require every load: LoadId { flow.loads.has(load) == before.pumps(event, load) }
  require every product: Product {
    flow.products.has(product) == before.pumps_product(event, product)
  }

  require every id, was in before.vessels {
    if before.wets(event, id) {
      after.vessels[id].has_excused_no_flush(was, flow, before.rules, at)
    }
  }

  claim after.has_excused_no_flush(before, event, at)

  prove every vessel in before.vessels {
    (vessel.last_loads == flow.loads)
      == every load: LoadId { vessel.last_loads.has(load) == before.pumps(event, load) }
  }

  prove every id, vessel in before.vessels {
    vessel.is_fit_for(flow, before.rules, at) == before.is_fit_for(event, at, id)
  }
}

spec fn Fleet.are_fit_for(self, ids: [EquipmentId], flow: Blend, at: Moment) -> Bool {
  every id, vessel in @vessels {
    if ids.has(id) { vessel.is_fit_for(flow, @rules, at) }
  }
}
