// Which loads an entry puts in breach, in the words of `Fleet.record`'s claims. None of this runs.
part of fleet

// Whether an event made a breach just if it should have, and gave just the right loads and contents
// each breach.
spec fn Fleet.has_judged_pumping(self, before: Fleet, event: Event, at: Moment) -> Bool {
  if before.is_consistent() and before.has_shared_breaches() {
    before.breaches.is_prefix_of(@breaches)
      and (@breaches.size > before.breaches.size) == before.pumps_in_breach(event, at)
      and @has_spoiled_contents(before, event)
      and @has_noted_breaches(before, event)
      and @has_shared_breaches()
  }
}

// Whether each load has every breach of the blends that it's in, and all of them are listed.
spec fn Fleet.has_shared_breaches(self) -> Bool {
  (every vessel in @vessels {
    vessel.contents.has_noticed_mixing()
      and is_on_record(@loads, vessel.contents)
      and every breach in vessel.contents.breaches { breach < @breaches.size }
  })
    and every load: LoadId {
      every breach: BreachId {
        if has_breach(@loads, load, breach) { breach < @breaches.size }
      }
    }
}

spec fn has_breach(loads: Map<Text, LoadRecord>, load: LoadId, breach: BreachId) -> Bool {
  0 <= Int(load) < loads.size and loads.value_at(Int(load)).breaches.has(breach)
}

spec fn Blend.shares(self, load: LoadId, breach: BreachId) -> Bool {
  @loads.has(load) and @breaches.has(breach)
}

spec fn is_on_record(loads: Map<Text, LoadRecord>, blend: Blend) -> Bool {
  every load: LoadId {
    every breach: BreachId {
      if blend.shares(load, breach) { has_breach(loads, load, breach) }
    }
  }
}

// Whether a blend of two products is in breach, as it has to be.
spec fn Blend.has_noticed_mixing(self) -> Bool {
  not @breaches.is_empty() or every one in @products {
    every other in @products { one == other }
  }
}

// Whether this equipment is fit for all that this event, coming next, pumps.
spec fn Fleet.is_fit_for(self, event: Event, at: Moment, id: EquipmentId) -> Bool {
  vessel = @vessels[id]
  is_same_load = every load: LoadId { vessel.last_loads.has(load) == @pumps(event, load) }
  every product: Product {
    if @pumps_product(event, product) { vessel.surface.is_fit(@rules, product, at, is_same_load) }
  }
}

// Whether this event, coming next, wets anything that's unfit, other than to throw liquid away, or
// pumps one product on top of another.
spec fn Fleet.pumps_in_breach(self, event: Event, at: Moment) -> Bool {
  opaque

  event is not :discard(_)
    and ((any id in 0..@vessels.size { @wets(event, id) and not @is_fit_for(event, at, id) })
      or (event.into() is some(name)
        and @ids.get(name) is some(into)
        and any aboard in @vessels[into].contents.products {
          any pumped: Product { pumped != aboard and @pumps_product(event, pumped) }
        }))
}

// Whether this event, coming next, pumps liquid that already has this breach.
spec fn Fleet.pumps_breach(self, event: Event, breach: BreachId) -> Bool {
  event.source() is some(name)
    and @ids.get(name) is some(source)
    and @vessels[source].contents.breaches.has(breach)
}

// Whether a compartment's contents have just the breaches that they had, those of what went in, and
// those that this event made.
spec fn Fleet.has_spoiled_contents(self, before: Fleet, event: Event) -> Bool {
  every id, equipment in @rules.equipment {
    (was, contents) = (before.vessels[id].contents, @vessels[id].contents)
    if event.into() == equipment.name {
      (every breach: BreachId {
        contents.breaches.has(breach)
          == (was.breaches.has(breach)
            or before.pumps_breach(event, breach)
            or before.breaches.size <= breach < @breaches.size)
      })
        and every product: Product {
          contents.products.has(product)
            == (was.products.has(product) or before.pumps_product(event, product))
        }
    } else if event.source() == equipment.name and @ledger.aboard[id] == 0 {
      contents.breaches.is_empty() and contents.products.is_empty()
    } else {
      identical(contents, was)
    }
  }
}

// Whether each load kept its breaches, and gained just those that this event made if it was pumped,
// and those of the contents that this event added to if it's among them.
spec fn Fleet.has_noted_breaches(self, before: Fleet, event: Event) -> Bool {
  every load: LoadId {
    every breach: BreachId {
      is_in_flow = before.pumps(event, load) and before.breaches.size <= breach < @breaches.size
      is_in_compartment = event.into() is some(name)
        and @ids.get(name) is some(into)
        and @vessels[into].contents.shares(load, breach)
      has_breach(@loads, load, breach)
        == (has_breach(before.loads, load, breach) or is_in_flow or is_in_compartment)
    }
  }
}

// Whether any load that a vessel counts as its last really was the last to wet it.
spec fn Fleet.has_noted_last_loads(self, before: Fleet, event: Event) -> Bool {
  every id, vessel in @vessels {
    if before.wets(event, id) {
      every load in vessel.last_loads { before.pumps(event, load) }
    } else {
      identical(vessel.last_loads, before.vessels[id].last_loads)
    }
  }
}

// A vessel's last loads are let off the residue of their own product. Whether they're only counted
// as such if it was fit for them, so that flushing it with a load never stands in for a wash.
spec fn Fleet.has_excused_no_flush(self, before: Fleet, event: Event, at: Moment) -> Bool {
  opaque

  every id, vessel in @vessels {
    if before.wets(event, id) and not vessel.last_loads.is_empty() {
      before.is_fit_for(event, at, id)
    }
  }
}

// The same for one vessel, once the flow has been drawn.
spec fn Vessel.has_excused_no_flush(
  self,
  before: Vessel,
  flow: Blend,
  given: Rules,
  at: Moment,
) -> Bool {
  opaque

  @last_loads.is_empty() or before.is_fit_for(flow, given, at)
}

// Whether a breach names this equipment and time, and the strongest wash that any product needed.
spec fn Fleet.is_described_by(
  self,
  breach: Breach,
  id: EquipmentId,
  flow: Blend,
  at: Moment,
) -> Bool {
  vessel = @vessels[id]
  is_same_load = vessel.last_loads == flow.loads
  breach.equipment == @rules.equipment[id].name and breach.at == at and any worst in flow.products {
    vessel.surface.need(@rules, worst, at, is_same_load) is some(named)
      and breach.wash?.name == @rules.washes[named.wash - 1].name
      and every product in flow.products {
        if vessel.surface.need(@rules, product, at, is_same_load) is some(needed) {
          needed.wash <= named.wash
        }
      }
  }
}

// The same as `pumps_in_breach`, once the flow has been drawn and its route looked up.
spec fn Fleet.is_in_breach(self, flow: Blend, route: Route, at: Moment) -> Bool {
  opaque

  (any id, vessel in @vessels {
    (route.via.has(id) or route.into == id) and not vessel.is_fit_for(flow, @rules, at)
  })
    or (route.into is some(into)
      and into < @vessels.size
      and any aboard in @vessels[into].contents.products {
        any pumped in flow.products { pumped != aboard }
      })
}

// The same as `has_judged_pumping`, once the flow has been drawn and its route looked up.
spec fn Fleet.has_judged_flow(self, before: Fleet, flow: Blend, route: Route, at: Moment) -> Bool {
  is_ready = is_on_record(before.loads, flow)
    and if route.into is some(into) {
      into < before.vessels.size and is_on_record(before.loads, before.vessels[into].contents)
    }

  before.breaches.is_prefix_of(@breaches)
    and (@breaches.size > before.breaches.size) == before.is_in_breach(flow, route, at)
    and (if route.into is some(into) {
      into < @vessels.size and into < before.vessels.size and every breach: BreachId {
        @vessels[into].contents.breaches.has(breach)
          == (before.vessels[into].contents.breaches.has(breach)
            or flow.breaches.has(breach)
            or before.breaches.size <= breach < @breaches.size)
      }
    })
    and if is_ready {
      every load: LoadId {
        every breach: BreachId {
          has_breach(@loads, load, breach)
            == (has_breach(before.loads, load, breach)
              or (flow.loads.has(load) and before.breaches.size <= breach < @breaches.size)
              or (route.into is some(into) and @vessels[into].contents.shares(load, breach)))
        }
      }
    }
}

spec fn Fleet.are_fit_for(self, ids: [EquipmentId], flow: Blend, at: Moment) -> Bool {
  every id, vessel in @vessels {
    if ids.has(id) { vessel.is_fit_for(flow, @rules, at) }
  }
}

// Whether a flow has just the loads and products that this event, coming next, pumps.
spec fn Fleet.pumps_just(self, event: Event, flow: Blend) -> Bool {
  (every load: LoadId { flow.loads.has(load) == @pumps(event, load) })
    and every product: Product { flow.products.has(product) == @pumps_product(event, product) }
}

// Whether a route wets just what this event does.
spec fn Fleet.wets_just(self, event: Event, route: Route) -> Bool {
  every id in 0..@vessels.size { @wets(event, id) == (route.via.has(id) or route.into == id) }
}

// Whether all that decides what equipment is fit for is the same in both.
spec fn Fleet.is_as_fit_as(self, other: Fleet) -> Bool {
  @rules == other.rules and every id, was in other.vessels {
    @vessels[id].surface == was.surface and identical(@vessels[id].last_loads, was.last_loads)
  }
}

// The same as `has_excused_no_flush`, once the flow has been drawn.
spec fn Fleet.has_excused_no_vessel(
  self,
  before: Fleet,
  event: Event,
  flow: Blend,
  at: Moment,
) -> Bool {
  @vessels.size == before.vessels.size and every id, was in before.vessels {
    if before.wets(event, id) {
      @vessels[id].has_excused_no_flush(was, flow, before.rules, at)
    }
  }
}

// Takes what `pump` claims of a flow and a route, and says it of the load or the transfer that they
// came from. `drawn` is the fleet once the flow has been drawn.
proof fn filling_is_judged(
  before: Fleet,
  drawn: Fleet,
  after: Fleet,
  event: Event,
  flow: Blend,
  route: Route,
  at: Moment,
) {
  require after.rules == before.rules, identical(after.ids, before.ids)
  require drawn.is_as_fit_as(before), drawn.breaches == before.breaches
  require event.into() is some(name) and before.ids.get(name) is some(into) and route.into == into
  require before.pumps_just(event, flow), before.wets_just(event, route)
  require every breach: BreachId {
    flow.breaches.has(breach) == before.pumps_breach(event, breach)
  }

  require every load: LoadId {
    every breach: BreachId {
      has_breach(drawn.loads, load, breach) == has_breach(before.loads, load, breach)
    }
  }

  require after.has_excused_no_vessel(before, event, flow, at)
  require after.has_judged_flow(drawn, flow, route, at)
  require every id, equipment in before.rules.equipment {
    (was, contents) = (before.vessels[id].contents, after.vessels[id].contents)
    if route.into == id {
      identical(drawn.vessels[id].contents, was) and contents.is_mix_of(was, flow)
    } else if event.source() == equipment.name and after.ledger.aboard[id] == 0 {
      contents.breaches.is_empty() and contents.products.is_empty()
    } else {
      identical(contents, was)
    }
  }

  claim after.has_judged_pumping(before, event, at)
  claim after.has_excused_no_flush(before, event, at)

  breach_is_judged_alike(before, drawn, event, flow, route, at)
  flush_is_judged_alike(before, after, event, flow, at)
  if before.is_consistent() and before.has_shared_breaches() and route.into is some(into) {
    (was, contents) = (before.vessels[into].contents, after.vessels[into].contents)
    prove is_on_record(drawn.loads, flow) and is_on_record(drawn.loads, was)
    if event.source() is some(name) and before.ids.get(name) is some(source) {
      left = before.vessels[source].contents
      prove left.has_noticed_mixing()
      prove if not left.breaches.is_empty() { flow.breaches.has(left.breaches.key_at(0)) }
      prove every product in flow.products { left.products.has(product) }
    }

    prove flow.has_noticed_mixing() and was.has_noticed_mixing()
    prove after.has_spoiled_contents(before, event)
    prove after.has_noted_breaches(before, event)
    prove if after.breaches.size > before.breaches.size {
      contents.breaches.has(before.breaches.size)
    }

    prove if not was.breaches.is_empty() { contents.breaches.has(was.breaches.key_at(0)) }
    prove if not flow.breaches.is_empty() { contents.breaches.has(flow.breaches.key_at(0)) }
    prove contents.has_noticed_mixing()
    prove every breach in contents.breaches { breach < after.breaches.size }
  }
}

proof fn breach_is_judged_alike(
  before: Fleet,
  drawn: Fleet,
  event: Event,
  flow: Blend,
  route: Route,
  at: Moment,
) {
  require drawn.is_as_fit_as(before), before.wets_just(event, route)
  require before.pumps_just(event, flow)
  require event is not :discard(_)
  require if event.into() is some(name) {
    before.ids.get(name) is some(into)
      and route.into == into
      and identical(drawn.vessels[into].contents, before.vessels[into].contents)
  } else {
    route.into is none
  }

  claim drawn.is_in_breach(flow, route, at) == before.pumps_in_breach(event, at)

  prove every id, vessel in drawn.vessels {
    (vessel.last_loads == flow.loads) == every load: LoadId {
      before.vessels[id].last_loads.has(load) == before.pumps(event, load)
    }
  }

  prove every id, vessel in drawn.vessels {
    vessel.is_fit_for(flow, drawn.rules, at) == before.is_fit_for(event, at, id)
  }
}

proof fn flush_is_judged_alike(before: Fleet, after: Fleet, event: Event, flow: Blend, at: Moment) {
  require before.pumps_just(event, flow)
  require after.has_excused_no_vessel(before, event, flow, at)

  claim after.has_excused_no_flush(before, event, at)

  prove every vessel in before.vessels {
    (vessel.last_loads == flow.loads)
      == every load: LoadId { vessel.last_loads.has(load) == before.pumps(event, load) }
  }

  prove every id, vessel in before.vessels {
    vessel.is_fit_for(flow, before.rules, at) == before.is_fit_for(event, at, id)
  }
}
