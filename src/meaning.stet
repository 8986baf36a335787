// What an entry means for a fleet, in the words of `Fleet.record`'s claims. None of this runs, and
// it shares nothing with the code that it judges. `before` is the fleet before the entry.
part of fleet

spec fn Fleet.is_compartment(self, name: Str) -> Bool {
  @ids.get(name) is some(id) and @rules.equipment[id].kind is :compartment
}

spec fn Fleet.is_pump_or_hose(self, name: Str) -> Bool {
  @ids.get(name) is some(id) and @rules.equipment[id].kind is not :compartment
}

// Whether this event can happen next.
spec fn Fleet.is_possible(self, event: Event) -> Bool {
  has_route = (if event.into() is some(into) { @is_compartment(into) })
    and (if event.source() is some(source) {
      @is_compartment(source) and event.liters() <= @ledger.aboard[@ids[source]]
    })
    and every name in event.via() { @is_pump_or_hose(name) }

  match event {
    :load(load) => has_route
      and @ledger.loaded + load.liters <= Int.max_value()
      and if @loads.get(load.name) is some(known) { known.product == load.product }
    :transfer(transfer) => has_route and transfer.source != transfer.into
    :deliver(_) | :discard(_) => has_route
    :start_wash(name, wash) => @ids.get(name) is some(id)
      and @ledger.aboard[id] == 0
      and @rules.washes.any(listed => listed.name == wash)
    :end_wash(name) | :abort_wash(name) =>
      @ids.get(name) is some(id) and @vessels[id].surface.washing is not :idle
    :seal(name, _) | :check_seal(name, _) => @ids.has(name)
    :lab(load, _) => @loads.has(load)
  }
}

// Whether the ledger moved by just the liters of this event.
spec fn Fleet.has_counted(self, before: Fleet, event: Event) -> Bool {
  liters = event.liters()
  @ledger.loaded == before.ledger.loaded + (if event is :load(_) { liters } else { 0 })
    and @ledger.delivered
      == before.ledger.delivered + (if event is :deliver(_) { liters } else { 0 })
    and @ledger.discarded
      == before.ledger.discarded + (if event is :discard(_) { liters } else { 0 })
    and @ledger.aboard.size == before.ledger.aboard.size
    and every id, equipment in @rules.equipment {
      gained = if event.into() == equipment.name { liters } else { 0 }
      lost = if event.source() == equipment.name { liters } else { 0 }
      @ledger.aboard[id] == before.ledger.aboard[id] + gained - lost
    }
}
