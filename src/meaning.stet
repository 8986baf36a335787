// What an entry means for a fleet, in the words of `Fleet.record`'s claims. None of this runs, and
// it shares nothing with the code that it judges. `before` is the fleet before the entry.
part of fleet

spec fn Fleet.is_compartment(self, name: Str) -> Bool {
  @ids.get(name) is some(id) and @rules.equipment[id].kind is :compartment
}

spec fn Fleet.is_pump_or_hose(self, name: Str) -> Bool {
  @ids.get(name) is some(id) and @rules.equipment[id].kind is not :compartment
}

// Whether this event can happen next.
spec fn Fleet.is_possible(self, event: Event) -> Bool {
  has_route = (if event.into() is some(into) { @is_compartment(into) })
    and (if event.source() is some(source) {
      @is_compartment(source) and event.liters() <= @ledger.aboard[@ids[source]]
    })
    and every name in event.via() { @is_pump_or_hose(name) }

  match event {
    :load(load) => has_route
      and @ledger.loaded + load.liters <= Int.max_value()
      and if @loads.get(load.name) is some(known) { known.product == load.product }
    :transfer(transfer) => has_route and transfer.source != transfer.into
    :deliver(_) | :discard(_) => has_route
    :start_wash(name, wash) => @ids.get(name) is some(id)
      and @ledger.aboard[id] == 0
      and @rules.washes.any(listed => listed.name == wash)
    :end_wash(name) | :abort_wash(name) =>
      @ids.get(name) is some(id) and @vessels[id].surface.washing is not :idle
    :seal(name, _) | :check_seal(name, _) => @ids.has(name)
    :lab(load, _) => @loads.has(load)
  }
}

// Whether the ledger moved by just the liters of this event.
spec fn Fleet.has_counted(self, before: Fleet, event: Event) -> Bool {
  liters = event.liters()
  @ledger.loaded == before.ledger.loaded + (if event is :load(_) { liters } else { 0 })
    and @ledger.delivered
      == before.ledger.delivered + (if event is :deliver(_) { liters } else { 0 })
    and @ledger.discarded
      == before.ledger.discarded + (if event is :discard(_) { liters } else { 0 })
    and @ledger.aboard.size == before.ledger.aboard.size
    and every id, equipment in @rules.equipment {
      gained = if event.into() == equipment.name { liters } else { 0 }
      lost = if event.source() == equipment.name { liters } else { 0 }
      @ledger.aboard[id] == before.ledger.aboard[id] + gained - lost
    }
}

// Whether this event, coming next, pumps some of a load. A new load gets the next id.
spec fn Fleet.pumps(self, event: Event, id: LoadId) -> Bool {
  if event is :load(load) {
    return Int(id) == (@loads.position(load.name) else @loads.size)
  }

  event.source() is some(name) and @ids.get(name) is some(source) and @has_aboard(source, id)
}

spec fn Fleet.has_aboard(self, id: EquipmentId, load: LoadId) -> Bool {
  id < @vessels.size and @vessels[id].contents.loads.has(load)
}

// Whether each load that was pumped is now where it went, and has only left what was emptied.
spec fn Fleet.has_moved_loads(self, before: Fleet, event: Event) -> Bool {
  every id, equipment in @rules.equipment {
    is_emptied = event.source() == equipment.name and @ledger.aboard[id] == 0
    every load: LoadId {
      @has_aboard(id, load)
        == ((before.has_aboard(id, load) and not is_emptied)
          or (event.into() == equipment.name and before.pumps(event, load)))
    }
  }
}

// Whether every earlier load is still on record, with any new one after them, and a delivery was
// added to just the loads that it had some of.
spec fn Fleet.has_listed_loads(self, before: Fleet, event: Event, at: Moment) -> Bool {
  count = before.loads.size
  has_any_new_load = if event is :load(load) and not before.loads.has(load.name) {
    @loads.size == count + 1
      and @loads.key_at(count) == load.name
      and @loads.value_at(count).product == load.product
      and @loads.value_at(count).deliveries.is_empty()
  } else {
    @loads.size == count
  }

  has_any_new_load and every position in 0..count {
    (was, record) = (before.loads.value_at(position), @loads.value_at(position))
    @loads.key_at(position) == before.loads.key_at(position)
      and record.product == was.product
      and if event is :deliver(delivery) and before.pumps(event, LoadId(position)) {
        record.deliveries == was.deliveries + [Delivered { customer: delivery.customer, at }]
      } else {
        record.deliveries == was.deliveries
      }
  }
}

// Whether a failed result was noted against its load, and no other load's result changed.
spec fn Fleet.has_noted_failure(self, before: Fleet, event: Event) -> Bool {
  every id: LoadId {
    @failed.has(id)
      == (before.failed.has(id)
        or (event is :lab(name, :failed) and before.loads.position(name) == Int(id)))
  }
}

// Whether two lists of loads differ in nothing but their breaches.
spec fn are_same_loads(loads: Map<Text, LoadRecord>, before: Map<Text, LoadRecord>) -> Bool {
  loads.size == before.size and every position in 0..loads.size {
    loads.key_at(position) == before.key_at(position)
      and loads.value_at(position).product == before.value_at(position).product
      and loads.value_at(position).deliveries == before.value_at(position).deliveries
  }
}
