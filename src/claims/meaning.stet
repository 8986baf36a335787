// What an entry means for a fleet, in the words of `Fleet.record`'s claims. None of this runs. But
// for `after_plain_delivery`, it calls none of the code that it judges. `before` is the fleet
// before the entry.
part of fleet

// Whether an event had all of its effects, and no others.
spec fn Fleet.has_recorded(self, before: Fleet, event: Event, at: Moment) -> Bool {
  @has_counted(before, event)
    and @has_moved_loads(before, event)
    and @has_listed_loads(before, event, at)
    and @has_noted_failure(before, event)
    and @has_noted_release(before, event, at)
    and @has_tracked_seals(before, event)
    and @has_left_residues(before, event)
    and @has_noted_contacts(before, event, at)
    and @has_noted_last_loads(before, event)
    and if before.is_consistent() {
      @has_tracked_surfaces(before, event, at) and @is_consistent()
    }
}

// What holds between entries, though not partway through one.
spec fn Fleet.is_consistent(self) -> Bool {
  every id, vessel in @vessels {
    @knows_loads_of(vessel.contents)
      and if @ledger.aboard[id] > 0 {
        not vessel.contents.is_empty() and vessel.surface.washing is not :running(_, _, _)
      } else {
        vessel.contents.loads.is_empty()
      }
  }
}

spec fn Blend.is_empty(self) -> Bool { @loads.is_empty() or @products.is_empty() }

// Whether each load of a blend is on record, and the blend has that load's product.
spec fn Fleet.knows_loads_of(self, blend: Blend) -> Bool {
  every load in blend.loads {
    0 <= Int(load) < @loads.size and blend.products.has(@loads.value_at(Int(load)).product)
  }
}

spec fn Fleet.is_compartment(self, name: Str) -> Bool {
  @ids.get(name) is some(id) and @rules.equipment[id].kind is :compartment
}

spec fn Fleet.is_pump_or_hose(self, name: Str) -> Bool {
  @ids.get(name) is some(id) and @rules.equipment[id].kind is not :compartment
}

// Whether this name's load has had a delivery, or has none left aboard.
spec fn Fleet.is_spent(self, name: Str) -> Bool {
  @loads.position(name) is some(position)
    and not (@loads.value_at(position).deliveries.is_empty() and @is_aboard(LoadId(position)))
}

// Whether this event, coming next, is recorded and not refused.
spec fn Fleet.accepts(self, event: Event) -> Bool {
  has_route = (if event.into() is some(into) { @is_compartment(into) })
    and (if event.source() is some(source) {
      @is_compartment(source) and event.liters() + @unmetered(event) <= @ledger.aboard[@ids[source]]
    })
    and every name in event.via() { @is_pump_or_hose(name) }

  match event {
    :load(load) => has_route
      and @ledger.loaded + load.liters <= Int.max_value()
      and not @is_spent(load.name)
      and if @loads.get(load.name) is some(known) { known.product == load.product }
    :transfer(transfer) => has_route and transfer.source != transfer.into
    :deliver(delivery) => has_route
      and if delivery.is_last {
        aboard = @ledger.aboard[@ids[delivery.source]]
        99 * aboard <= 100 * delivery.liters <= 101 * aboard
      }
    :discard(_) => has_route
    :start_wash(name, wash) => @ids.get(name) is some(id)
      and @ledger.aboard[id] == 0
      and @rules.washes.any(listed => listed.name == wash)
    :end_wash(name) | :abort_wash(name) => @ids.get(name) is some(id)
      and @vessels[id].surface.washing is :running(_, _, _) | :interrupted
    :seal(name, _) => @ids.has(name)
    :check_seal(name, _) => @ids.get(name) is some(id) and @vessels[id].seal is not :pumped_off
    :lab(load, result) => @loads.position(load) is some(position)
      and if result is :overturned { @failed.has(LoadId(position)) }
    :release(load, _) => @loads.position(load) is some(position)
      and not (@failed.has(LoadId(position)) and @is_aboard(LoadId(position)))
      and every bad: LoadId {
        not (@failed.has(bad) and @are_blended(LoadId(position), bad))
      }
  }
}

// The liters that this event, coming next, takes out over and above the plant's reading. That's
// below 0 if the reading is high.
spec fn Fleet.unmetered(self, event: Event) -> Int {
  if event is :deliver(delivery) and delivery.is_last and @ids.get(delivery.source) is some(id) {
    @ledger.aboard[id] - delivery.liters
  } else {
    0
  }
}

// Whether the ledger moved by just the liters of this event.
spec fn Fleet.has_counted(self, before: Fleet, event: Event) -> Bool {
  (liters, unmetered) = (event.liters(), before.unmetered(event))
  @ledger.loaded == before.ledger.loaded + (if event is :load(_) { liters } else { 0 })
    and @ledger.delivered
      == before.ledger.delivered
        + (if event is :deliver(_) { liters + min(unmetered, 0) } else { 0 })
    and @ledger.discarded
      == before.ledger.discarded + (if event is :discard(_) { liters } else { max(unmetered, 0) })
    and @ledger.aboard.size == before.ledger.aboard.size
    and every id, equipment in @rules.equipment {
      gained = if event.into() == equipment.name { liters } else { 0 }
      lost = if event.source() == equipment.name { liters + unmetered } else { 0 }
      @ledger.aboard[id] == before.ledger.aboard[id] + gained - lost
    }
}

// Whether this event, coming next, pumps some of a load. A new load gets the next id.
spec fn Fleet.pumps(self, event: Event, id: LoadId) -> Bool {
  if event is :load(load) {
    return Int(id) == (@loads.position(load.name) else @loads.size)
  }

  event.source() is some(name) and @ids.get(name) is some(source) and @has_aboard(source, id)
}

spec fn Fleet.has_aboard(self, id: EquipmentId, load: LoadId) -> Bool {
  id < @vessels.size and @vessels[id].contents.loads.has(load)
}

spec fn Fleet.is_aboard(self, load: LoadId) -> Bool {
  any id in 0..@vessels.size { @has_aboard(id, load) }
}

spec fn Fleet.are_blended(self, one: LoadId, other: LoadId) -> Bool {
  any id in 0..@vessels.size { @has_aboard(id, one) and @has_aboard(id, other) }
}

// Whether each load that was pumped is now where it went, and has only left what was emptied.
spec fn Fleet.has_moved_loads(self, before: Fleet, event: Event) -> Bool {
  every id, equipment in @rules.equipment {
    is_emptied = event.source() == equipment.name and @ledger.aboard[id] == 0
    every load: LoadId {
      @has_aboard(id, load)
        == ((before.has_aboard(id, load) and not is_emptied)
          or (event.into() == equipment.name and before.pumps(event, load)))
    }
  }
}

// Whether every earlier load is still on record, with any new one after them, and a delivery was
// added to just the loads that it had some of.
spec fn Fleet.has_listed_loads(self, before: Fleet, event: Event, at: Moment) -> Bool {
  count = before.loads.size
  has_any_new_load = if event is :load(load) and not before.loads.has(load.name) {
    @loads.size == count + 1
      and @loads.key_at(count) == load.name
      and @loads.value_at(count).product == load.product
      and @loads.value_at(count).deliveries.is_empty()
  } else {
    @loads.size == count
  }

  has_any_new_load and every position in 0..count {
    (was, record) = (before.loads.value_at(position), @loads.value_at(position))
    @loads.key_at(position) == before.loads.key_at(position)
      and record.product == was.product
      and if event is :deliver(delivery) and before.pumps(event, LoadId(position)) {
        record.deliveries == was.deliveries + [Delivered { customer: delivery.customer, at }]
      } else {
        record.deliveries == was.deliveries
      }
  }
}

// Whether this event, coming next, is this lab result for a load.
spec fn Fleet.reports(self, event: Event, id: LoadId, outcome: events.LabResult) -> Bool {
  event is :lab(name, given) and given == outcome and @loads.position(name) == Int(id)
}

spec fn Fleet.standing_count(self, id: LoadId) -> Int { @failed.get(id)?.count else 0 }

// Whether a failed result added one standing failure, with the next number, an overturn withdrew
// one and left the latest for last, and no other result changed.
spec fn Fleet.has_noted_failure(self, before: Fleet, event: Event) -> Bool {
  before.failure_count <= @failure_count and every id: LoadId {
    if before.reports(event, id, :failed) {
      @standing_count(id) == before.standing_count(id) + 1
        and @failed.get(id)?.latest == before.failure_count
        and before.failure_count < @failure_count
    } else if before.reports(event, id, :overturned) {
      @standing_count(id) == before.standing_count(id) - 1
        and if @failed.get(id) is some(standing) {
          before.failed.get(id)?.latest == standing.latest
        }
    } else {
      @failed.get(id) == before.failed.get(id)
    }
  }
}

spec fn Fleet.releases(self, event: Event, id: LoadId) -> Bool {
  event is :release(name, _) and @loads.position(name) == Int(id)
}

// Whether a release was noted against its load with all that was on record, and no other changed.
spec fn Fleet.has_noted_release(self, before: Fleet, event: Event, at: Moment) -> Bool {
  every id: LoadId {
    if event is :release(_, by) and before.releases(event, id) {
      @sign_offs.get(id) is some(signed)
        and signed.release == Release { by, at }
        and signed.failure_count == before.failure_count
        and signed.contact_count == before.contacts.size
        and every breach: BreachId {
          signed.breaches.has(breach) == has_breach(before.loads, id, breach)
        }
    } else {
      identical(@sign_offs.get(id), before.sign_offs.get(id))
    }
  }
}

// Whether this event, coming next, is a check that doesn't find the seal on record, or puts a new
// number over a seal that hasn't been checked.
spec fn Fleet.finds_seal_broken(self, event: Event, id: Int) -> Bool {
  match event {
    :check_seal(name, found) =>
      @ids.get(name) == id and (found is none or found != @vessels[id].seal.number())
    :seal(name, number) => @ids.get(name) == id
      and @vessels[id].seal is :on(earlier, is_checked)
      and earlier != number
      and not is_checked
    else => false
  }
}

// Whether this is what a pumping leaves of the seal that was there.
spec fn Seal.is_pumped_from(self, was: Seal) -> Bool {
  if was is :absent { self is :absent } else { self is :pumped_off }
}

// Whether each seal is still on, unless it was replaced or its equipment was pumped, washed or
// found open, and only counts as checked once a check has found it.
spec fn Fleet.has_tracked_seals(self, before: Fleet, event: Event) -> Bool {
  every id, equipment in @rules.equipment {
    is_opened = (event is :start_wash(name, _) and name == equipment.name)
      or before.finds_seal_broken(event, id)
    (was, seal) = (before.vessels[id].seal, @vessels[id].seal)
    if event is :seal(name, number) and name == equipment.name and was.number() != number {
      seal == :on(number, is_checked: false)
    } else if event.wets(equipment.name) or event.source() == equipment.name {
      seal.is_pumped_from(was)
    } else if is_opened {
      seal is :absent
    } else if event is :check_seal(name, some(number)) and name == equipment.name {
      seal == :on(number, is_checked: true)
    } else {
      seal == was
    }
  }
}

// Whether this event, coming next, pumps some of a product.
spec fn Fleet.pumps_product(self, event: Event, product: Product) -> Bool {
  if event is :load(load) { return load.product == product }
  event.source() is some(name)
    and @ids.get(name) is some(source)
    and @vessels[source].contents.products.has(product)
}

// Whether each product that was pumped left its residue on all that it wetted.
spec fn Fleet.has_left_residues(self, before: Fleet, event: Event) -> Bool {
  every id, equipment in @rules.equipment {
    every product: Product {
      if event.wets(equipment.name) and before.pumps_product(event, product) {
        @vessels[id].surface.has_fresh_residue(product)
      }
    }
  }
}

// Whether each wash was started, interrupted or ended as the event says, and nothing got cleaner
// but by the end of a wash that ran in full.
spec fn Fleet.has_tracked_surfaces(self, before: Fleet, event: Event, at: Moment) -> Bool {
  every id, equipment in @rules.equipment {
    (was, now) = (before.vessels[id].surface, @vessels[id].surface)
    match event {
      :start_wash(name, used) if name == equipment.name => now.is_as_dirty_as(was)
        and now.washing is :running(strength, wash, since)
        and since == at
        and wash.name == used
        and @rules.washes.get(strength - 1) == wash
      :end_wash(name) if name == equipment.name and was.can_finish_wash(at) =>
        now.washing is :idle and now.has_finished_wash(was, at)
      :end_wash(name) | :abort_wash(name) if name == equipment.name =>
        now.washing is :abandoned and now.is_as_dirty_as(was)
      else => if event.wets(equipment.name) {
        now.has_carried(was, at)
      } else if before.finds_seal_broken(event, id) {
        now.has_interrupted_wash(was) and now.is_as_dirty_as(was)
      } else {
        now == was
      }
    }
  }
}

// Whether this event, coming next, ends a wash that ran in full and is adequate after a failure.
spec fn Fleet.washes_out(self, event: Event, at: Moment, id: Int) -> Bool {
  event is :end_wash(name)
    and @ids.get(name) == id
    and @vessels[id].surface.washing is :running(strength, wash, since)
    and strength >= @rules.after_failure
    and at - since >= wash.takes
}

// Whether the history kept all that it had, and gained just the contacts of this event.
spec fn Fleet.has_noted_contacts(self, before: Fleet, event: Event, at: Moment) -> Bool {
  count = before.contacts.size
  added = @contacts.size - count
  before.contacts.is_prefix_of(@contacts) and match event {
    :load(_) | :transfer(_) | :deliver(_) | :discard(_) =>
      added == 1 and before.is_pumping(@contacts[count], event, at)
    :end_wash(name) if @ids.get(name) is some(id) and before.washes_out(event, at, id) =>
      added == 1 and @contacts[count] == :washed_out(id)
    :seal(name, _) | :check_seal(name, _)
      if @ids.get(name) is some(id) and before.finds_seal_broken(event, id) =>
        added == 1 and before.is_breaking(@contacts[count], id, at)
    else => added == 0
  }
}

// Whether a contact has just the loads, pumps, hoses and compartments of this event, coming next.
spec fn Fleet.is_pumping(self, contact: Contact, event: Event, at: Moment) -> Bool {
  contact is :pumping(pumping)
    and pumping.at == at
    and (every load: LoadId {
      pumping.loads.has(load) == (@pumps(event, load) and event is not :discard(_))
        and pumping.joined.has(load) == @joins(event, load)
    })
    and (pumping.route.into is none) == (event.into() is none)
    and every id: EquipmentId {
      (pumping.route.via.has(id) or pumping.route.source == id) == @runs_through(event, id)
        and pumping.route.wets(id) == @wets(event, id)
    }
}

// Whether this event, coming next, pumps into a compartment that has some of a load.
spec fn Fleet.joins(self, event: Event, load: LoadId) -> Bool {
  event.into() is some(name) and @ids.get(name) is some(into) and @has_aboard(into, load)
}

spec fn Fleet.runs_through(self, event: Event, id: EquipmentId) -> Bool {
  id < @rules.equipment.size
    and (event.source() == @rules.equipment[id].name or event.via().has(@rules.equipment[id].name))
}

spec fn Fleet.wets(self, event: Event, id: EquipmentId) -> Bool {
  id < @rules.equipment.size and event.wets(@rules.equipment[id].name)
}

// Whether a contact is the breaking of this vessel's seal, over all that it has aboard.
spec fn Fleet.is_breaking(self, contact: Contact, id: EquipmentId, at: Moment) -> Bool {
  contact is :seal_broken(seal)
    and seal.at == at
    and seal.equipment == id
    and every load: LoadId { seal.loads.has(load) == @has_aboard(id, load) }
}

// Whether all but the totals and the time is just as a plain delivery would have left it. For a
// last delivery, that's one of all that was aboard.
spec fn Fleet.has_delivered_plainly(self, before: Fleet, delivery: Delivery, at: Moment) -> Bool {
  opaque

  before.after_plain_delivery(delivery, at) is some(plain)
    and @ledger.aboard == plain.ledger.aboard
    and identical(self, Fleet { ..plain, ledger: @ledger, latest: @latest })
}

// A claim can't make a call that edits, so this makes it on a copy. It calls the real `deliver`,
// since the rule is that a last delivery does what that does. The other terms judge `deliver`.
fn Fleet.after_plain_delivery(self, delivery: Delivery, at: Moment) -> Fleet? {
  var after = copy self
  if delivery.is_last {
    liters = @ledger.aboard[try @ids.get(delivery.source)]
    after.deliver(Delivery { ..delivery, liters, is_last: false }, at) catch _ { return none }
  } else {
    after.deliver(delivery, at) catch _ { return none }
  }

  after
}

// The terms below are only for the claims of `record`'s helpers.

// Whether an event was accepted just if it should be, and then had all of its effects, or else had
// none. The helpers that `record` hands an entry to claim this.
spec fn Fleet.has_handled(
  self,
  before: Fleet,
  event: Event,
  at: Moment,
  is_accepted: Bool,
) -> Bool {
  is_accepted == before.accepts(event)
    and if is_accepted {
      @has_recorded(before, event, at)
        and @has_judged_pumping(before, event, at)
        and @has_excused_no_flush(before, event, at)
    } else {
      identical(self, before)
    }
}

// Whether two lists of loads differ in nothing but their breaches.
spec fn are_same_loads(loads: Map<Text, LoadRecord>, before: Map<Text, LoadRecord>) -> Bool {
  loads.size == before.size and every position in 0..loads.size {
    loads.key_at(position) == before.key_at(position)
      and loads.value_at(position).product == before.value_at(position).product
      and loads.value_at(position).deliveries == before.value_at(position).deliveries
  }
}

spec fn Vessel.is_fit_for(self, flow: Blend, given: Rules, at: Moment) -> Bool {
  opaque

  every product in flow.products {
    @surface.is_fit(given, product, at, @last_loads == flow.loads)
  }
}

// Whether a flow has gone through this vessel since `before`.
spec fn Vessel.has_carried(self, before: Vessel, flow: Blend, at: Moment) -> Bool {
  @seal.is_pumped_from(before.seal)
    and (every load in @last_loads { flow.loads.has(load) })
    and if not flow.products.is_empty() {
      @surface.has_carried(before.surface, at)
        and every product in flow.products { @surface.has_fresh_residue(product) }
    }
}

// Whether a flow has gone through these vessels since `before`, and through no others.
spec fn Fleet.has_wetted(self, before: Fleet, ids: [EquipmentId], flow: Blend, at: Moment) -> Bool {
  @vessels.size == before.vessels.size and every id, was in before.vessels {
    if ids.has(id) {
      @vessels[id].has_carried(was, flow, at) and identical(@vessels[id].contents, was.contents)
    } else {
      identical(@vessels[id], was)
    }
  }
}

spec fn Blend.is_mix_of(self, first: Blend, second: Blend) -> Bool {
  (every id: LoadId {
    @loads.has(id) == (first.loads.has(id) or second.loads.has(id))
  })
    and (every product: Product {
      @products.has(product) == (first.products.has(product) or second.products.has(product))
    })
    and (second.is_empty() or not @is_empty())
}
