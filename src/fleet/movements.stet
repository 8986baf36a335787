// The entries that move liquid. Each checks its names and counts its liters, and then leaves what
// the liquid does on its way to pumping.stet.
part of fleet

fn Fleet.load(edit self, load: Load, at: Moment) {
  claim @has_handled(old self, :load(load), at, succeeds)

  (into, via) = (@find_compartment(load.into), @find_pumps_and_hoses(load.via))
  @check_name(load)
  @ledger.load(into, load.liters) catch e { fail refusal_for(e, load.into) }
  id = LoadId(@loads.position_or_insert(load.name, LoadRecord { product: load.product }))
  flow = Blend { loads: Set.of([id]), products: Set.of([load.product]) }
  route = Route { via, into }
  spec drawn = self
  @pump(flow, route, at)
  proof filling_is_judged(old self, drawn, self, :load(load), flow, route, at)

  // Every load aboard is on record, even a new one. These steps spare a long search for that.
  prove @has_moved_loads(old self, :load(load)) and @has_listed_loads(old self, :load(load), at)
  prove if (old self).is_consistent() { @is_consistent() }
}

// A name that's loaded again is more of the same load, as when one farm fills two compartments.
// That can't be so once the load has had a delivery, or has all gone.
fn Fleet.check_name(self, load: Load) {
  position = @loads.position(load.name) else return
  known = @loads.value_at(position)
  is_spent = not known.deliveries.is_empty() or not @has_some_of(LoadId(position))
  if is_spent { fail Refusal.spent_name(load.name) }
  if known.product != load.product { fail Refusal.other_product(load.name, known.product) }
}

fn Fleet.transfer(edit self, transfer: Transfer, at: Moment) {
  claim @has_handled(old self, :transfer(transfer), at, succeeds)

  (source, into) = (@find_compartment(transfer.source), @find_compartment(transfer.into))
  via = @find_pumps_and_hoses(transfer.via)
  if source == into { fail Refusal.into_itself(transfer.source) }
  @ledger.transfer(source, into, transfer.liters) catch e { fail refusal_for(e, transfer.source) }
  (flow, route) = (@draw(source), Route { source, via, into })
  spec drawn = self
  @pump(flow, route, at)
  proof filling_is_judged(old self, drawn, self, :transfer(transfer), flow, route, at)
}

fn Fleet.deliver(edit self, delivery: Delivery, at: Moment) {
  require not delivery.is_last

  claim @has_handled(old self, :deliver(delivery), at, succeeds)

  (source, via) = (@find_compartment(delivery.source), @find_pumps_and_hoses(delivery.via))
  @ledger.deliver(source, delivery.liters) catch e { fail refusal_for(e, delivery.source) }
  (flow, route) = (@draw(source), Route { source, via })
  note_delivery(edit @loads, flow, Delivered { customer: delivery.customer, at })
  proof breach_is_judged_alike(old self, self, :deliver(delivery), flow, route, at)
  @pump(flow, route, at)
  proof flush_is_judged_alike(old self, self, :deliver(delivery), flow, at)
}

// This is a plain delivery of all that's aboard. Then what the meter didn't see is written off. A
// reading that's high adds nothing, since liters that were never loaded can't be delivered.
fn Fleet.deliver_last(edit self, delivery: Delivery, at: Moment) {
  require delivery.is_last

  claim @has_handled(old self, :deliver(delivery), at, succeeds)
  claim if succeeds { @has_delivered_plainly(old self, delivery, at) }

  source = @find_compartment(delivery.source)
  @ledger.check_reading(source, delivery.liters) catch e { fail refusal_for(e, delivery.source) }
  aboard = @ledger.aboard[source]
  @deliver(Delivery { ..delivery, liters: aboard, is_last: false }, at)
  if delivery.liters < aboard { @ledger.write_off(aboard - delivery.liters) }
}

fn note_delivery(edit loads: Map<Text, LoadRecord>, blend: Blend, delivery: Delivered) {
  claim loads.size == old loads.size
  claim every position in 0..loads.size {
    was = (old loads).value_at(position)
    added: [Delivered] = if blend.loads.has(LoadId(position)) { [delivery] } else { [] }
    loads.key_at(position) == (old loads).key_at(position)
      and loads.value_at(position).product == was.product
      and identical(loads.value_at(position).breaches, was.breaches)
      and loads.value_at(position).deliveries == was.deliveries + added
  }

  for id in blend.loads {
    invariant every position in 0..loads.size {
      is_done = blend.loads.has(LoadId(position)) and not _rest.has(LoadId(position))
      added: [Delivered] = if is_done { [delivery] } else { [] }
      loads.value_at(position).deliveries == (old loads).value_at(position).deliveries + added
    }

    loads.value_at(Int(id)).deliveries.push(delivery)
  }
}

fn Fleet.discard(edit self, discard: Discard, at: Moment) {
  claim @has_handled(old self, :discard(discard), at, succeeds)

  (source, via) = (@find_compartment(discard.source), @find_pumps_and_hoses(discard.via))
  @ledger.discard(source, discard.liters) catch e { fail refusal_for(e, discard.source) }
  flow = @draw(source)
  _ = @wet_all(via, flow, at)
  proof flush_is_judged_alike(old self, self, :discard(discard), flow, at)

  // What's thrown away still soils the hoses. But it's no longer part of any load, so a dirty
  // drain hose doesn't put a hold on the rest.
  @contacts.push(:pumping(Pumping { at, route: Route { source, via }, loads: [] }))
}

fn refusal_for(problem: ledger.Problem, compartment: Str) -> Refusal {
  match problem {
    :not_enough(aboard) => :not_enough(compartment, aboard)
    :reading_far_off(aboard, reading) => :reading_far_off(compartment, aboard, reading)
    :too_many_to_count => :too_many_liters
  }
}
