// What a pumping does to the equipment that it wets and to the liquid that it joins, and whether
// the rules allowed it.
part of fleet

// Liquid in a compartment or on its way. Loads that have met can't be told apart again, so whatever
// is drawn off has some of each.
type Blend {
  loads: Set<LoadId> = Set(),
  products: Set<Product> = Set(),
  breaches: Set<BreachId> = Set(),  // each of its loads has all of these on record
}

// Whether the two would make a blend of several products. That's never so if either is empty.
fn Blend.has_other_product_than(self, flow: Blend) -> Bool {
  @products.any(aboard => flow.products.any(pumped => pumped != aboard))
}

// A pumping that the rules didn't allow. `wash` is the one that the equipment needed, or none if
// the fault was that it held another product.
pub data Breach { equipment: Text, wash: RequiredWash?, at: Moment }

// A position in the fleet's list of breaches, which is in order of time.
type BreachId = Size

// Returns what flows out of a compartment, once the ledger has counted it.
fn Fleet.draw(edit self, source: EquipmentId) -> Blend {
  spec was = old @vessels[source]

  claim identical(result, was.contents) and identical(@vessels[source].last_loads, was.last_loads)
  claim @vessels[source].seal.is_pumped_from(was.seal) and @vessels[source].surface == was.surface
  claim if @ledger.aboard[source] == 0 {
    contents = @vessels[source].contents
    contents.loads.is_empty() and contents.products.is_empty() and contents.breaches.is_empty()
  } else {
    identical(@vessels[source].contents, was.contents)
  }

  claim every id, other in old @vessels { id == source or identical(@vessels[id], other) }

  @vessels[source].seal.note_pumping()
  edit contents = @vessels[source].contents
  if @ledger.aboard[source] == 0 { replace(edit contents, Blend {}) } else { contents }
}

fn Fleet.pump(edit self, drawn: Blend, route: Route, at: Moment) {
  claim are_same_loads(@loads, old @loads)
  claim every id, was in old @vessels {
    if route.into == id {
      @vessels[id].contents.is_mix_of(was.contents, drawn)
    } else {
      identical(@vessels[id].contents, was.contents)
    }
  }

  claim every id, was in old @vessels {
    if route.via.has(id) or route.into == id {
      @vessels[id].has_carried(was, drawn, at)
    } else {
      identical(@vessels[id], was)
    }
  }

  claim every id, was in old @vessels {
    if route.via.has(id) or route.into == id {
      @vessels[id].has_excused_no_flush(was, drawn, @rules, at)
    }
  }

  claim (old @contacts).is_prefix_of(@contacts)
  claim @contacts.size == old @contacts.size + 1
  claim @contacts[old @contacts.size] is :pumping(pumping)
    and pumping.at == at
    and pumping.route == route
    and every load: LoadId {
      pumping.loads.has(load) == drawn.loads.has(load)
        and pumping.joined.has(load)
          == (route.into is some(into) and (old self).has_aboard(into, load))
    }

  claim @has_judged_flow(old self, drawn, route, at)

  var found = @wet_all(route.wetted(), drawn, at)
  if route.into is some(into) and @vessels[into].contents.has_other_product_than(drawn) {
    found.push(Breach { equipment: @name_of(into), wash: none, at })
  }

  fresh = @list_breaches(found)
  note_breaches(edit @loads, drawn.loads, fresh)
  joined: List<LoadId> = if route.into is some(into) {
    @vessels[into].contents.loads.keys()
  } else {
    []
  }

  @contacts.push(:pumping(Pumping { at, route, loads: drawn.loads.keys(), joined }))
  if route.into is some(into) {
    @mix(Blend { ..drawn, breaches: fresh.union(drawn.breaches) }, into)
  }
}

// Wets each surface once, however often it's listed, and returns a breach for each that was unfit.
fn Fleet.wet_all(edit self, ids: [EquipmentId], flow: Blend, at: Moment) -> List<Breach> {
  claim @has_wetted(old self, ids, flow, at)
  claim every id, was in old @vessels {
    if ids.has(id) { @vessels[id].has_excused_no_flush(was, flow, @rules, at) }
  }

  claim result.is_empty() == (old self).are_fit_for(ids, flow, at)

  var found = List<Breach>()
  for done, id in ids {
    invariant @has_wetted(old self, ids[..done], flow, at)
    invariant every other, was in old @vessels {
      if ids[..done].has(other) { @vessels[other].has_excused_no_flush(was, flow, @rules, at) }
    }

    if ids[..done].has(id) { continue }
    if @wet(id, flow, at) is some(breach) { found.push(breach) }
  }

  found
}

// Leaves a flow's residue on a surface, and returns the breach if that wasn't fit for it.
fn Fleet.wet(edit self, id: EquipmentId, flow: Blend, at: Moment) -> Breach? {
  require id < @vessels.size

  claim @vessels[id].has_carried(old @vessels[id], flow, at)
  claim identical(@vessels[id].contents, old @vessels[id].contents)
  claim every other, was in old @vessels { other == id or identical(@vessels[other], was) }
  claim (result is none) == (old @vessels[id]).is_fit_for(flow, @rules, at)
  claim if result is not none { @vessels[id].last_loads.is_empty() }
  claim if result is some(breach) { (old self).is_described_by(breach, id, flow, at) }

  edit vessel = @vessels[id]
  vessel.seal.note_pumping()
  is_same_load = vessel.last_loads == flow.loads
  needs =
    flow.products.filter_map(product => vessel.surface.need(@rules, product, at, is_same_load))
  vessel.surface.carry_all(flow.products, at)
  vessel.last_loads = if needs.is_empty() { flow.loads } else { Set() }

  need = try needs.max_by(need => need.wash)
  Breach { equipment: @name_of(id), wash: @required_wash(need), at }
}

fn Fleet.mix(edit self, flow: Blend, into: EquipmentId) {
  spec was = old @vessels[into]

  claim @vessels[into].contents.is_mix_of(was.contents, flow)
  claim @vessels[into].surface == was.surface and @vessels[into].seal == was.seal
  claim every id, other in old @vessels { id == into or identical(@vessels[id], other) }
  claim are_same_loads(@loads, old @loads)
  claim identical(@vessels[into].last_loads, was.last_loads)
  claim every breach: BreachId {
    @vessels[into].contents.breaches.has(breach)
      == (was.contents.breaches.has(breach) or flow.breaches.has(breach))
  }

  claim if is_on_record(old @loads, was.contents) and is_on_record(old @loads, flow) {
    every load: LoadId {
      every breach: BreachId {
        has_breach(@loads, load, breach)
          == (has_breach(old @loads, load, breach) or @vessels[into].contents.shares(load, breach))
      }
    }
  }

  // Each side's loads have that side's breaches already, so they only need the other's.
  edit contents = @vessels[into].contents
  note_breaches(edit @loads, contents.loads, flow.breaches.difference(contents.breaches))
  note_breaches(edit @loads, flow.loads, contents.breaches.difference(flow.breaches))
  contents.loads.add_all(flow.loads)
  contents.products.add_all(flow.products)
  contents.breaches.add_all(flow.breaches)
}

// Adds some breaches to the fleet's list, and returns their ids.
fn Fleet.list_breaches(edit self, found: [Breach]) -> Set<BreachId> {
  claim @breaches == old @breaches + found
  claim every id: BreachId {
    result.has(id) == (old @breaches.size <= id < @breaches.size)
  }

  var ids = Set<BreachId>()
  for breach in found {
    ids.add(@breaches.size)
    @breaches.push(breach)
  }

  ids
}

fn note_breaches(edit loads: Map<Text, LoadRecord>, ids: Set<LoadId>, breaches: Set<BreachId>) {
  claim are_same_loads(loads, old loads)
  claim every load: LoadId {
    every breach: BreachId {
      has_breach(loads, load, breach)
        == (has_breach(old loads, load, breach) or (ids.has(load) and breaches.has(breach)))
    }
  }

  if breaches.is_empty() { return }
  for id in ids {
    invariant every load: LoadId {
      is_done = ids.has(load) and not _rest.has(load)
      every breach: BreachId {
        has_breach(loads, load, breach)
          == (has_breach(old loads, load, breach) or (is_done and breaches.has(breach)))
      }
    }

    loads.value_at(Int(id)).breaches.add_all(breaches)
  }
}
