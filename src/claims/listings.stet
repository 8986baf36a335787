// Which loads and washes a status should list, in the words of `Fleet.status`'s claims. None of
// this runs.
part of fleet

spec fn Fleet.is_traced_by(self, traced: Trace) -> Bool {
  opaque

  traced.follows(@contacts, @contacts.size, @failed)
}

// Whether a load has any cause, whether or not a release covers it.
spec fn Fleet.has_cause(self, id: LoadId) -> Bool {
  @failed.has(id)
    or (any origin: Origin { origin.counts(@failed) and @has_ever_met(id, origin) })
    or any breach: BreachId { has_breach(@loads, id, breach) }
}

// Whether `bad` has a standing failure, which wasn't known at the latest release of `id`.
spec fn Fleet.has_unseen_failure(self, id: LoadId, bad: LoadId) -> Bool {
  @failed.get(bad) is some(standing)
    and if @sign_offs.get(id) is some(signed) { signed.failure_count <= standing.latest }
}

// Whether a load has met another's failure or a broken seal, and hasn't been released since that
// both happened and became known.
spec fn Fleet.has_open_exposure(self, id: LoadId, origin: Origin) -> Bool {
  is_unseen = origin is :failed_load(bad) and @has_unseen_failure(id, bad)
  since = if @sign_offs.get(id) is some(signed) and not is_unseen {
    signed.contact_count
  } else {
    0
  }

  origin != :failed_load(id) and origin.counts(@failed) and @last_met(id, origin) >= since
}

spec fn Fleet.has_open_breach(self, id: LoadId, breach: BreachId) -> Bool {
  has_breach(@loads, id, breach)
    and if @sign_offs.get(id) is some(signed) { not signed.breaches.has(breach) }
}

// Whether a load has a cause that no release covers.
spec fn Fleet.is_held(self, id: LoadId) -> Bool {
  opaque

  @has_unseen_failure(id, id)
    or (any origin: Origin { @has_open_exposure(id, origin) })
    or any breach: BreachId { @has_open_breach(id, breach) }
}

// Whether these are the kinds of cause that a load has, and that no release covers.
spec fn Fleet.is_explained_by(self, id: LoadId, causes: [Cause]) -> Bool {
  opaque

  causes.has(:failed_lab_test) == @has_unseen_failure(id, id)
    and causes.any(cause => cause is :exposed(_, _, _))
      == (any origin: Origin { @has_open_exposure(id, origin) })
    and causes.any(cause => cause is :breach(_))
      == any breach: BreachId { @has_open_breach(id, breach) }
}

// Whether a hold gives a load's product, latest release and deliveries, and just where it is now.
spec fn Fleet.is_located_by(self, id: LoadId, hold: Hold) -> Bool {
  opaque

  record = @loads.value_at(Int(id))
  hold.product == record.product
    and hold.last_release == @sign_offs.get(id)?.release
    and hold.deliveries == record.deliveries
    and hold.aboard
      == range_list(0, @vessels.size)
        .filter(place => @vessels[place].contents.loads.has(id))
        .map(place => @rules.equipment[place].name)
}

// Whether the holds are of just the loads that should be held, and say why and where each went.
spec fn Fleet.are_holds_right(self, holds: [Hold]) -> Bool {
  (every position in 0..@loads.size {
    if @is_held(LoadId(position)) { holds.any(hold => hold.load == @loads.key_at(position)) }
  })
    and every hold in holds {
      @loads.position(hold.load) is some(position)
        and @is_held(LoadId(position))
        and @is_explained_by(LoadId(position), hold.causes)
        and @is_located_by(LoadId(position), hold)
    }
}

spec fn Fleet.is_released(self, id: LoadId) -> Bool {
  opaque

  @has_cause(id) and not @is_held(id) and @is_aboard(id)
}

// Whether these are just the loads aboard whose causes are all covered, with their latest releases.
spec fn Fleet.are_released_right(self, released: [Released]) -> Bool {
  (every position in 0..@loads.size {
    if @is_released(LoadId(position)) {
      released.any(listed => listed.load == @loads.key_at(position))
    }
  })
    and every listed in released {
      @loads.position(listed.load) is some(position)
        and @is_released(LoadId(position))
        and listed.product == @loads.value_at(position).product
        and listed.release == @sign_offs.get(LoadId(position))?.release
    }
}

// Whether a wash that's started now would end any contamination, and leave the surface fit.
spec fn Fleet.is_cured_by(
  self,
  id: EquipmentId,
  product: Product,
  traced: Trace,
  strength: Int,
  now: Moment,
) -> Bool {
  @vessels[id].surface.is_cured_by(@rules, product, strength, now)
    and if traced.contamination.has(id) { strength >= @rules.after_failure }
}
