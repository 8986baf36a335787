// Which loads are held and why, and which are listed as released.
part of fleet

// What `describe` gives for each load that it gives anything for, in order of loading.
inline fn Fleet.filter_map_loads<T>(self, describe: fn(LoadId) -> T?) -> List<T> {
  var found = List<T>()
  for position in 0..@loads.size {
    invariant every item in found {
      any earlier in 0..position { identical(describe(LoadId(earlier)), some(item)) }
    }

    invariant every earlier in 0..position {
      if describe(LoadId(earlier)) is some(item) {
        any kept in found { identical(kept, item) }
      }
    }

    if describe(LoadId(position)) is some(item) { found.push(item) }
  }

  found
}

fn Fleet.holds(self, traced: Trace) -> List<Hold> {
  claim if @is_traced_by(traced) { @are_holds_right(result) }
  claim every hold in result {
    @loads.position(hold.load) is some(position) and @hold(LoadId(position), traced) == hold
  }

  claim every position in 0..@loads.size {
    if @hold(LoadId(position), traced) is some(hold) { result.has(hold) }
  }

  @filter_map_loads(id => @hold(id, traced))
}

fn Fleet.hold(self, id: LoadId, traced: Trace) -> Hold? {
  claim if @is_traced_by(traced) {
    (result is not none) == @is_held(id)
      and if result is some(hold) {
        @is_explained_by(id, hold.causes) and @is_located_by(id, hold)
      }
  }

  signed = @sign_offs.get(id)
  causes = @causes(id, signed, traced)
  if causes.is_empty() { return none }

  LoadRecord { product, deliveries, .. } = @loads.value_at(Int(id))
  Hold {
    load: @load_name(id),
    product,
    causes,
    last_release: signed?.release,
    aboard: @compartments_with(id),
    deliveries,
  }
}

fn Fleet.released(self, traced: Trace) -> List<Released> {
  claim if @is_traced_by(traced) { @are_released_right(result) }
  claim every listed in result {
    @loads.position(listed.load) is some(position)
      and @released_listing(LoadId(position), traced) == listed
  }

  claim every position in 0..@loads.size {
    if @released_listing(LoadId(position), traced) is some(listed) { result.has(listed) }
  }

  @filter_map_loads(id => @released_listing(id, traced))
}

// Returns none unless the load has causes, a release covers them all, and some of it is aboard.
fn Fleet.released_listing(self, id: LoadId, traced: Trace) -> Released? {
  claim if @is_traced_by(traced) { (result is not none) == @is_released(id) }

  signed = @sign_offs.get(id)
  release = (try signed).release
  is_listed =
    @is_suspect_load(id, traced) and @has_some_of(id) and @causes(id, signed, traced).is_empty()
  if not is_listed { return none }
  Released { load: @load_name(id), product: @loads.value_at(Int(id)).product, release }
}

// Whether a load has any cause. A release cleans nothing, so it makes no difference here.
fn Fleet.is_suspect_load(self, id: LoadId, traced: Trace) -> Bool {
  claim if @is_traced_by(traced) { result == @has_cause(id) }

  proof if @is_traced_by(traced) { exposed_if_met(self, id, traced) }
  @failed.has(id) or traced.exposures.has(id) or not @loads.value_at(Int(id)).breaches.is_empty()
}

// Why a load is held. The list is empty if it isn't. The load's own sign-off is passed in, and no
// other is read, so that no other load's release can change the answer.
fn Fleet.causes(self, id: LoadId, signed: read SignOff?, traced: Trace) -> List<Cause> {
  proved require identical(signed, @sign_offs.get(id))

  claim if @is_traced_by(traced) {
    result.is_empty() == not @is_held(id) and @is_explained_by(id, result)
  }

  var causes = List<Cause>()
  if @failed.has(id) and not (signed is some(latest) and latest.knew_of(id, @failed)) {
    causes.push(:failed_lab_test)
  }

  causes + @open_exposures(id, signed, traced) + @open_breaches(id, signed)
}

// The first contact that no release covers, with each origin but the load itself.
fn Fleet.open_exposures(self, id: LoadId, signed: read SignOff?, traced: Trace) -> List<Cause> {
  proved require identical(signed, @sign_offs.get(id))

  claim every cause in result { cause is :exposed(_, _, _) }
  claim if @is_traced_by(traced) {
    result.is_empty() == every origin: Origin { not @has_open_exposure(id, origin) }
  }

  prove every origin: Origin {
    if @is_traced_by(traced) and @has_open_exposure(id, origin) { traced.exposures.has(id) }
  } by {
    latest_contact_decides(self, id, traced, origin)
  }

  exposures = traced.exposures.get(id) else return []
  var first = Map<Origin, Cause>()
  for done, exposure in exposures {
    invariant every _, cause in first { cause is :exposed(_, _, _) }
    invariant every origin: Origin {
      first.has(origin) == any earlier in exposures[..done] { @is_open_in(id, earlier, origin) }
    }

    spec before = first
    for origin in exposure.origins {
      invariant every _, cause in first { cause is :exposed(_, _, _) }
      invariant every other: Origin {
        first.has(other)
          == (before.has(other) or (@is_open_in(id, exposure, other) and not _rest.has(other)))
      }

      is_covered = signed is some(latest) and latest.covers(origin, exposure.position, @failed)
      if is_covered or origin == :failed_load(id) or first.has(origin) { continue }
      first[origin] = :exposed(@contaminant(origin), @name_of(exposure.place), exposure.at)
    }
  }

  prove every origin: Origin {
    if @is_traced_by(traced) { first.has(origin) == @has_open_exposure(id, origin) }
  } by {
    latest_contact_decides(self, id, traced, origin)
  }

  first.values()
}

fn Fleet.open_breaches(self, id: LoadId, signed: read SignOff?) -> List<Cause> {
  proved require identical(signed, @sign_offs.get(id))

  claim every cause in result { cause is :breach(_) }
  claim result.is_empty() == every breach: BreachId { not @has_open_breach(id, breach) }

  var open = @loads.value_at(Int(id)).breaches.keys()
  if signed is some(latest) { open.retain(breach => not latest.breaches.has(breach)) }
  open.sorted().map(breach => Cause.breach(@breaches[breach]))
}

fn Fleet.contaminant(self, origin: Origin) -> Contaminant {
  match origin {
    :failed_load(id) => :failed_load(@load_name(id))
    :broken_seal(id, _) => :broken_seal(@name_of(id))
  }
}
