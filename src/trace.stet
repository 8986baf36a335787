// Follows failed loads and broken seals through all that happened after them. A lab result comes
// hours after its load, so the contacts are kept, and traced from the start when they're asked for.

// Positions in the fleet's lists of loads and of equipment.
pub type LoadId = distinct Int
pub type EquipmentId = Size

// A load's failed results that stand. An overturn withdraws the earliest, so the latest stands for
// as long as any does, and a release that knew of it knew of them all. `latest` is its number,
// which is how many failed results of any load came before it.
pub data Standing { count: Size, latest: Size } where count > 0

// Each load that has a standing failure.
pub type Failures = Map<LoadId, Standing>

// `source` and `into` are none for somewhere outside the fleet.
pub data Route { source: EquipmentId? = none, via: List<EquipmentId>, into: EquipmentId? = none }

// The pumps and hoses, and then the receiving compartment.
pub fn Route.wetted(self) -> List<EquipmentId> {
  claim every id: EquipmentId { result.has(id) == @wets(id) }

  if @into is some(into) { @via + [into] } else { @via }
}

pub spec fn Route.wets(self, id: EquipmentId) -> Bool { @via.has(id) or @into == id }

// `loads` were pumped, and `joined` were already in the receiving compartment.
pub data Pumping { at: Moment, route: Route, loads: List<LoadId>, joined: List<LoadId> = [] }

pub data BrokenSeal { at: Moment, equipment: EquipmentId, loads: List<LoadId> }

pub type Contact = pumping(Pumping) | seal_broken(BrokenSeal) | washed_out(EquipmentId)

// Each breaking of a seal is told apart by its position in the history.
pub type Origin = failed_load(LoadId) | broken_seal(equipment: EquipmentId, position: Size)

// A contact with contamination, which all the loads that had it share.
pub data Exposure { origins: Set<Origin>, place: EquipmentId, at: Moment, position: Size }

pub data Trace {
  // What's still on each piece of equipment, in order of arrival.
  contamination: Map<EquipmentId, Set<Origin>> = Map(),
  exposures: Map<LoadId, List<Frozen<Exposure>>> = Map(),  // in order of time
}

// Whether an origin contaminates what it reaches. Any load may yet fail, so the terms below follow
// them all.
pub spec fn Origin.counts(self, failed: Failures) -> Bool {
  if self is :failed_load(load) { failed.has(load) }
}

// Whether an origin is on this equipment after the first `count` contacts.
pub spec fn is_on(history: [Contact], count: Int, id: EquipmentId, origin: Origin) -> Bool {
  decreases count

  if not 0 < count <= history.size { return false }
  was_on = is_on(history, count - 1, id, origin)
  match history[count - 1] {
    :seal_broken(seal) =>
      was_on or (seal.equipment == id and origin.is_breaking(seal.equipment, count - 1))
    :washed_out(washed) => was_on and washed != id
    :pumping(Pumping { route, loads, .. }) => was_on
      or (route.wets(id)
        and ((origin is :failed_load(load) and loads.has(load))
          or (route.source is some(source) and is_on(history, count - 1, source, origin))
          or any passed in route.via { is_on(history, count - 1, passed, origin) }))
  }
}

pub spec fn Origin.is_breaking(self, id: Int, position: Int) -> Bool {
  self is :broken_seal(opened, when) and opened == id and when == position
}

// Whether the contact at this position brought a load and an origin together. Being drawn from a
// compartment doesn't, and nor does staying in one that clean liquid joins.
pub spec fn meets(history: [Contact], position: Int, load: LoadId, origin: Origin) -> Bool {
  opaque

  if not 0 <= position < history.size { return false }
  match history[position] {
    :seal_broken(seal) => seal.loads.has(load) and origin.is_breaking(seal.equipment, position)
    :washed_out(_) => false
    :pumping(Pumping { route, loads, joined, .. }) => {
      is_on_the_way = any passed in route.via { is_on(history, position, passed, origin) }
      is_waiting = route.into is some(into) and is_on(history, position, into, origin)
      is_drawn = (origin is :failed_load(bad) and loads.has(bad))
        or (route.source is some(source) and is_on(history, position, source, origin))
      (loads.has(load) and (is_on_the_way or is_waiting))
        or (route.into is not none and joined.has(load) and (is_drawn or is_on_the_way))
    }
  }
}

// The position of a load's latest contact with an origin among the first `count`, or -1 for none.
pub spec fn last_met(history: [Contact], count: Int, load: LoadId, origin: Origin) -> Int {
  decreases count

  claim result == -1 or (0 <= result < count and meets(history, result, load, origin))
  claim every position in 0..count {
    if meets(history, position, load, origin) { position <= result }
  }

  if count <= 0 { return -1 }
  if meets(history, count - 1, load, origin) { return count - 1 }
  last_met(history, count - 1, load, origin)
}

pub spec fn Trace.has_on(self, id: EquipmentId, origin: Origin) -> Bool {
  @contamination.get(id) is some(origins) and origins.has(origin)
}

// Whether a load was exposed to an origin by the contact at this position.
pub spec fn Trace.has_met_at(self, position: Int, load: LoadId, origin: Origin) -> Bool {
  opaque

  @exposures.get(load) is some(exposures) and any exposure in exposures {
    exposure.position == position and exposure.origins.has(origin)
  }
}

// Whether equipment and loads are only listed if they have some origin.
pub spec fn Trace.has_no_blanks(self) -> Bool {
  (every _, origins in @contamination { not origins.is_empty() })
    and every _, exposures in @exposures {
      not exposures.is_empty() and every exposure in exposures { not exposure.origins.is_empty() }
    }
}

// Whether this is the trace of the first `count` contacts.
pub spec fn Trace.follows(self, history: [Contact], count: Int, failed: Failures) -> Bool {
  @has_no_blanks() and every origin: Origin {
    (every id: EquipmentId {
      @has_on(id, origin) == (origin.counts(failed) and is_on(history, count, id, origin))
    })
      and every load: LoadId {
        every position: Size {
          @has_met_at(position, load, origin)
            == (origin.counts(failed)
              and position < count
              and meets(history, position, load, origin))
        }
      }
  }
}

pub fn follow(history: [Contact], failed: Failures) -> Trace {
  claim result.follows(history, history.size, failed)

  var trace = Trace {}
  for position, contact in history {
    invariant trace.follows(history, position, failed)

    match contact {
      :pumping(pumping) => trace.spread(pumping, position, failed)
      :seal_broken(seal) => {
        origins = Set.of([Origin.broken_seal(seal.equipment, position)])
        trace.expose(seal.loads, Exposure { origins, place: seal.equipment, at: seal.at, position })
        trace.contaminate([seal.equipment], origins)
      }
      :washed_out(id) => trace.contamination.swap_remove(id)
    }
  }

  trace
}

fn Trace.spread(edit self, pumping: Pumping, position: Size, failed: Failures) {
  claim if (old self).has_no_blanks() { @has_no_blanks() }
  claim every id: EquipmentId {
    every origin: Origin {
      @has_on(id, origin)
        == ((old self).has_on(id, origin)
          or (pumping.route.wets(id) and (old self).carries(pumping, origin, failed)))
    }
  }

  claim every load: LoadId {
    every origin: Origin {
      is_met = (pumping.loads.has(load)
          and any id: EquipmentId { pumping.route.wets(id) and (old self).has_on(id, origin) })
        or (pumping.route.into is not none
          and pumping.joined.has(load)
          and (old self).carries(pumping, origin, failed))
      every when: Size {
        @has_met_at(when, load, origin)
          == ((old self).has_met_at(when, load, origin) or (when == position and is_met))
      }
    }
  }

  Pumping { at, route, loads, joined } = pumping
  wetted = route.wetted()
  for done, place in wetted {
    invariant every load: LoadId {
      every origin: Origin {
        is_met = loads.has(load) and any id in wetted[..done] { (old self).has_on(id, origin) }
        every when: Size {
          @has_met_at(when, load, origin)
            == ((old self).has_met_at(when, load, origin) or (when == position and is_met))
        }
      }
    }

    origins = @contamination.get(place) else continue
    @expose(loads, Exposure { origins, place, at, position })
  }

  origins = @carried_by(pumping, failed)
  if origins.is_empty() { return }
  if route.into is some(place) { @expose(joined, Exposure { origins, place, at, position }) }
  @contaminate(wetted, origins)
}

spec fn Trace.carries(self, pumping: Pumping, origin: Origin, failed: Failures) -> Bool {
  (origin is :failed_load(load) and failed.has(load) and pumping.loads.has(load))
    or (pumping.route.source is some(source) and @has_on(source, origin))
    or any passed in pumping.route.via { @has_on(passed, origin) }
}

// What a pumping's liquid has in it when it arrives.
fn Trace.carried_by(self, pumping: Pumping, failed: Failures) -> Set<Origin> {
  claim every origin: Origin { result.has(origin) == @carries(pumping, origin, failed) }

  var origins = Set<Origin>()
  for load in pumping.loads {
    if failed.has(load) { origins.add(:failed_load(load)) }
  }

  if pumping.route.source is some(source) and @contamination.get(source) is some(drawn) {
    origins.add_all(drawn)
  }

  for id in pumping.route.via {
    if @contamination.get(id) is some(passed) { origins.add_all(passed) }
  }

  origins
}

fn Trace.expose(edit self, loads: [LoadId], take exposure: Exposure) {
  claim if (old self).has_no_blanks() and not (old exposure).origins.is_empty() { @has_no_blanks() }
  claim every load: LoadId {
    every origin: Origin {
      is_met = loads.has(load) and (old exposure).origins.has(origin)
      every when: Size {
        @has_met_at(when, load, origin)
          == ((old self).has_met_at(when, load, origin)
            or (when == (old exposure).position and is_met))
      }
    }
  }

  common = Frozen.of(exposure)
  for done, exposed in loads {
    invariant if (old self).has_no_blanks() and not common.origins.is_empty() { @has_no_blanks() }
    invariant every load: LoadId {
      every origin: Origin {
        is_met = loads[..done].has(load) and common.origins.has(origin)
        every when: Size {
          @has_met_at(when, load, origin)
            == ((old self).has_met_at(when, load, origin) or (when == common.position and is_met))
        }
      }
    }

    @exposures.get_or_insert(exposed, []).push(common)
  }
}

fn Trace.contaminate(edit self, ids: [EquipmentId], origins: Set<Origin>) {
  claim if (old self).has_no_blanks() and not origins.is_empty() { @has_no_blanks() }
  claim every id: EquipmentId {
    every origin: Origin {
      @has_on(id, origin)
        == ((old self).has_on(id, origin) or (ids.has(id) and origins.has(origin)))
    }
  }

  for id in ids { @contamination.get_or_insert(id, Set()).add_all(origins) }
}

pub proof fn later_contacts_change_nothing(history: [Contact], longer: [Contact], count: Int) {
  require history.is_prefix_of(longer), 0 <= count <= history.size

  claim every id: EquipmentId {
    every origin: Origin {
      is_on(longer, count, id, origin) == is_on(history, count, id, origin)
    }
  }

  claim every load: LoadId {
    every origin: Origin {
      last_met(longer, count, load, origin) == last_met(history, count, load, origin)
    }
  }

  if count > 0 { later_contacts_change_nothing(history, longer, count - 1) }
}

// The harm: whatever else happened, a load is exposed if it went through equipment that a failed
// load had wetted, unless that was washed out in between. `no_later_load_is_missed` only says that
// such a load is held, which any cause would do. This adds that the trace has that very pumping as
// a contact with that failed load, whatever releases there were.
pub proof fn no_contact_is_missed(
  history: [Contact],
  failed: Failures,
  first: Size,
  second: Size,
  common: EquipmentId,
  bad: LoadId,
  victim: LoadId,
) {
  require first < second < history.size, failed.has(bad)
  require history[first] is :pumping(pumping)
    and pumping.route.wets(common)
    and pumping.loads.has(bad)
  require history[second] is :pumping(pumping)
    and pumping.route.wets(common)
    and pumping.loads.has(victim)
  require every at in first..second { history[at] != :washed_out(common) }

  claim follow(history, failed).has_met_at(second, victim, :failed_load(bad))

  prove every count in first + 1..=second { is_on(history, count, common, :failed_load(bad)) }
}
