// Follows failed loads and broken seals through all that happened after them. A lab result comes
// hours after its load, so the contacts are kept, and traced from the start when they're asked for.

// Positions in the fleet's lists of loads and of equipment.
pub type LoadId = distinct Int
pub type EquipmentId = Size

// Some loads were in or passed through `sources`, and wetted `wetted`.
pub data Touch {
  at: Moment,
  loads: List<LoadId>,
  sources: List<EquipmentId>,
  wetted: List<EquipmentId>,
}

pub type Contact = touch(Touch) | seal_broken(EquipmentId) | washed_out(EquipmentId)

pub type Origin = failed_load(LoadId) | broken_seal(EquipmentId)

// A load's first contact with contamination. `place` is none if no equipment passed it on.
pub data Exposure { origin: Origin, place: EquipmentId?, at: Moment }

pub data Trace {
  suspects: Map<EquipmentId, Origin> = Map(),  // the equipment that's still contaminated
  exposures: Map<LoadId, Exposure> = Map(),
}

// Whether this equipment is contaminated after the first `count` contacts.
pub spec fn is_suspect(
  history: [Contact],
  failed: Set<LoadId>,
  count: Int,
  id: EquipmentId,
) -> Bool {
  decreases count

  if not 0 < count <= history.size { return false }
  was_suspect = is_suspect(history, failed, count - 1, id)
  match history[count - 1] {
    :seal_broken(opened) => was_suspect or opened == id
    :washed_out(washed) => was_suspect and washed != id
    :touch(touch) => was_suspect
      or (touch.wetted.has(id)
        and ((any load in touch.loads { failed.has(load) })
          or any source in touch.sources { is_suspect(history, failed, count - 1, source) }))
  }
}

// Whether this load has failed or met contamination in the first `count` contacts.
pub spec fn is_exposed(history: [Contact], failed: Set<LoadId>, count: Int, id: LoadId) -> Bool {
  decreases count

  if not 0 < count <= history.size { return false }
  is_exposed(history, failed, count - 1, id)
    or (history[count - 1] is :touch(touch)
      and touch.loads.has(id)
      and ((any load in touch.loads { failed.has(load) })
        or any source in touch.sources { is_suspect(history, failed, count - 1, source) }))
}

pub fn follow(history: [Contact], failed: Set<LoadId>) -> Trace {
  claim every id: EquipmentId {
    result.suspects.has(id) == is_suspect(history, failed, history.size, id)
  }

  claim every id: LoadId {
    result.exposures.has(id) == is_exposed(history, failed, history.size, id)
  }

  var trace = Trace {}
  for count, contact in history {
    invariant every id: EquipmentId {
      trace.suspects.has(id) == is_suspect(history, failed, count, id)
    }

    invariant every id: LoadId {
      trace.exposures.has(id) == is_exposed(history, failed, count, id)
    }

    match contact {
      :touch(touch) => trace.spread(touch, failed)
      :seal_broken(id) => if not trace.suspects.has(id) { trace.suspects[id] = :broken_seal(id) }
      :washed_out(id) => trace.suspects.swap_remove(id)
    }
  }

  trace
}

fn Trace.spread(edit self, touch: Touch, failed: Set<LoadId>) {
  spec is_contaminated = (any load in touch.loads { failed.has(load) })
    or any source in touch.sources { (old @suspects).has(source) }

  claim every id: EquipmentId {
    @suspects.has(id) == ((old @suspects).has(id) or (is_contaminated and touch.wetted.has(id)))
  }

  claim every id: LoadId {
    @exposures.has(id) == ((old @exposures).has(id) or (is_contaminated and touch.loads.has(id)))
  }

  exposure = @exposure_in(touch, failed) else return
  for id in touch.wetted { _ = @suspects.get_or_insert(id, exposure.origin) }
  for done, load in touch.loads {
    invariant every id: LoadId {
      @exposures.has(id) == ((old @exposures).has(id) or touch.loads[..done].has(id))
    }

    _ = @exposures.get_or_insert(load, exposure)
  }
}

fn Trace.exposure_in(self, touch: Touch, failed: Set<LoadId>) -> Exposure? {
  place: EquipmentId? = touch.sources.first_where(id => @suspects.has(id))
  origin: Origin = if touch.loads.first_where(id => failed.has(id)) is some(load) {
    :failed_load(load)
  } else {
    @suspects[try place]
  }

  Exposure { origin, place, at: touch.at }
}

pub proof fn later_contacts_change_nothing(
  history: [Contact],
  longer: [Contact],
  failed: Set<LoadId>,
  count: Int,
) {
  require history.is_prefix_of(longer), 0 <= count <= history.size

  claim every id: EquipmentId {
    is_suspect(longer, failed, count, id) == is_suspect(history, failed, count, id)
  }

  claim every id: LoadId {
    is_exposed(longer, failed, count, id) == is_exposed(history, failed, count, id)
  }

  if count > 0 {
    later_contacts_change_nothing(history, longer, failed, count - 1)
  }
}

// The harm: whatever else happened, a load is exposed if it went through equipment that a failed
// load had wetted, unless that was washed out in between.
pub proof fn no_contact_is_missed(
  history: [Contact],
  failed: Set<LoadId>,
  first: Size,
  second: Size,
  common: EquipmentId,
  victim: LoadId,
) {
  require first < second < history.size
  require history[first] is :touch(touch)
    and touch.wetted.has(common)
    and touch.loads.any(load => failed.has(load))
  require history[second] is :touch(touch) and touch.sources.has(common) and touch.loads.has(victim)
  require every at in first..second { history[at] != :washed_out(common) }

  claim follow(history, failed).exposures.has(victim)

  prove every count in first + 1..=second { is_suspect(history, failed, count, common) }
  prove every count in second + 1..=history.size { is_exposed(history, failed, count, victim) }
}
