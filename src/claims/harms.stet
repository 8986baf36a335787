// Proves, of whole logs, that suspect milk can't get by. Each function replays any log, and keeps
// its own note of what the entries said. None of this runs.
part of fleet

// Whether a status tells the dispatcher to hold this load.
spec fn Fleet.is_among_holds(self, load: LoadId, status: Status) -> Bool {
  status.holds.any(hold => @loads.position(hold.load) == Int(load))
}

// The spec's main rule: however late a load's result comes, another load is held if it was pumped
// through or into equipment that the failed one had wetted, unless an adequate wash ran in full in
// between. Only a release lets it off, and only one that was signed while that load had a standing
// failure, with no failed result or such contact since.
pub fn no_later_load_is_missed(
  given: Rules,
  log: [Entry],
  bad: LoadId,
  common: EquipmentId,
  victim: LoadId,
  now: Moment,
) -> ProofOnly<Bool> {
  require victim != bad

  claim if succeeds { result }

  var fleet = Fleet.new(given)
  spec var is_soiled = false
  spec var is_touched = false
  spec var is_signed = false
  for entry in log {
    invariant fleet.is_sound()
    invariant if is_touched { 0 <= Int(victim) < fleet.loads.size }
    invariant if is_soiled { fleet.has_on(common, :failed_load(bad)) }
    invariant if is_touched { fleet.has_ever_met(victim, :failed_load(bad)) }
    invariant if fleet.failed.has(bad)
        and not is_signed
        and fleet.has_ever_met(victim, :failed_load(bad)) {
      fleet.has_open_exposure(victim, :failed_load(bad))
    }

    spec event = entry.event
    spec before = fleet
    spec is_used = before.runs_through(event, common) or before.wets(event, common)
    fleet.record(entry)
    spec is_pumped = is_soiled and before.pumps(event, victim) and event is not :discard(_)
    spec is_touched = is_touched or (is_pumped and is_used)
    spec is_signed = (is_signed or before.releases(event, victim))
      and fleet.failed.has(bad)
      and not before.reports(event, bad, :failed)
      and not (is_pumped and before.wets(event, common))
    spec is_soiled = (is_soiled and not before.washes_out(event, entry.at, common))
      or (before.wets(event, common) and before.pumps(event, bad))
  }

  status = fleet.status(now)
  spec is_held = fleet.is_among_holds(victim, status)
  proof_only(if is_touched and fleet.failed.has(bad) and not is_signed { is_held })
}

// Once any of a load has been delivered, or none is left aboard, no more is loaded under its name.
pub fn no_spent_name_is_loaded(given: Rules, log: [Entry], name: Text) -> ProofOnly<Bool> {
  claim if succeeds { result }

  var fleet = Fleet.new(given)
  spec var has_left = false
  spec var is_reloaded = false
  for entry in log {
    invariant not is_reloaded and if has_left { fleet.is_spent(name) }

    spec event = entry.event
    spec before = fleet
    fleet.record(entry)
    spec is_reloaded = is_reloaded or (has_left and event is :load(load) and load.name == name)
    spec has_left = has_left
      or (fleet.loads.position(name) is some(position)
        and ((event is :deliver(_) and before.pumps(event, LoadId(position)))
          or not fleet.is_aboard(LoadId(position))))
  }

  proof_only(not is_reloaded)
}

// After a wash has started, its equipment is called fit for nothing until a wash has run in full,
// and a load is held if it's pumped in or through meanwhile, other than to throw it away. It stays
// held until a later release.
pub fn no_unfinished_wash_is_missed(
  given: Rules,
  log: [Entry],
  washed: EquipmentId,
  victim: LoadId,
  now: Moment,
) -> ProofOnly<Bool> {
  require washed < given.equipment.size

  claim if succeeds { result }

  var fleet = Fleet.new(given)
  spec name = given.equipment[washed].name
  spec var is_unfinished = false
  spec var is_touched = false
  spec var breach: BreachId = 0
  for entry in log {
    invariant fleet.is_sound() and fleet.rules == given
    invariant if is_unfinished { fleet.vessels[washed].surface.washing is not :idle }
    invariant if is_touched { fleet.has_open_breach(victim, breach) }

    spec event = entry.event
    spec before = fleet
    fleet.record(entry)
    prove if is_unfinished
        and event.wets(name)
        and before.pumps(event, victim)
        and event is not :discard(_) {
      before.pumps_in_breach(event, entry.at) and 0 <= Int(victim) < fleet.loads.size
    } by {
      // The load's own product is one that the equipment wasn't fit for.
      prove 0 <= Int(victim) < fleet.loads.size
        and before.pumps_product(event, fleet.loads.value_at(Int(victim)).product)
      prove before.wets(event, washed) and not before.is_fit_for(event, entry.at, washed)
    }

    spec is_touched = (is_touched and not before.releases(event, victim))
      or (is_unfinished
        and event.wets(name)
        and before.pumps(event, victim)
        and event is not :discard(_))
    spec breach = if before.pumps(event, victim) and before.pumps_in_breach(event, entry.at) {
      before.breaches.size
    } else {
      breach
    }

    spec has_run_in_full =
      event == :end_wash(name) and before.vessels[washed].surface.can_finish_wash(entry.at)
    spec is_unfinished = (is_unfinished and not has_run_in_full)
      or (event is :start_wash(started, _) and started == name)
  }

  status = fleet.status(now)
  spec is_offered = status.equipment[washed].advice.any(advice => advice.wash is none)
  spec is_held = fleet.is_among_holds(victim, status)
  proof_only(not (is_unfinished and is_offered) and if is_touched { is_held })
}

// Once a seal has been replaced with no check since it was put on, each load that was under it is
// held until a later release, and its equipment is contaminated until an adequate wash runs in
// full.
pub fn no_swapped_seal_is_missed(
  given: Rules,
  log: [Entry],
  sealed: EquipmentId,
  victim: LoadId,
  now: Moment,
) -> ProofOnly<Bool> {
  require sealed < given.equipment.size

  claim if succeeds { result }

  var fleet = Fleet.new(given)
  spec name = given.equipment[sealed].name
  spec var is_checked = false
  spec var is_soiled = false
  spec var on_equipment = Origin.broken_seal(sealed, 0)
  spec var on_load = Origin.broken_seal(sealed, 0)
  spec var is_touched = false
  for entry in log {
    invariant fleet.is_sound() and fleet.rules == given
    invariant if fleet.vessels[sealed].seal is :on(_, was_found) { was_found == is_checked }
    invariant if is_touched { 0 <= Int(victim) < fleet.loads.size }
    invariant on_equipment is :broken_seal(_, _) and on_load is :broken_seal(_, _)
    invariant if is_soiled { fleet.has_on(sealed, on_equipment) }
    invariant if is_touched { fleet.has_open_exposure(victim, on_load) }

    spec event = entry.event
    spec before = fleet
    spec on_record = before.vessels[sealed].seal.number()
    fleet.record(entry)
    spec is_new = event is :seal(place, number) and place == name and on_record != number
    spec is_swapped = is_new and on_record is not none and not is_checked
    spec is_touched = (is_touched and not before.releases(event, victim))
      or (is_swapped and before.has_aboard(sealed, victim))
    spec breaking = Origin.broken_seal(sealed, before.contacts.size)
    spec on_equipment = if is_swapped { breaking } else { on_equipment }
    spec on_load = if is_swapped and before.has_aboard(sealed, victim) { breaking } else { on_load }
    spec is_soiled = is_swapped or (is_soiled and not before.washes_out(event, entry.at, sealed))
    spec is_checked = (is_checked and not is_new) or event == :check_seal(name, on_record)
  }

  status = fleet.status(now)
  spec is_held = fleet.is_among_holds(victim, status)
  proof_only(
    (if is_soiled { status.equipment[sealed].contaminant is not none })
      and if is_touched { is_held }
  )
}

// Once a pumping has taken a seal off, a check may be about liquid that has gone, so it's refused
// until its equipment is sealed again or a wash of it starts. Every other check is accepted.
pub fn no_check_outlives_its_seal(
  given: Rules,
  log: [Entry],
  sealed: EquipmentId,
  found: Text?,
  now: Moment,
) -> ProofOnly<Bool> {
  require sealed < given.equipment.size

  claim if succeeds { result }

  var fleet = Fleet.new(given)
  name = given.equipment[sealed].name
  spec var on_record: Text? = none
  spec var is_taken_off = false
  for entry in log {
    invariant fleet.rules == given and fleet.vessels[sealed].seal.number() == on_record
    invariant (fleet.vessels[sealed].seal is :pumped_off) == is_taken_off

    spec event = entry.event
    fleet.record(entry)
    spec is_pumped = event.wets(name) or event.source() == name
    spec is_renewed = event is :seal(place, _) | :start_wash(place, _) and place == name
    spec is_taken_off = (is_taken_off and not is_renewed) or (is_pumped and on_record is not none)
    spec on_record = match event {
      :seal(place, number) if place == name => number
      :check_seal(place, seen) if place == name and seen != on_record => none
      else => if is_pumped or is_renewed { none } else { on_record }
    }
  }

  fleet.check_order(now)
  fleet.record(Entry { at: now, event: :check_seal(name, found) }) catch _ {
    return proof_only(is_taken_off)
  }

  proof_only(not is_taken_off)
}

// A load has a standing failure exactly when it has had more failed results than overturns. It's
// then held while any of it is aboard, and after that until a release follows its latest failure.
pub fn no_failure_is_signed_away(
  given: Rules,
  log: [Entry],
  bad: LoadId,
  now: Moment,
) -> ProofOnly<Bool> {
  claim if succeeds { result }

  var fleet = Fleet.new(given)
  spec var failures = 0
  spec var overturns = 0
  spec var is_signed = false
  for entry in log {
    invariant fleet.is_sound() and fleet.standing_count(bad) == failures - overturns
    invariant fleet.has_unseen_failure(bad, bad) == (failures > overturns and not is_signed)

    spec event = entry.event
    spec before = fleet
    fleet.record(entry)
    spec failures += if before.reports(event, bad, :failed) { 1 } else { 0 }
    spec overturns += if before.reports(event, bad, :overturned) { 1 } else { 0 }
    spec is_signed =
      (is_signed or before.releases(event, bad)) and not before.reports(event, bad, :failed)
  }

  status = fleet.status(now)
  spec is_held = status.holds.any(hold => {
    fleet.loads.position(hold.load) == Int(bad) and hold.causes.has(:failed_lab_test)
  })

  proof_only(
    fleet.failed.has(bad) == (failures > overturns)
      and is_held == (failures > overturns and (fleet.is_aboard(bad) or not is_signed))
  )
}

// A load that has met a failed load or a broken seal is held, unless it has been released since its
// latest contact with that, and since that load's latest failed result.
pub fn no_contact_is_signed_away(
  given: Rules,
  log: [Entry],
  origin: Origin,
  victim: LoadId,
  now: Moment,
) -> ProofOnly<Bool> {
  require origin != :failed_load(victim)

  claim if succeeds { result }

  var fleet = Fleet.new(given)
  spec var is_met = false
  spec var is_signed = false
  for entry in log {
    invariant fleet.is_sound() and fleet.has_ever_met(victim, origin) == is_met
    invariant if is_met { 0 <= Int(victim) < fleet.loads.size }
    invariant if is_signed { origin.counts(fleet.failed) }
    invariant fleet.has_open_exposure(victim, origin)
      == (is_met and origin.counts(fleet.failed) and not is_signed)

    spec event = entry.event
    spec before = fleet
    fleet.record(entry)
    spec is_contact = before.exposes(event, victim, origin)
    spec is_met = is_met or is_contact
    spec is_news = origin is :failed_load(bad) and before.reports(event, bad, :failed)
    spec is_signed = (is_signed or before.releases(event, victim))
      and origin.counts(fleet.failed)
      and not (is_contact or is_news)
  }

  status = fleet.status(now)
  spec is_held = fleet.is_among_holds(victim, status)
  proof_only(if is_met and origin.counts(fleet.failed) and not is_signed { is_held })
}

// A load is held, and isn't listed as released, while any of it is blended with a load that has a
// standing failure. That's so in whatever order the blending, the result and a release came.
pub fn no_failed_blend_is_released(
  given: Rules,
  log: [Entry],
  bad: LoadId,
  victim: LoadId,
  now: Moment,
) -> ProofOnly<Bool> {
  require victim != bad

  claim if succeeds { result }

  var fleet = Fleet.new(given)
  for entry in log {
    invariant fleet.is_sound()
    invariant if fleet.are_blended(victim, bad) and fleet.failed.has(bad) {
      fleet.has_open_exposure(victim, :failed_load(bad))
    }

    spec before = fleet
    fleet.record(entry)
    proof blending_is_a_contact(before, fleet, entry.event, victim, bad)
  }

  status = fleet.status(now)
  spec is_held = fleet.is_among_holds(victim, status)
  spec is_listed = status.released.any(listed => fleet.loads.position(listed.load) == Int(victim))
  proof_only(
    if fleet.are_blended(victim, bad) and fleet.failed.has(bad) { is_held and not is_listed }
  )
}

// A load whose liquid has gained a skipped wash or a mixing is held until a later release.
pub fn no_breach_is_signed_away(
  given: Rules,
  log: [Entry],
  breach: Size,
  victim: LoadId,
  now: Moment,
) -> ProofOnly<Bool> {
  claim if succeeds { result }

  var fleet = Fleet.new(given)
  spec var is_unsigned = false
  for entry in log {
    invariant fleet.is_sound() and fleet.has_open_breach(victim, breach) == is_unsigned

    spec before = fleet
    fleet.record(entry)
    spec is_gained =
      has_breach(fleet.loads, victim, breach) and not has_breach(before.loads, victim, breach)
    spec is_unsigned = is_gained or (is_unsigned and not before.releases(entry.event, victim))
  }

  status = fleet.status(now)
  proof_only(if is_unsigned { fleet.is_among_holds(victim, status) })
}

// A release ends its own load's hold, and changes nothing else in the status but whether that load
// is listed as released.
pub fn a_release_changes_nothing_else(
  take fleet: Fleet,
  load: Text,
  by: Text,
  at: Moment,
  now: Moment,
) -> ProofOnly<Bool> {
  claim if succeeds and (old fleet).is_sound() { result }

  spec before = fleet
  was = fleet.status(now)
  fleet.record(Entry { at, event: :release(load, by) })
  status = fleet.status(now)

  spec traced = trace.follow(fleet.contacts, fleet.failed)
  prove if before.is_sound() and before.loads.position(load) is some(position) {
    before.releases(:release(load, by), LoadId(position)) and not fleet.is_held(LoadId(position))
  }

  prove every id in 0..fleet.vessels.size { status.equipment[id] == was.equipment[id] }
  prove every position in 0..fleet.loads.size {
    if fleet.loads.key_at(position) != load {
      fleet.hold(LoadId(position), traced) == before.hold(LoadId(position), traced)
        and fleet.released_listing(LoadId(position), traced)
          == before.released_listing(LoadId(position), traced)
    }
  } by {
    loads_ignore_other_releases(fleet, before, LoadId(position), traced)
  }

  proof_only(
    status.at == was.at
      and status.equipment == was.equipment
      and status.totals == was.totals
      and (every hold in status.holds { hold.load != load and was.holds.has(hold) })
      and (every hold in was.holds { hold.load == load or status.holds.has(hold) })
      and (every listed in status.released { listed.load == load or was.released.has(listed) })
      and every listed in was.released { listed.load == load or status.released.has(listed) }
  )
}

// After a last delivery, nothing is aboard its compartment.
pub fn a_last_delivery_leaves_nothing(
  take fleet: Fleet,
  last: Delivery,
  at: Moment,
  now: Moment,
) -> ProofOnly<Bool> {
  require last.is_last

  claim if succeeds and (old fleet).is_sound() { result }

  fleet.record(Entry { at, event: :deliver(last) })
  status = fleet.status(now)
  proof_only(
    every listed in status.equipment {
      if listed.name == last.source { listed.liters == 0 and listed.loads.is_empty() }
    }
  )
}

// But for the totals, a last delivery gives the status of a plain one of all that was aboard.
// Unless its reading was low, the totals are the same too.
pub fn a_last_delivery_is_a_plain_one(
  fleet: Fleet,
  last: Delivery,
  whole: Delivery,
  at: Moment,
  now: Moment,
) -> ProofOnly<Bool> {
  require last.is_last, whole == Delivery { ..last, liters: whole.liters, is_last: false }
  require fleet.ids.get(last.source) is some(id) and whole.liters == fleet.ledger.aboard[id]

  claim if succeeds { result }

  var metered = copy fleet, plain = copy fleet
  metered.record(Entry { at, event: :deliver(last) })
  plain.record(Entry { at, event: :deliver(whole) })
  (status, expected) = (metered.status(now), plain.status(now))
  proof_only(
    status == Status { ..expected, totals: status.totals }
      and if last.liters >= whole.liters { status.totals == expected.totals }
  )
}
