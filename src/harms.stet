// Proves, of whole logs, that suspect milk can't get by. Each function replays any log, and keeps
// its own note of what the entries said. None of this runs.
part of fleet

// Once any of a load has been delivered, or none is left aboard, no more is loaded under its name.
pub fn no_spent_name_is_loaded(given: Rules, log: [Entry], name: Text) -> ProofOnly<Bool> {
  claim if succeeds { result }

  var fleet = Fleet.new(given)
  spec var has_left = false
  spec var is_reloaded = false
  for entry in log {
    invariant not is_reloaded and if has_left { fleet.is_spent(name) }

    spec event = entry.event
    spec before = fleet
    fleet.record(entry)
    spec is_reloaded = is_reloaded or (has_left and event is :load(load) and load.name == name)
    spec has_left = has_left
      or (fleet.loads.position(name) is some(position)
        and ((event is :deliver(_) and before.pumps(event, LoadId(position)))
          or not fleet.is_aboard(LoadId(position))))
  }

  proof_only(not is_reloaded)
}

// After a wash has started, its equipment is called fit for nothing until a wash has run in full,
// and a load is held if it's pumped in or through meanwhile, other than to throw it away. It stays
// held until a later release.
pub fn no_unfinished_wash_is_missed(
  given: Rules,
  log: [Entry],
  washed: EquipmentId,
  victim: LoadId,
  now: Moment,
) -> ProofOnly<Bool> {
  require washed < given.equipment.size

  claim if succeeds { result }

  var fleet = Fleet.new(given)
  spec name = given.equipment[washed].name
  spec var is_unfinished = false
  spec var is_touched = false
  spec var breach: BreachId = 0
  for entry in log {
    invariant fleet.is_sound() and fleet.rules == given
    invariant if is_unfinished { fleet.vessels[washed].surface.washing is not :idle }
    invariant if is_touched { fleet.has_open_breach(victim, breach) }

    spec event = entry.event
    spec before = fleet
    fleet.record(entry)
    prove if is_unfinished
        and event.wets(name)
        and before.pumps(event, victim)
        and event is not :discard(_) {
      before.pumps_in_breach(event, entry.at) and 0 <= Int(victim) < fleet.loads.size
    } by {
      prove before.wets(event, washed) and not before.is_fit_for(event, entry.at, washed)
    }

    spec is_touched = (is_touched and not before.releases(event, victim))
      or (is_unfinished
        and event.wets(name)
        and before.pumps(event, victim)
        and event is not :discard(_))
    spec breach = if before.pumps(event, victim) and before.pumps_in_breach(event, entry.at) {
      before.breaches.size
    } else {
      breach
    }

    spec has_run_in_full =
      event == :end_wash(name) and before.vessels[washed].surface.can_finish_wash(entry.at)
    spec is_unfinished = (is_unfinished and not has_run_in_full)
      or (event is :start_wash(started, _) and started == name)
  }

  status = fleet.status(now)
  spec is_offered = status.equipment[washed].advice.any(advice => advice.wash is none)
  spec is_held = status.holds.any(hold => fleet.loads.position(hold.load) == Int(victim))
  proof_only(not (is_unfinished and is_offered) and if is_touched { is_held })
}

// Once a seal has been replaced with no check since it was put on, each load that was under it is
// held until a later release, and its equipment is contaminated until an adequate wash runs in
// full.
pub fn no_swapped_seal_is_missed(
  given: Rules,
  log: [Entry],
  sealed: EquipmentId,
  victim: LoadId,
  now: Moment,
) -> ProofOnly<Bool> {
  require sealed < given.equipment.size

  claim if succeeds { result }

  var fleet = Fleet.new(given)
  spec name = given.equipment[sealed].name
  spec var is_checked = false
  spec var is_soiled = false
  spec var on_equipment = Origin.broken_seal(sealed, 0)
  spec var on_load = Origin.broken_seal(sealed, 0)
  spec var is_touched = false
  for entry in log {
    invariant fleet.is_sound() and fleet.rules == given
    invariant if fleet.vessels[sealed].seal is some(seal) { seal.is_checked == is_checked }
    invariant if is_touched { 0 <= Int(victim) < fleet.loads.size }
    invariant on_equipment is :broken_seal(_, _) and on_load is :broken_seal(_, _)
    invariant if is_soiled { fleet.has_on(sealed, on_equipment) }
    invariant if is_touched { fleet.has_open_exposure(victim, on_load) }

    spec event = entry.event
    spec before = fleet
    spec on_record = before.vessels[sealed].seal?.number
    fleet.record(entry)
    spec is_new = event is :seal(place, number) and place == name and on_record != number
    spec is_swapped = is_new and on_record is not none and not is_checked
    spec is_touched = (is_touched and not before.releases(event, victim))
      or (is_swapped and before.has_aboard(sealed, victim))
    spec breaking = Origin.broken_seal(sealed, before.contacts.size)
    spec on_equipment = if is_swapped { breaking } else { on_equipment }
    spec on_load = if is_swapped and before.has_aboard(sealed, victim) { breaking } else { on_load }
    spec is_soiled = is_swapped or (is_soiled and not before.washes_out(event, entry.at, sealed))
    spec is_checked = (is_checked and not is_new) or event == :check_seal(name, on_record)
  }

  status = fleet.status(now)
  spec is_held = status.holds.any(hold => fleet.loads.position(hold.load) == Int(victim))
  proof_only(
    (if is_soiled { status.equipment[sealed].contaminant is not none })
      and if is_touched { is_held }
  )
}
