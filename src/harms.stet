// Proves, of whole logs, that suspect milk can't get by. Each function replays any log, and keeps
// its own note of what the entries said. None of this runs.
part of fleet

// Once any of a load has been delivered, or none is left aboard, no more is loaded under its name.
pub fn no_spent_name_is_loaded(given: Rules, log: [Entry], name: Text) -> ProofOnly<Bool> {
  claim if succeeds { result }

  var fleet = Fleet.new(given)
  spec var has_left = false
  spec var is_reloaded = false
  for entry in log {
    invariant not is_reloaded and if has_left { fleet.is_spent(name) }

    spec event = entry.event
    spec before = fleet
    fleet.record(entry)
    spec is_reloaded = is_reloaded or (has_left and event is :load(load) and load.name == name)
    spec has_left = has_left
      or (fleet.loads.position(name) is some(position)
        and ((event is :deliver(_) and before.pumps(event, LoadId(position)))
          or not fleet.is_aboard(LoadId(position))))
  }

  proof_only(not is_reloaded)
}
