// Proves which causes each entry opens and closes, in the words of the log and not of the counts
// that a release keeps, and that the status lists the open ones. None of this runs.
part of fleet

// Whether no release counts more than is on record, or covers the failure of a load that's aboard.
spec fn Fleet.has_sound_sign_offs(self) -> Bool {
  opaque

  every id: LoadId {
    (if @failed.get(id) is some(standing) {
      standing.latest < @failure_count
        and 0 <= Int(id) < @loads.size
        and (@has_unseen_failure(id, id) or not @is_aboard(id))
    })
      and if @sign_offs.get(id) is some(signed) {
        signed.failure_count <= @failure_count
          and signed.contact_count <= @contacts.size
          and every breach in signed.breaches { has_breach(@loads, id, breach) }
      }
  }
}

// Whether a release closed all the causes of its own load, the overturn of a load's last standing
// failure those from that load, and nothing else closed any. A cause is opened by whichever comes
// last of happening and being known.
spec fn Fleet.has_tracked_causes(self, before: Fleet, event: Event) -> Bool {
  opaque

  @has_tracked_failures(before, event)
    and @has_tracked_exposures(before, event)
    and @has_tracked_breaches(before, event)
}

spec fn Fleet.has_tracked_failures(self, before: Fleet, event: Event) -> Bool {
  every id: LoadId {
    @has_unseen_failure(id, id)
      == (@failed.has(id)
        and not before.releases(event, id)
        and (before.has_unseen_failure(id, id) or before.reports(event, id, :failed)))
  }
}

spec fn Fleet.has_tracked_exposures(self, before: Fleet, event: Event) -> Bool {
  every id: LoadId {
    every origin: Origin {
      is_news = origin is :failed_load(bad) and before.reports(event, bad, :failed)
      @has_open_exposure(id, origin)
        == (origin != :failed_load(id)
          and origin.counts(@failed)
          and not before.releases(event, id)
          and (before.has_open_exposure(id, origin)
            or before.exposes(event, id, origin)
            or (is_news and before.has_ever_met(id, origin))))
    }
  }
}

spec fn Fleet.has_tracked_breaches(self, before: Fleet, event: Event) -> Bool {
  every id: LoadId {
    every breach: BreachId {
      is_gained = has_breach(@loads, id, breach) and not has_breach(before.loads, id, breach)
      @has_open_breach(id, breach)
        == (is_gained or (before.has_open_breach(id, breach) and not before.releases(event, id)))
    }
  }
}

proof fn causes_are_tracked(before: Fleet, after: Fleet, event: Event, at: Moment) {
  require after.is_step_from(before, event, at), before.is_sound()
  require after.has_spread_to_loads(before, event)

  claim after.has_sound_sign_offs()
  claim after.has_tracked_failures(before, event)
  claim after.has_tracked_exposures(before, event)
  claim after.has_tracked_breaches(before, event)
}

// Whether a load's exposure has an origin other than itself, which its release doesn't cover.
spec fn Fleet.is_open_in(self, id: LoadId, exposure: trace.Exposure, origin: Origin) -> Bool {
  exposure.origins.has(origin)
    and origin != :failed_load(id)
    and not (@sign_offs.get(id) is some(signed)
      and signed.covers(origin, exposure.position, @failed))
}

// Some contact with an origin isn't covered just if the latest one isn't.
proof fn latest_contact_decides(fleet: Fleet, id: LoadId, traced: Trace, origin: Origin) {
  require fleet.is_traced_by(traced)

  claim fleet.has_open_exposure(id, origin)
    == (traced.exposures.get(id) is some(exposures)
      and any exposure in exposures { fleet.is_open_in(id, exposure, origin) })

  last = fleet.last_met(id, origin)
  prove if last >= 0 and origin.counts(fleet.failed) { traced.has_met_at(last, id, origin) }
}

proof fn exposed_if_met(fleet: Fleet, id: LoadId, traced: Trace) {
  require fleet.is_traced_by(traced)

  claim traced.exposures.has(id) == any origin: Origin {
    origin.counts(fleet.failed) and fleet.has_ever_met(id, origin)
  }

  if traced.exposures.get(id) is some(exposures) {
    origin = exposures[0].origins.key_at(0)
    prove traced.has_met_at(exposures[0].position, id, origin)
  }
}

proof fn listed_if_contaminated(fleet: Fleet, id: EquipmentId, traced: Trace) {
  require fleet.is_traced_by(traced)

  claim traced.contamination.has(id) == fleet.is_contaminated(id)

  if traced.contamination.get(id) is some(origins) { prove traced.has_on(id, origins.key_at(0)) }
}

// Whether all that a status is made from is the same in both, other than the releases.
spec fn Fleet.is_alike_but_for_sign_offs(self, other: Fleet) -> Bool {
  @rules == other.rules
    and identical(@ids, other.ids)
    and identical(@vessels, other.vessels)
    and identical(@ledger, other.ledger)
    and identical(@loads, other.loads)
    and identical(@failed, other.failed)
    and identical(@contacts, other.contacts)
    and identical(@breaches, other.breaches)
}

proof fn loads_ignore_other_releases(one: Fleet, other: Fleet, id: LoadId, traced: Trace) {
  require one.is_alike_but_for_sign_offs(other), 0 <= Int(id) < one.loads.size
  require identical(one.sign_offs.get(id), other.sign_offs.get(id))

  claim one.hold(id, traced) == other.hold(id, traced)
  claim one.released_listing(id, traced) == other.released_listing(id, traced)
}
