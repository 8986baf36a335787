// When a load may be released, and what its release covers.
part of fleet

pub data Release { by: Text, at: Moment }

// A load's latest release, and what was on record at that line of the log. It covers whatever an
// earlier one did.
data SignOff { release: Release, failure_count: Size, contact_count: Size, breaches: Set<BreachId> }

// Whether all of this load's standing failures were known at the release.
fn SignOff.knew_of(self, load: LoadId, failed: Failures) -> Bool {
  failed.get(load) is some(standing) and standing.latest < @failure_count
}

// Whether a contact had both happened and become known by the release. A broken seal is known
// before anything meets it.
fn SignOff.covers(self, origin: Origin, position: Size, failed: Failures) -> Bool {
  position < @contact_count and match origin {
    :failed_load(load) => @knew_of(load, failed)
    :broken_seal(_, _) => true
  }
}

fn Fleet.release(edit self, load: Str, release: Release) {
  id = @find_load(load)
  if @failed.has(id) and @has_some_of(id) { fail Refusal.failed_and_aboard(load) }
  if @failure_blended_with(id) is some(bad) {
    fail Refusal.blended_with_failure(load, @load_name(bad))
  }

  @sign_offs[id] = SignOff {
    release,
    failure_count: @failure_count,
    contact_count: @contacts.size,
    breaches: @loads.value_at(Int(id)).breaches,
  }
}

// A load with a standing failure that shares a compartment with this one, which may be itself.
fn Fleet.failure_blended_with(self, load: LoadId) -> LoadId? {
  claim if result is some(bad) { @failed.has(bad) and @are_blended(load, bad) }
  claim if result is none {
    every bad: LoadId { not (@failed.has(bad) and @are_blended(load, bad)) }
  }

  for vessel in @vessels {
    if not vessel.contents.loads.has(load) { continue }
    for other in vessel.contents.loads {
      if @failed.has(other) { return other }
    }
  }

  none
}
