// Starting, ending and aborting washes. surface.stet works out what each one clears.
part of fleet

fn Fleet.start_wash(edit self, equipment: Str, wash: Str, at: Moment) {
  claim @has_handled(old self, :start_wash(equipment, wash), at, succeeds)

  id = @find(equipment)
  strength = rules.strength_of(@rules.washes, wash) else fail Refusal.unknown_wash(wash)
  if @ledger.aboard[id] > 0 { fail Refusal.not_empty(equipment, @ledger.aboard[id]) }
  @vessels[id].seal = :absent
  @vessels[id].surface.start_wash(strength, @rules.wash(strength), at)
}

fn Fleet.end_wash(edit self, equipment: Str, at: Moment) {
  claim @has_handled(old self, :end_wash(equipment), at, succeeds)

  id = @find(equipment)
  finished = @vessels[id].surface.end_wash(at) catch _ { fail Refusal.not_being_washed(equipment) }
  if finished >= @rules.after_failure { @contacts.push(:washed_out(id)) }
}

fn Fleet.abort_wash(edit self, equipment: Str) {
  claim if fails { identical(self, old self) }
  claim @contacts == old @contacts

  id = @find(equipment)
  @vessels[id].surface.abort_wash() catch _ { fail Refusal.not_being_washed(equipment) }
}
