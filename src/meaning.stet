// What an entry means for a fleet, in the words of `Fleet.record`'s claims. None of this runs, and
// it shares nothing with the code that it judges. `before` is the fleet before the entry.
part of fleet

// Whether the ledger moved by just the liters of this event.
spec fn Fleet.has_counted(self, before: Fleet, event: Event) -> Bool {
  liters = event.liters()
  @ledger.loaded == before.ledger.loaded + (if event is :load(_) { liters } else { 0 })
    and @ledger.delivered
      == before.ledger.delivered + (if event is :deliver(_) { liters } else { 0 })
    and @ledger.discarded
      == before.ledger.discarded + (if event is :discard(_) { liters } else { 0 })
    and @ledger.aboard.size == before.ledger.aboard.size
    and every id, equipment in @rules.equipment {
      gained = if event.into() == equipment.name { liters } else { 0 }
      lost = if event.source() == equipment.name { liters } else { 0 }
      @ledger.aboard[id] == before.ledger.aboard[id] + gained - lost
    }
}
