// What a fleet tells the dispatcher. advice.stet and holds.stet work out its two main parts.
part of fleet

pub data Status {
  at: Moment,
  equipment: List<EquipmentStatus>,
  holds: List<Hold>,
  released: List<Released>,
  totals: Totals,
}

pub data EquipmentStatus {
  name: Text,
  kind: rules.Kind,
  liters: Int,
  loads: List<Text>,
  seal: Text?,
  contaminant: Contaminant?,
  advice: List<Advice>,  // for each product
}

// What has to be done before some equipment may carry a product.
pub data Advice { product: Product, must_empty: Bool, wash: RequiredWash? }

// The weakest wash that will do.
pub data RequiredWash { name: Text, reason: surface.Reason }

pub fn Advice.may_carry(self) -> Bool { not @must_empty and @wash is none }

pub data Hold {
  load: Text,
  product: Product,
  causes: List<Cause>,  // those that no release covers
  last_release: Release? = none,
  aboard: List<Text>,  // the compartments that have some of it now
  deliveries: List<Delivered>,
}

// A load that has some aboard, and whose causes are all covered. `release` is its latest.
pub data Released { load: Text, product: Product, release: Release }

pub data Delivered { customer: Text, at: Moment }

pub type Cause =
  | failed_lab_test
  | exposed(contaminant: Contaminant, equipment: Text, at: Moment)
  | breach(Breach)

pub type Contaminant = failed_load(Text) | broken_seal(Text)

// Fails if `now` is before the latest entry, since a fleet can't be wound back.
pub fn Fleet.status(self, now: Moment) -> Status {
  claim fails == (@latest is some(latest) and now < latest)
  claim if succeeds {
    result.totals.loaded == result.totals.delivered + result.totals.discarded + result.totals.aboard
  }

  claim if succeeds {
    result.totals.loaded == @ledger.loaded
      and result.totals.delivered == @ledger.delivered
      and result.totals.discarded == @ledger.discarded
  }

  claim if succeeds {
    result.equipment.size == @vessels.size and every id, listed in result.equipment {
      listed.name == @rules.equipment[id].name
        and listed.kind == @rules.equipment[id].kind
        and listed.liters == @ledger.aboard[id]
        and listed.seal == @vessels[id].seal.number()
        and (listed.contaminant is not none) == @is_contaminated(id)
    }
  }

  // Just the right loads are held, and just the right ones are listed as released.
  claim if succeeds {
    @are_holds_right(result.holds) and @are_released_right(result.released)
  }

  // What's proved of the trace and of the advice holds of what's returned. The next claim doesn't
  // cover this, since it would be true of an `equipment_status` that gave the wrong advice.
  claim if succeeds {
    found = trace.follow(@contacts, @failed)
    every id in 0..@vessels.size {
      result.equipment[id].advice == Product.all.map(product => @advice(id, product, found, now))
    }
  }

  // This names the source of each part, so that harms.stet can compare two fleets' statuses.
  claim if succeeds {
    found = trace.follow(@contacts, @failed)
    result.at == now
      and result.totals == @totals()
      and result.holds == @holds(found)
      and result.released == @released(found)
      and every id, listed in result.equipment { listed == @equipment_status(id, found, now) }
  }

  @check_order(now)
  traced = trace.follow(@contacts, @failed)

  // This step spares a long search.
  prove every id in 0..@vessels.size { traced.contamination.has(id) == @is_contaminated(id) } by {
    listed_if_contaminated(self, id, traced)
  }

  equipment = List.filled_by(@vessels.size, id => @equipment_status(id, traced, now))
  Status {
    at: now,
    equipment,
    holds: @holds(traced),
    released: @released(traced),
    totals: @totals(),
  }
}

fn Fleet.equipment_status(self, id: EquipmentId, traced: Trace, now: Moment) -> EquipmentStatus {
  EquipmentStatus {
    name: @name_of(id),
    kind: @rules.equipment[id].kind,
    liters: @ledger.aboard[id],
    loads: @vessels[id].contents.loads.map(load => @load_name(load)),
    seal: @vessels[id].seal.number(),
    contaminant: traced.contamination.get(id).map(origins => @contaminant(origins.key_at(0))),
    advice: Product.all.map(product => @advice(id, product, traced, now)),
  }
}
