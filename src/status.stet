// What a fleet tells the dispatcher.
part of fleet

pub data Status { at: Moment, equipment: List<EquipmentStatus>, holds: List<Hold>, totals: Totals }

pub data EquipmentStatus {
  name: Text,
  kind: rules.Kind,
  liters: Int,
  loads: List<Text>,
  seal: Text?,
  contaminant: Contaminant?,
  advice: List<Advice>,  // for each product
}

// What has to be done before some equipment may carry a product.
pub data Advice { product: Product, must_empty: Bool, wash: RequiredWash? }

// The weakest wash that will do.
pub data RequiredWash { name: Text, reason: surface.Reason }

pub fn Advice.may_carry(self) -> Bool { not @must_empty and @wash is none }

pub data Hold {
  load: Text,
  product: Product,
  causes: List<Cause>,
  aboard: List<Text>,  // the compartments that have some of it now
  deliveries: List<Delivered>,
}

pub data Delivered { customer: Text, at: Moment }

pub type Cause =
  | failed_lab_test
  | exposed(contaminant: Contaminant, equipment: Text, at: Moment)
  | breach(Breach)

pub type Contaminant = failed_load(Text) | broken_seal(Text)

spec fn Fleet.has_cause(self, id: LoadId, traced: Trace) -> Bool {
  @failed.has(id) or traced.exposures.has(id) or @has_any_breach(id)
}

spec fn Fleet.has_any_breach(self, id: LoadId) -> Bool {
  any breach: BreachId { has_breach(@loads, id, breach) }
}

// Whether these are the kinds of cause that a load has. No load is called exposed to itself.
spec fn Fleet.is_explained_by(self, id: LoadId, causes: [Cause], traced: Trace) -> Bool {
  causes.has(:failed_lab_test) == @failed.has(id)
    and causes.any(cause => cause is :exposed(_, _, _)) == (any origin: Origin {
      origin != :failed_load(id) and any position: Size { traced.has_met(position, id, origin) }
    })
    and causes.any(cause => cause is :breach(_)) == @has_any_breach(id)
}

// Whether a hold gives a load's product, all its deliveries, and just the compartments it's in.
spec fn Fleet.is_located_by(self, id: LoadId, hold: Hold) -> Bool {
  record = @loads.value_at(Int(id))
  hold.product == record.product
    and hold.deliveries == record.deliveries
    and hold.aboard
      == range_list(0, @vessels.size)
        .filter(place => @vessels[place].contents.loads.has(id))
        .map(place => @rules.equipment[place].name)
}

// Whether the holds are of just the loads that have a cause, and say why and where each went.
spec fn Fleet.are_holds_right(self, holds: [Hold], traced: Trace) -> Bool {
  (every position in 0..@loads.size {
    if @has_cause(LoadId(position), traced) {
      holds.any(hold => hold.load == @loads.key_at(position))
    }
  })
    and every hold in holds {
      @loads.position(hold.load) is some(position)
        and @has_cause(LoadId(position), traced)
        and @is_explained_by(LoadId(position), hold.causes, traced)
        and @is_located_by(LoadId(position), hold)
    }
}

// Fails if `now` is before the latest entry, since a fleet can't be wound back.
pub fn Fleet.status(self, now: Moment) -> Status {
  claim fails == (@latest is some(latest) and now < latest)
  claim if succeeds {
    result.totals.loaded == result.totals.delivered + result.totals.discarded + result.totals.aboard
  }

  claim if succeeds {
    result.totals.loaded == @ledger.loaded
      and result.totals.delivered == @ledger.delivered
      and result.totals.discarded == @ledger.discarded
  }

  claim if succeeds {
    result.equipment.size == @vessels.size and every id, listed in result.equipment {
      listed.name == @rules.equipment[id].name
        and listed.kind == @rules.equipment[id].kind
        and listed.liters == @ledger.aboard[id]
        and listed.seal == @vessels[id].seal?.number
        and (listed.contaminant is not none) == @is_contaminated(id)
    }
  }

  // What's proved of the trace and of the advice holds of what's returned.
  claim if succeeds {
    @are_holds_right(result.holds, trace.follow(@contacts, @failed))
  }

  claim if succeeds {
    found = trace.follow(@contacts, @failed)
    every id in 0..@vessels.size {
      result.equipment[id].advice == Product.all.map(product => @advice(id, product, found, now))
    }
  }

  @check_order(now)
  traced = trace.follow(@contacts, @failed)
  equipment = List.filled_by(@vessels.size, id => @equipment_status(id, traced, now))
  Status { at: now, equipment, holds: @holds(traced), totals: @totals() }
}

fn Fleet.equipment_status(self, id: EquipmentId, traced: Trace, now: Moment) -> EquipmentStatus {
  EquipmentStatus {
    name: @name_of(id),
    kind: @rules.equipment[id].kind,
    liters: @ledger.aboard[id],
    loads: @vessels[id].contents.loads.map(load => @load_name(load)),
    seal: @vessels[id].seal?.number,
    contaminant: traced.suspects.get(id).map(origins => @contaminant(origins.key_at(0))),
    advice: Product.all.map(product => @advice(id, product, traced, now)),
  }
}

// Whether a wash that's started now would end any contamination, and leave the surface fit.
spec fn Fleet.is_cured_by(
  self,
  id: EquipmentId,
  product: Product,
  traced: Trace,
  strength: Int,
  now: Moment,
) -> Bool {
  @vessels[id].surface.is_cured_by(@rules, product, strength, now)
    and if traced.suspects.has(id) { strength >= @rules.after_failure }
}

fn Fleet.advice(self, id: EquipmentId, product: Product, traced: Trace, now: Moment) -> Advice {
  spec vessel = @vessels[id]
  spec is_clean = not traced.suspects.has(id) and vessel.surface.is_fit(@rules, product, now, false)

  // No load is sent into equipment that's contaminated or unfit, or on top of a held load or
  // another product. All other equipment may be used.
  claim result.product == product and (result.wash is none) == is_clean
  claim result.may_carry()
    == (is_clean
      and (vessel.contents.loads.is_empty()
        or ((every aboard in vessel.contents.products { aboard == product })
          and every load in vessel.contents.loads { not @has_cause(load, traced) })))

  // The wash makes the equipment fit if it's started now, and no weaker one would.
  claim if result.wash is some(wash) {
    any strength in 1..=@rules.washes.size {
      wash.name == @rules.washes[strength - 1].name
        and @is_cured_by(id, product, traced, strength, now)
        and every weaker in 1..strength { not @is_cured_by(id, product, traced, weaker, now) }
    }
  }

  contents = @vessels[id].contents
  var need = @vessels[id].surface.need(@rules, product, now)
  if traced.suspects.has(id) and (need?.wash else rules.no_wash) <= @rules.after_failure {
    need = Need { wash: @rules.after_failure, reason: :contaminated }
  }

  cure = need.map(least => @vessels[id].surface.cure(@rules, product, least, now))
  may_top_up = need is none
    and contents.products.all(aboard => aboard == product)
    and contents.loads.all(load => @causes(load, traced).is_empty())
  Advice {
    product,
    must_empty: not contents.loads.is_empty() and not may_top_up,
    wash: cure.map(needed => @required_wash(needed)),
  }
}

fn Fleet.required_wash(self, need: Need) -> RequiredWash {
  RequiredWash { name: @rules.wash(need.wash).name, reason: need.reason }
}

fn Fleet.holds(self, traced: Trace) -> List<Hold> {
  claim @are_holds_right(result, traced)

  var holds = List<Hold>()
  for position in 0..@loads.size {
    id = LoadId(position)
    causes = @causes(id, traced)
    if causes.is_empty() { continue }

    aboard = @compartments_with(id)
    LoadRecord { product, deliveries, .. } = @loads.value_at(position)
    holds.push(Hold { load: @load_name(id), product, causes, aboard, deliveries })
  }

  holds
}

fn Fleet.compartments_with(self, load: LoadId) -> List<Text> {
  claim result
    == range_list(0, @vessels.size)
      .filter(place => @vessels[place].contents.loads.has(load))
      .map(place => @rules.equipment[place].name)

  var names = List<Text>()
  for place, vessel in @vessels {
    if vessel.contents.loads.has(load) { names.push(@name_of(place)) }
  }

  names
}

// Why a load is held. The list is empty if it isn't.
fn Fleet.causes(self, id: LoadId, traced: Trace) -> List<Cause> {
  claim result.is_empty() == not @has_cause(id, traced)
  claim @is_explained_by(id, result, traced)

  var causes = List<Cause>()
  if @failed.has(id) { causes.push(:failed_lab_test) }

  if traced.exposures.get(id) is some(exposures) {
    var named = Set.of([Origin.failed_load(id)])
    for exposure in exposures {
      for origin in exposure.origins {
        if named.add(origin) {
          causes.push(:exposed(@contaminant(origin), @name_of(exposure.place), exposure.at))
        }
      }
    }
  }

  for breach in @loads.value_at(Int(id)).breaches.keys().sorted() {
    causes.push(:breach(@breaches[breach]))
  }

  causes
}

fn Fleet.contaminant(self, origin: Origin) -> Contaminant {
  match origin {
    :failed_load(id) => :failed_load(@load_name(id))
    :broken_seal(id, _) => :broken_seal(@name_of(id))
  }
}

fn Fleet.name_of(self, id: EquipmentId) -> Text { @rules.equipment[id].name }

fn Fleet.load_name(self, id: LoadId) -> Text { @loads.key_at(Int(id)) }
