// What a fleet tells the dispatcher.
part of fleet

pub data Status { at: Moment, holds: List<Hold>, totals: Totals }

pub data Hold {
  load: Text,
  product: Product,
  causes: List<Cause>,
  aboard: List<Text>,  // the compartments that have some of it now
  deliveries: List<Delivered>,
}

pub data Delivered { customer: Text, at: Moment }

pub type Cause = failed_lab_test | exposed(contaminant: Contaminant, equipment: Text?, at: Moment)

pub type Contaminant = failed_load(Text) | broken_seal(Text)

// Fails if `now` is before the latest entry, since a fleet can't be wound back.
pub fn Fleet.status(self, now: Moment) -> Status {
  claim if succeeds {
    result.totals.loaded == result.totals.delivered + result.totals.discarded + result.totals.aboard
  }

  @check_order(now)
  traced = trace.follow(@contacts, @failed)
  Status { at: now, holds: @holds(traced), totals: @totals() }
}

fn Fleet.holds(self, traced: Trace) -> List<Hold> {
  var holds = List<Hold>()
  for position in 0..@loads.size {
    id = LoadId(position)
    causes = @causes(id, traced)
    if causes.is_empty() { continue }

    var aboard = List<Text>()
    for place, vessel in @vessels {
      if vessel.contents.loads.has(id) { aboard.push(@name_of(place)) }
    }

    LoadRecord { product, deliveries, .. } = @loads.value_at(position)
    holds.push(Hold { load: @load_name(id), product, causes, aboard, deliveries })
  }

  holds
}

// Why a load is held. The list is empty if it isn't.
fn Fleet.causes(self, id: LoadId, traced: Trace) -> List<Cause> {
  claim if @failed.has(id) or traced.exposures.has(id) { not result.is_empty() }

  var causes = List<Cause>()
  if @failed.has(id) {
    causes.push(:failed_lab_test)
  } else if traced.exposures.get(id) is some(exposure) {
    equipment = exposure.place.map(place => @name_of(place))
    causes.push(:exposed(@contaminant(exposure.origin), equipment, exposure.at))
  }

  causes
}

fn Fleet.contaminant(self, origin: trace.Origin) -> Contaminant {
  match origin {
    :failed_load(id) => :failed_load(@load_name(id))
    :broken_seal(id) => :broken_seal(@name_of(id))
  }
}

fn Fleet.name_of(self, id: EquipmentId) -> Text { @rules.equipment[id].name }

fn Fleet.load_name(self, id: LoadId) -> Text { @loads.key_at(Int(id)) }
