const hose: EquipmentId = 0
const pump: EquipmentId = 1
const failed: Failures = Map.of_pairs([(LoadId(1), Standing { count: 1, latest: 0 })])

// A load is pumped through some equipment.
fn through(load: Size, equipment: [EquipmentId]) -> Contact {
  :pumping(Pumping { at: Moment.epoch(), route: Route { via: equipment }, loads: [LoadId(load)] })
}

// The loads that are exposed if load 1 has failed.
fn exposed(history: [Contact]) -> List<Int> {
  follow(history, failed).exposures.keys().map(id => Int(id))
}

test "a failure reaches later loads, and not earlier ones" {
  expect exposed([through(0, [hose]), through(1, [hose]), through(2, [hose])]) == [2]
}

test "a failure passes from one piece of equipment to the next" {
  history = [through(1, [hose]), through(2, [hose, pump]), through(3, [pump])]
  origins = Set.of([Origin.failed_load(LoadId(1))])
  expect follow(history, failed).exposures[LoadId(3)]
    == [Frozen.of(Exposure { origins, place: pump, at: Moment.epoch(), position: 2 })]
}

test "a wash stops the spread only through what was washed" {
  expect exposed([
    through(1, [hose, pump]),
    :washed_out(hose),
    through(2, [hose]),
    through(3, [pump]),
  ]) == [3]
}

test "a broken seal spreads until it's washed out" {
  seal = BrokenSeal { at: Moment.epoch(), equipment: hose, loads: [] }
  expect exposed([:seal_broken(seal), through(2, [hose]), :washed_out(hose), through(3, [hose])])
    == [2]
}
