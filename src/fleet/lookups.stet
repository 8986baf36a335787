// Finding equipment and loads by their names, and the other way around.
part of fleet

fn Fleet.find(self, name: Str) -> EquipmentId {
  @ids.get(name) else fail Refusal.unknown_equipment(name)
}

fn Fleet.find_compartment(self, name: Str) -> EquipmentId {
  claim succeeds == @is_compartment(name)
  claim if succeeds { @ids.get(name) == result }

  id = @find(name)
  if @rules.equipment[id].kind is not :compartment { fail Refusal.not_a_compartment(name) }
  id
}

fn Fleet.find_pumps_and_hoses(self, names: [Text]) -> List<EquipmentId> {
  claim succeeds == every name in names { @is_pump_or_hose(name) }
  claim if succeeds {
    every id: EquipmentId {
      result.has(id) == (id < @vessels.size and names.has(@rules.equipment[id].name))
    }
  }

  names.map(name => {
    id = @find(name)
    if @rules.equipment[id].kind is :compartment { fail Refusal.not_a_pump_or_hose(name) }
    id
  })
}

fn Fleet.find_load(self, name: Str) -> LoadId {
  LoadId(@loads.position(name) else fail Refusal.unknown_load(name))
}

fn Fleet.name_of(self, id: EquipmentId) -> Text { @rules.equipment[id].name }

fn Fleet.load_name(self, id: LoadId) -> Text { @loads.key_at(Int(id)) }

fn Fleet.has_some_of(self, load: LoadId) -> Bool {
  @vessels.any(vessel => vessel.contents.loads.has(load))
}

fn Fleet.compartments_with(self, load: LoadId) -> List<Text> {
  claim result
    == range_list(0, @vessels.size)
      .filter(place => @vessels[place].contents.loads.has(load))
      .map(place => @rules.equipment[place].name)

  var names = List<Text>()
  for place, vessel in @vessels {
    if vessel.contents.loads.has(load) { names.push(@name_of(place)) }
  }

  names
}
