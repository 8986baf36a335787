// Putting seals on and checking them.
part of fleet

type Seal =
  | absent
  | on(number: Text, is_checked: Bool)  // Whether a check has found it intact since it was put on.
  | pumped_off  // A pumping took it off, and there has been no new seal or start of a wash since.

fn Seal.number(self) -> Text? {
  if self is :on(number, _) { number } else { none }
}

fn Seal.note_pumping(edit self) {
  if self is :on(_, _) { self = :pumped_off }
}

// If nobody checked the old seal, then a new one may be hiding an opened hatch.
fn Fleet.seal(edit self, equipment: Str, number: Text, at: Moment) {
  claim @has_handled(old self, :seal(equipment, number), at, succeeds)

  id = @find(equipment)
  if @vessels[id].seal is :on(earlier, is_checked) {
    if earlier == number { return }
    if not is_checked { @note_broken_seal(id, at) }
  }

  @vessels[id].seal = :on(number, is_checked: false)
}

// A seal that the log doesn't know of is as bad as a broken one, since anyone may have put it on.
fn Fleet.check_seal(edit self, equipment: Str, found: Text?, at: Moment) {
  claim @has_handled(old self, :check_seal(equipment, found), at, succeeds)

  id = @find(equipment)
  match @vessels[id].seal {
    :on(number, _) if found == number => @vessels[id].seal = :on(number, is_checked: true)
    :on(_, _) | :absent => @note_broken_seal(id, at)

    // The log can't tell whether this was seen before the pumping, over liquid that has since gone.
    :pumped_off => fail Refusal.seal_pumped_off(equipment)
  }
}

fn Fleet.note_broken_seal(edit self, id: EquipmentId, at: Moment) {
  @vessels[id].seal = :absent
  @vessels[id].surface.interrupt_wash()
  loads = @vessels[id].contents.loads.keys()
  @contacts.push(:seal_broken(BrokenSeal { at, equipment: id, loads }))
}
