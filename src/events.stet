// What the log can say. Equipment and washes go by their names in the rules.
import ./rules { Product }

pub data Entry { at: Moment, event: Event }

pub type Event =
  | load(Load)
  | transfer(Transfer)
  | deliver(Delivery)
  | discard(Discard)
  | start_wash(equipment: Text, wash: Text)
  | end_wash(equipment: Text)
  | abort_wash(equipment: Text)
  | seal(equipment: Text, number: Text)
  | check_seal(equipment: Text, found: Text?)  // none if the seal is broken or missing
  | lab(load: Text, result: LabResult)
  | release(load: Text, by: Text)

// `overturned` withdraws the earliest of the load's failed results that still stands.
pub type LabResult = passed | failed | overturned

pub type Volume = Int where it > 0  // in liters

// In each of these, `via` names the pumps and hoses that were used, in any order.
pub data Load { name: Text, product: Product, liters: Volume, into: Text, via: List<Text> = [] }
pub data Transfer { liters: Volume, source: Text, into: Text, via: List<Text> = [] }
pub data Discard { liters: Volume, source: Text, via: List<Text> = [] }

pub data Delivery {
  liters: Volume,
  source: Text,
  customer: Text,
  via: List<Text> = [],
  is_last: Bool = false,  // it emptied the compartment, and `liters` is the plant's reading
}

// For claims: how much an event pumps, out of which compartment, into which, and through what.
pub spec fn Event.liters(self) -> Int {
  match self {
    :load(load) => load.liters
    :transfer(transfer) => transfer.liters
    :deliver(delivery) => delivery.liters
    :discard(discard) => discard.liters
    else => 0
  }
}

pub spec fn Event.source(self) -> Text? {
  match self {
    :transfer(transfer) => transfer.source
    :deliver(delivery) => delivery.source
    :discard(discard) => discard.source
    else => none
  }
}

pub spec fn Event.into(self) -> Text? {
  match self {
    :load(load) => load.into
    :transfer(transfer) => transfer.into
    else => none
  }
}

pub spec fn Event.via(self) -> [Text] {
  match self {
    :load(load) => load.via
    :transfer(transfer) => transfer.via
    :deliver(delivery) => delivery.via
    :discard(discard) => discard.via
    else => []
  }
}

pub spec fn Event.wets(self, name: Text) -> Bool { @via().has(name) or @into() == name }

// Why an entry isn't recorded. Either it can't have happened, or taking it wouldn't be safe, as
// with a late check of a seal or the release of a failed load.
pub type Refusal =
  | out_of_order(latest: Moment)
  | unknown_equipment(Text)
  | unknown_wash(Text)
  | unknown_load(Text)
  | not_a_compartment(Text)
  | not_a_pump_or_hose(Text)
  | into_itself(Text)
  | spent_name(Text)
  | other_product(load: Text, was: Product)
  | not_enough(compartment: Text, aboard: Int)
  | reading_far_off(compartment: Text, aboard: Int, reading: Int)
  | too_many_liters
  | not_empty(compartment: Text, aboard: Int)
  | not_being_washed(Text)
  | seal_pumped_off(Text)
  | no_standing_failure(Text)
  | failed_and_aboard(Text)
  | blended_with_failure(load: Text, failed: Text)

pub Refusal is Shown {
  fn text(self) -> Text {
    match self {
      :out_of_order(latest) => "this is earlier than the entry before it, at {latest}"
      :unknown_equipment(name) => "the rules list no equipment named {name}"
      :unknown_wash(name) => "the rules list no wash named {name}"
      :unknown_load(name) => "nothing named {name} has been loaded"
      :not_a_compartment(name) => "{name} isn't a compartment"
      :not_a_pump_or_hose(name) => "{name} isn't a pump or a hose"
      :into_itself(name) => "{name} can't be pumped into itself"
      :spent_name(name) =>
        "some of {name} has been delivered or none is left aboard, so a new load needs a new name"
      :other_product(load, was) => "{load} is already a load of {was.name}"
      :not_enough(name, aboard) => "{name} holds only {aboard} L"
      :reading_far_off(name, aboard, reading) =>
        "a reading of {reading} L isn't within 1% of the {aboard} L that {name} holds"
      :too_many_liters => "that's more liters than can be counted"
      :not_empty(name, aboard) => "{name} can't be washed with {aboard} L aboard"
      :not_being_washed(name) => "no wash of {name} has been started"
      :seal_pumped_off(name) => "a pumping has taken the seal off {name}, so log this check before that pumping or, if the seal stayed on, log the seal again after it"
      :no_standing_failure(name) => "{name} has no failed result to overturn"
      :failed_and_aboard(name) =>
        "{name} failed its lab test, so it can't be released while any is aboard"
      :blended_with_failure(load, failed) =>
        "{load} can't be released while any of it is blended with failed load {failed}"
    }
  }
}
