// What the dispatcher supplies: the washes, which of them must separate which loads, and the
// equipment.

pub type Product = milk | organic | cream | whey

// A wash's rank, counted from 1 for the weakest. A wash does the job of every weaker one.
pub type Strength = Size

pub const no_wash: Strength = 0
pub const weakest_wash: Strength = 1

// A wash has to run for `takes`, and then stays good for `lasts`.
pub data Wash { name: Text, takes: Duration, lasts: Duration } where takes >= 0s, lasts > 0s

pub type Kind = compartment | hose | pump

pub data Equipment { name: Text, kind: Kind }

// The wash that must come between two loads, by the earlier product and then the later one.
pub type Separations = [[Strength; 4]; 4]

pub data Rules {
  washes: List<Wash>,  // from the weakest to the strongest
  separations: Separations,
  after_failure: Strength,  // the wash that clears a failed load or a broken seal
  equipment: List<Equipment>,
}
  where weakest_wash <= after_failure <= washes.size,
    separations.all(row => row.all(strength => strength <= washes.size)),
    are_distinct(washes.map(wash => wash.name)),
    are_distinct(equipment.map(item => item.name))

fn are_distinct(names: [Text]) -> Bool { Set.of(names).size == names.size }

pub fn Rules.wash(self, strength: Strength) -> read Wash {
  require weakest_wash <= strength <= @washes.size

  @washes[strength - 1]
}

// Whether one load of a product may follow another with no wash.
pub spec fn Rules.lets_repeat(self, product: Product) -> Bool {
  @separations[Int(product)][Int(product)] == no_wash
}

pub fn strength_of(washes: [Wash], name: Str) -> Strength? {
  (try washes.find_where(wash => wash.name == name)) + 1
}

// The wash that must come between two loads. An earlier load that's unknown may have been any
// product, and may have failed.
pub fn Rules.separation(self, earlier: Product?, later: Product) -> Strength {
  claim result <= @washes.size
  claim if earlier is some(known) { result == @separations[Int(known)][Int(later)] }
  claim if earlier is none {
    result >= @after_failure and every row in @separations { result >= row[Int(later)] }
  }

  claim if earlier is none {
    result == @after_failure or any row in @separations { result == row[Int(later)] }
  }

  if earlier is some(known) { return @separations[Int(known)][Int(later)] }

  var strongest = @after_failure
  for row in @separations { strongest = max(strongest, row[Int(later)]) }
  strongest
}
