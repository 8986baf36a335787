// Reads the dispatcher's rules from text. README.md describes the format.
import time
import ./lines { BadLine, Mistake }
import ./rules { Equipment, Kind, Product, Rules, Strength, Wash }

// The rules that have been read so far.
type Draft {
  washes: List<Wash> = [],
  columns: List<Product> = [],
  rows: Map<Product, [Strength; 4]> = Map(),
  after_failure: Strength? = none,
  equipment: Map<Text, Kind> = Map(),
}

pub fn parse(text: Str) -> Rules {
  var draft = Draft {}
  lines.each_line(text, (_, words) => draft.add_line(words))
  draft.finish()
}

pub fn parse_product(word: Str) -> Product {
  Product.from_name(word) else fail BadLine { message: "{word} isn't milk, organic, cream or whey" }
}

fn Draft.add_line(edit self, words: [Str]) {
  match words {
    ["wash", name, "takes", takes, "lasts", lasts] => @add_wash(name, takes, lasts)
    ["wash", ..] => fail BadLine { message: "expected: wash NAME takes DURATION lasts DURATION" }
    ["before", ..] => @set_columns(words[1..])
    ["after", "failure", wash] => @set_after_failure(wash)
    ["after", "failure", ..] => fail BadLine { message: "expected: after failure WASH" }
    ["after", product, ..] => @add_row(parse_product(product), words[2..])
    [first, _, ..] if Kind.from_name(first) is some(kind) => @add_equipment(kind, words[1..])
    else => fail BadLine {
      message: "expected wash, before, after, compartment, hose or pump, and its details",
    }
  }
}

fn Draft.add_wash(edit self, name: Str, takes_word: Str, lasts_word: Str) {
  if name == "-" {
    fail BadLine { message: "- stands for no wash, so it can't name one" }
  }

  if rules.strength_of(@washes, name) is not none {
    fail BadLine { message: "the wash {name} is listed twice" }
  }

  (takes, lasts) = (parse_duration(takes_word), parse_duration(lasts_word))
  if lasts == 0s { fail BadLine { message: "a wash has to last for some time" } }
  @washes.push(Wash { name, takes, lasts })
}

fn parse_duration(word: Str) -> Duration {
  if time.parse_duration(word) is some(duration) and duration >= 0s { return duration }
  fail BadLine { message: "{word} isn't a duration, such as 20m or 24h" }
}

fn Draft.set_columns(edit self, words: [Str]) {
  if not @columns.is_empty() { fail BadLine { message: "the table already has a heading" } }
  columns = words.map(word => parse_product(word))
  if not Product.all.all(product => columns.count(column => column == product) == 1) {
    fail BadLine { message: "the heading has to name milk, organic, cream and whey once each" }
  }

  @columns = columns
}

fn Draft.add_row(edit self, earlier: Product, cells: [Str]) {
  if @columns.is_empty() {
    fail BadLine { message: "the table's `before` line has to come first" }
  }

  if @rows.has(earlier) {
    fail BadLine { message: "there's already a row for {earlier.name}" }
  }

  if cells.size != @columns.size {
    fail BadLine { message: "expected a wash or - for each of the four products" }
  }

  var row: [Strength; 4] = [rules.no_wash; 4]
  for column, cell in cells {
    if cell != "-" { row[Int(@columns[column])] = @strength_of(cell) }
  }

  @rows[earlier] = row
}

fn Draft.set_after_failure(edit self, wash: Str) {
  if @after_failure is not none {
    fail BadLine { message: "there's already a row for failure" }
  }

  @after_failure = @strength_of(wash)
}

fn Draft.strength_of(self, wash: Str) -> Strength {
  rules.strength_of(@washes, wash) else fail BadLine { message: "no wash above is named {wash}" }
}

fn Draft.add_equipment(edit self, kind: Kind, names: [Str]) {
  for name in names {
    if @equipment.has(name) { fail BadLine { message: "{name} is listed twice" } }
    @equipment[name] = kind
  }
}

// A row that's missing is refused, since taking it to mean "no wash" would be unsafe.
fn Draft.finish(self) -> Rules {
  var separations: rules.Separations = [[rules.no_wash; 4]; 4]
  for product in Product.all {
    separations[Int(product)] = @rows.get(product) else fail missing_row(product.name)
  }

  Rules {
    washes: @washes,
    separations,
    after_failure: @after_failure else fail missing_row("failure"),
    equipment: @equipment.map((name, kind) => Equipment { name, kind }),
  }
}

fn missing_row(name: Str) -> Mistake {
  Mistake { line: none, message: "the table has no row `after {name}`" }
}
