// The inside of one compartment, hose or pump: what has been in it, how it has been washed since,
// and so what it's fit for.
import ./rules { Product, Rules, Strength, Wash, no_wash, weakest_wash }

// What earlier loads of one product left. `product` is none for whatever came before the log.
// `washed` is the strongest wash since then that was in date when another load went in.
data Residue { product: Product?, washed: Strength = no_wash }

data FinishedWash { strength: Strength, lapses: Moment }

// What became of the latest wash. Only one that runs in full rinses its chemicals out.
pub type Washing =
  | idle  // It ran in full, or there has been none.
  | running(strength: Strength, wash: Wash, since: Moment)
  | interrupted  // The log has yet to end it, but it can no longer count.
  | abandoned    // The log has ended it, but it didn't run in full.

// Whether the log has started a wash, and has yet to end or abort it.
fn Washing.is_open(self) -> Bool { self is :running(_, _, _) | :interrupted }

pub type Surface {
  residues: List<Residue> = [Residue { product: none }],
  washes_since_load: List<FinishedWash> = [],
  in_date_until: Moment? = none,
  pub readonly washing: Washing = :idle,
}

pub data NotBeingWashed {}

pub type Reason =
  | residue(Product)
  | unknown_history
  | no_wash_in_date
  | wash_not_finished
  | contaminated

// The weakest wash that would make a surface fit, and why it's needed.
pub data Need { wash: Strength, reason: Reason }

pub fn Surface.new() -> Surface { Surface {} }

// Whether the surface may have carried anything, and hasn't been washed.
pub spec fn Surface.is_unknown(self) -> Bool {
  @residues == [Residue { product: none, washed: no_wash }]
    and @washes_since_load.is_empty()
    and @in_date_until is none
    and @washing is :idle
}

// Whether the surface is as dirty as `other` is, whatever wash may be running.
pub spec fn Surface.is_as_dirty_as(self, other: Surface) -> Bool {
  @residues == other.residues
    and @washes_since_load == other.washes_since_load
    and @in_date_until == other.in_date_until
}

// Whether a wash is running, and has run in full by now.
pub spec fn Surface.can_finish_wash(self, now: Moment) -> Bool {
  @washing is :running(_, wash, since) and now - since >= wash.takes
}

// Whether the wash that was running on `before` now counts, until it lapses.
pub spec fn Surface.has_finished_wash(self, before: Surface, now: Moment) -> Bool {
  opaque

  :running(strength, wash, _) = before.washing else return false
  lapses = now + wash.lasts
  @residues == before.residues
    and @washes_since_load
      == before.washes_since_load.filter(earlier => now < earlier.lapses)
        + [FinishedWash { strength, lapses }]
    and @in_date_until == max(before.in_date_until else lapses, lapses)
}

// Whether any wash that was running on `before` is still open, but can no longer count.
pub spec fn Surface.has_interrupted_wash(self, before: Surface) -> Bool {
  @washing == if before.washing is :running(_, _, _) { :interrupted } else { before.washing }
}

// Whether something has gone through since `before`. No earlier wash counts against what it left.
pub spec fn Surface.has_carried(self, before: Surface, now: Moment) -> Bool {
  @has_interrupted_wash(before)
    and @washes_since_load.is_empty()
    and @in_date_until == before.in_date_until
    and @has_kept_residues(before, now)
}

// No residue is forgotten, or counted as washed by a wash that wasn't in date.
spec fn Surface.has_kept_residues(self, before: Surface, now: Moment) -> Bool {
  opaque

  (every was in before.residues { @residues.any(after => after.product == was.product) })
    and every after in @residues {
      after.washed == no_wash
        or before.residues.has(after)
        or before.washes_since_load.any(wash => now < wash.lapses and wash.strength == after.washed)
    }
}

pub spec fn Surface.has_fresh_residue(self, product: Product) -> Bool {
  opaque

  @residues.has(Residue { product, washed: no_wash })
}

// A wash that was still running never finishes, and so clears nothing.
pub fn Surface.start_wash(edit self, strength: Strength, wash: Wash, now: Moment) {
  claim @is_as_dirty_as(old self)
  claim @washing == :running(strength, wash, now)

  @washing = :running(strength, wash, now)
}

pub fn Surface.interrupt_wash(edit self) {
  claim @is_as_dirty_as(old self)
  claim @has_interrupted_wash(old self)

  if @washing is :running(_, _, _) { @washing = :interrupted }
}

pub fn Surface.abort_wash(edit self) {
  claim @is_as_dirty_as(old self)
  claim fails == (old @washing is :idle | :abandoned)
  claim @washing == if fails { old @washing } else { :abandoned }

  if not @washing.is_open() { fail NotBeingWashed {} }
  @washing = :abandoned
}

// Returns the strength of the wash that finished, or `no_wash` if it was interrupted or too short.
pub fn Surface.end_wash(edit self, now: Moment) -> Strength {
  spec ran_in_full = (old self).can_finish_wash(now)

  claim fails == (old @washing is :idle | :abandoned)
  claim @washing == if fails { old @washing } else if ran_in_full { :idle } else { :abandoned }
  claim if not ran_in_full { @is_as_dirty_as(old self) and (fails or result == no_wash) }
  claim if ran_in_full {
    succeeds and old @washing is :running(strength, _, _) and result == strength
  }

  claim @residues == old @residues
  claim if ran_in_full { @has_finished_wash(old self, now) }

  if not @washing.is_open() { fail NotBeingWashed {} }
  :running(strength, wash, since) = replace(edit @washing, :abandoned) else return no_wash
  if now - since < wash.takes { return no_wash }

  lapses = now + wash.lasts
  @washes_since_load.retain(earlier => now < earlier.lapses)
  @washes_since_load.push(FinishedWash { strength, lapses })
  @in_date_until = max(@in_date_until else lapses, lapses)
  @washing = :idle
  strength
}

// Records that a product went in or through, whether or not the surface was fit for it.
pub fn Surface.carry(edit self, product: Product, now: Moment) {
  claim @has_fresh_residue(product) and @has_carried(old self, now)
  claim every other: Product {
    if (old self).has_fresh_residue(other) and old @washes_since_load.is_empty() {
      @has_fresh_residue(other)
    }
  }

  // A load can go through again whatever it was fit for.
  claim every given: Rules {
    if (old self).is_fit(given, product, now, true) { @is_fit(given, product, now, true) }
  }

  strongest = @strongest_fresh_wash(now)
  for edit residue in @residues { residue.washed = max(residue.washed, strongest) }
  @residues.retain(residue => residue.product != product)
  @residues.push(Residue { product })
  @washes_since_load.clear()
  @interrupt_wash()
}

// The same, for a blend of products.
pub fn Surface.carry_all(edit self, products: Set<Product>, now: Moment) {
  claim if not products.is_empty() { @has_carried(old self, now) }
  claim every product in products { @has_fresh_residue(product) }
  claim every given: Rules {
    every product in products {
      if products.size == 1 and (old self).is_fit(given, product, now, true) {
        @is_fit(given, product, now, true)
      }
    }
  }

  for product in products {
    invariant if _rest.size() == products.size {
      self == old self
    } else {
      @has_carried(old self, now)
    }

    @carry(product, now)
  }
}

fn Surface.strongest_fresh_wash(self, now: Moment) -> Strength {
  claim every wash in @washes_since_load {
    if now < wash.lapses { wash.strength <= result }
  }

  claim result == no_wash
    or any wash in @washes_since_load { now < wash.lapses and wash.strength == result }

  var strongest = no_wash
  for wash in @washes_since_load {
    if now < wash.lapses { strongest = max(strongest, wash.strength) }
  }

  strongest
}

// The wash that has yet to come between a residue and a load of this product.
spec fn Surface.owed(self, rules: Rules, residue: Residue, product: Product, now: Moment) -> Int {
  required = rules.separation(residue.product, product)
  is_separated = required <= residue.washed
    or any wash in @washes_since_load { required <= wash.strength and now < wash.lapses }
  if is_separated { no_wash } else { required }
}

pub spec fn Surface.is_fit(
  self,
  rules: Rules,
  product: Product,
  now: Moment,
  is_same_load: Bool,
) -> Bool {
  opaque

  @washing is :idle
    and (@in_date_until is some(until) and now < until)
    and every residue in @residues {
      (is_same_load and residue.product == product)
        or @owed(rules, residue, product, now) == no_wash
    }
}

// Whether a wash that's started now would leave no wash owed when it ends.
pub spec fn Surface.is_cured_by(
  self,
  rules: Rules,
  product: Product,
  strength: Int,
  now: Moment,
) -> Bool {
  rules.washes.get(strength - 1) is some(wash)
    and every residue in @residues { @owed(rules, residue, product, now + wash.takes) <= strength }
}

// Returns none if the surface is fit for the product. `is_same_load` says that the load is the one
// that was in it last, which the table doesn't ask to be separated from itself.
pub fn Surface.need(
  self,
  rules: Rules,
  product: Product,
  now: Moment,
  is_same_load: Bool = false,
) -> Need? {
  claim (result is none) == @is_fit(rules, product, now, is_same_load)
  claim if result is some(need) { weakest_wash <= need.wash <= rules.washes.size }
  claim if not is_same_load and result is some(need) {
    (every residue in @residues { @owed(rules, residue, product, now) <= need.wash })
      and (need.wash == weakest_wash
        or any residue in @residues { @owed(rules, residue, product, now) == need.wash })
  }

  fresh = @strongest_fresh_wash(now)
  var strongest = no_wash, reason = Reason.unknown_history
  for residue in @residues {
    if is_same_load and residue.product == product { continue }
    required = rules.separation(residue.product, product)
    if required > max(residue.washed, fresh) and required > strongest {
      strongest = required
      reason = if residue.product is some(known) { :residue(known) } else { :unknown_history }
    }
  }

  if strongest != no_wash { return Need { wash: strongest, reason } }
  if @washing is not :idle {
    return Need { wash: weakest_wash, reason: :wash_not_finished }
  }

  if @in_date_until is some(until) and now < until { return none }
  Need { wash: weakest_wash, reason: :no_wash_in_date }
}

// A wash takes time, and an earlier one may lapse while it runs. Returns the weakest wash, from
// `least` up, that would make the surface fit if it were started now.
pub fn Surface.cure(self, rules: Rules, product: Product, least: Need, now: Moment) -> Need {
  require weakest_wash <= least.wash <= rules.washes.size

  claim least.wash <= result.wash <= rules.washes.size
  claim @is_cured_by(rules, product, result.wash, now)
  claim every weaker in least.wash..result.wash { not @is_cured_by(rules, product, weaker, now) }

  var tried = least
  loop {
    at_end = @need(rules, product, now + rules.wash(tried.wash).takes) else return tried
    if at_end.wash <= tried.wash { return tried }
    tried = Need { wash: tried.wash + 1, reason: at_end.reason }
  }
}

// The three proofs below never run, and nothing calls them. Each checks something of its own.

// Running a wash makes a surface fit just if `is_cured_by` says that it would. That's the wash
// that a status advises, started at once and run for just the time that it takes.
pub fn cure_is_right(
  take surface: Surface,
  rules: Rules,
  product: Product,
  tried: Strength,
  start: Moment,
  end: Moment,
) -> Bool {
  require weakest_wash <= tried <= rules.washes.size
  require end - start == rules.wash(tried).takes, end == start + rules.wash(tried).takes
  require end < end + rules.wash(tried).lasts

  claim succeeds and result == (old surface).is_cured_by(rules, product, tried, start)

  surface.start_wash(tried, rules.wash(tried), start)
  _ = surface.end_wash(end)
  surface.need(rules, product, end) is none
}

// Once a wash has run in full, a surface that needed one is fit if that wash was as strong as the
// one that it needed, and not otherwise. Unlike `cure_is_right`, this covers a wash that ends late,
// and it judges the wash that `need` names, which is the one that a hold says was skipped.
pub fn needed_wash_is_right(
  take surface: Surface,
  rules: Rules,
  product: Product,
  tried: Strength,
  start: Moment,
  end: Moment,
) -> Bool {
  require weakest_wash <= tried <= rules.washes.size
  require end - start >= rules.wash(tried).takes, end < end + rules.wash(tried).lasts

  claim succeeds and result

  need = surface.need(rules, product, end) else return true
  surface.start_wash(tried, rules.wash(tried), start)
  _ = surface.end_wash(end)

  (surface.need(rules, product, end) is none) == (tried >= need.wash)
}

// A product's own fresh residue makes a surface unfit for another load of it, if the table says so.
// Other claims say that a pumping leaves a fresh residue. Only this one ties that to being unfit,
// so without it `has_fresh_residue` could be too weak and they'd all still hold.
pub proof fn fresh_residue_counts(surface: Surface, before: Surface, rules: Rules, now: Moment) {
  claim every product: Product {
    if surface.has_carried(before, now)
        and surface.has_fresh_residue(product)
        and surface.is_fit(rules, product, now, false) {
      rules.lets_repeat(product)
    }
  }
}
