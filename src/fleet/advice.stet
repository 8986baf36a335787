// Whether equipment may carry a product, and what has to be done first.
part of fleet

fn Fleet.advice(self, id: EquipmentId, product: Product, traced: Trace, now: Moment) -> Advice {
  spec vessel = @vessels[id]
  spec is_clean =
    not traced.contamination.has(id) and vessel.surface.is_fit(@rules, product, now, false)

  // No load is sent into equipment that's contaminated or unfit, or on top of another product or
  // a load with a cause, even a released one. All other equipment may be used.
  claim result.product == product and (result.wash is none) == is_clean
  claim if @is_traced_by(traced) {
    result.may_carry()
      == (is_clean
        and (vessel.contents.loads.is_empty()
          or ((every aboard in vessel.contents.products { aboard == product })
            and every load in vessel.contents.loads { not @has_cause(load) })))
  }

  // The wash makes the equipment fit if it's started now, and no weaker one would.
  claim if result.wash is some(wash) {
    any strength in 1..=@rules.washes.size {
      wash.name == @rules.washes[strength - 1].name
        and @is_cured_by(id, product, traced, strength, now)
        and every weaker in 1..strength { not @is_cured_by(id, product, traced, weaker, now) }
    }
  }

  contents = @vessels[id].contents
  var need = @vessels[id].surface.need(@rules, product, now)
  if traced.contamination.has(id) and (need?.wash else rules.no_wash) <= @rules.after_failure {
    need = Need { wash: @rules.after_failure, reason: :contaminated }
  }

  cure = need.map(least => @vessels[id].surface.cure(@rules, product, least, now))
  may_top_up = need is none
    and contents.products.all(aboard => aboard == product)
    and not contents.loads.any(load => @is_suspect_load(load, traced))
  Advice {
    product,
    must_empty: not contents.loads.is_empty() and not may_top_up,
    wash: cure.map(needed => @required_wash(needed)),
  }
}

fn Fleet.required_wash(self, need: Need) -> RequiredWash {
  RequiredWash { name: @rules.wash(need.wash).name, reason: need.reason }
}
