// The arithmetic of one review: from two index figures to a new rent.
import ./units { Figure, Limit, Percent, Pounds, Rent, as_percent, divide_to_nearest, whole }

// How finely the index's change is rounded. `step` is in a Percent's units.
pub table Precision | label: Str           | step: Int {
  one_place         | "one decimal place"  | 100_000
  two_places        | "two decimal places" | 10_000
  six_places        | "six decimal places" | 1
}

claim Precision.one_place.step * 1000 == whole and Precision.two_places.step * 10_000 == whole
claim Precision.six_places.step * 100_000_000 == whole

// What a new rent is rounded to. Either way, it's worked out to the penny first.
pub table Rounding | label: Str {
  penny            | "To the penny"
  pound            | "In whole pounds"
}

// With no floor, the rent falls when the index does.
pub data Clause {
  floor: Limit? = none,
  cap: Limit? = none,
  carries_excess: Bool = false,
  precision: Precision = :six_places,
  rounding: Rounding = :penny,
}

// Every number in a review's arithmetic, in the order that they're worked out.
pub data Sum {
  old_rent: Rent,
  // The last rent to have taken effect. It's the old rent, unless that was never charged.
  rent_due: Rent,
  base: Figure,
  latest: Figure,
  change: Percent,
  brought_forward: Percent,
  rate: Percent,
  carried_forward: Percent,
  // The rent before any rounding to pounds, which may bring it back into a Rent's range.
  penny_rent: Pounds,
  // This is what the lease allows. The new rent is the same, unless its notice named less.
  full_rent: Rent,
  noticed_rent: Rent?,
  new_rent: Rent,
}

pub fn Sum.wanted(self) -> Percent { @change + @brought_forward }

pub fn Sum.is_rise(self) -> Bool { @new_rent > @rent_due }

pub fn Sum.is_held(self) -> Bool { @new_rent < @full_rent }

// The cap as a tenant would check it: in whole pence, with nothing rounded.
pub spec fn is_within_cap(before: Pounds, after: Pounds, cap: Limit?) -> Bool {
  if cap is some(limit) {
    (after.units - before.units) * 10_000 <= before.units * limit.units
  } else {
    true
  }
}

// The quotient to the nearest whole number, where a half goes away from zero.
spec fn is_nearest(quotient: Int, dividend: Int, divisor: Int) -> Bool {
  twice_error = 2 * (quotient * divisor - dividend)
  if dividend < 0 { -divisor <= twice_error < divisor } else { -divisor < twice_error <= divisor }
}

// The change is (latest − base) ÷ base, to the lease's number of decimal places.
spec fn has_index_change(clause: Clause, sum: Sum) -> Bool {
  step = clause.precision.step
  sum.change.units % step == 0
    and is_nearest(
      sum.change.units / step,
      (sum.latest.units - sum.base.units) * whole,
      sum.base.units * step,
    )
}

// The rate is the change plus what was brought forward, lifted to the minimum and held to the cap.
spec fn has_limited_rate(clause: Clause, sum: Sum) -> Bool {
  wanted = sum.change.units + sum.brought_forward.units
  lifted = if clause.floor is some(floor) { max(wanted, floor.units * 10_000) } else { wanted }
  sum.rate.units == if clause.cap is some(cap) { min(lifted, cap.units * 10_000) } else { lifted }
}

// The rise is to the nearest penny, or a penny less where that would break the cap.
spec fn has_rounded_rise(clause: Clause, sum: Sum) -> Bool {
  rise = sum.penny_rent.units - sum.old_rent.units
  exact = sum.old_rent.units * sum.rate.units
  is_within_cap(sum.old_rent, sum.penny_rent, clause.cap)
    and (is_nearest(rise, exact, whole)
      or (is_nearest(rise + 1, exact, whole)
        and clause.cap is some(cap)
        and (rise + 1) * 10_000 > sum.old_rent.units * cap.units))
}

// In whole pounds, the lease allows the nearest pound, where 50p goes up, or the pound below if the
// cap needs it. The old rent stays if nothing changed, or if that pound is on its other side.
spec fn has_rounded_rent(clause: Clause, sum: Sum) -> Bool {
  (before, exact, allowed) = (sum.old_rent.units, sum.penny_rent.units, sum.full_rent.units)
  if clause.rounding is :penny or exact == before { return allowed == exact }
  below = exact - exact % 100
  nearest = if exact % 100 >= 50 { below + 100 } else { below }
  if exact < before { return allowed == min(before, nearest) }
  breaks_cap = clause.cap is some(cap) and (nearest - before) * 10_000 > before * cap.units
  allowed == max(before, if breaks_cap { below } else { nearest })
}

// What's carried forward is exactly what the cap held back, and only if the lease says so.
spec fn has_excess(clause: Clause, sum: Sum) -> Bool {
  held_back = max(0, sum.change.units + sum.brought_forward.units - sum.rate.units)
  sum.carried_forward.units == if clause.carries_excess { held_back } else { 0 }
}

// A rise stops at the rent that its notice named. A notice never makes the rent due fall.
spec fn keeps_to_notice(sum: Sum) -> Bool {
  if sum.noticed_rent is some(noticed) and sum.full_rent > max(noticed, sum.rent_due) {
    sum.new_rent == max(noticed, sum.rent_due)
  } else {
    sum.new_rent == sum.full_rent
  }
}

// Given the old rent, the rent due, the two figures, what was brought forward and the notice's
// rent, only one sum follows a clause.
pub spec fn follows(clause: Clause, sum: Sum) -> Bool {
  has_index_change(clause, sum)
    and has_limited_rate(clause, sum)
    and has_rounded_rise(clause, sum)
    and has_rounded_rent(clause, sum)
    and has_excess(clause, sum)
    and keeps_to_notice(sum)
}

pub spec fn is_whole_pounds(amount: Pounds) -> Bool { amount.units % 100 == 0 }

// From the same figures, a lower rent never comes out above a higher one. In whole pounds, that
// needs the higher to have no pence: a fall of a penny would lose them all, while the lower rent
// might not fall, and keep its own.
pub proof fn lower_rent_stays_lower(clause: Clause, lower: Sum, higher: Sum) {
  require follows(clause, lower) and follows(clause, higher) and lower.old_rent <= higher.old_rent
  require lower.base == higher.base and lower.latest == higher.latest
  require lower.brought_forward == higher.brought_forward
  require clause.rounding is :penny
    or is_whole_pounds(higher.old_rent)
    or lower.old_rent == higher.old_rent

  claim lower.full_rent <= higher.full_rent and lower.carried_forward == higher.carried_forward
  claim if lower.old_rent == higher.old_rent { lower.full_rent == higher.full_rent }

  prove lower.change == higher.change

  // No fall is more than the whole rent, so it can't swap the two.
  prove lower.rate.units > -whole
}

// Returns none if the new rent would be more or less than a Rent can be. The rent due is the old
// rent, unless another is given.
pub fn Clause.work_out(
  self,
  old_rent: Rent,
  base: Figure,
  latest: Figure,
  brought_forward: Percent,
  noticed_rent: Rent? = none,
  rent_due: Rent? = none,
) -> Sum? {
  spec given = (old_rent, rent_due else old_rent, base, latest, brought_forward, noticed_rent)

  claim if result is some(sum) { follows(self, sum) }
  claim if result is some(sum) {
    (sum.old_rent, sum.rent_due, sum.base, sum.latest, sum.brought_forward, sum.noticed_rent)
      == given
  }

  // Nothing is refused that has an answer.
  claim every sum: Sum {
    if follows(self, sum)
        and (
          sum.old_rent,
          sum.rent_due,
          sum.base,
          sum.latest,
          sum.brought_forward,
          sum.noticed_rent,
        ) == given {
      result == sum
    }
  }

  // The tenant never pays more than the cap, or a rise that nothing in the lease asks for.
  claim if result is some(sum) { is_within_cap(old_rent, sum.new_rent, @cap) }
  claim if result is some(sum) and sum.new_rent > old_rent {
    latest > base or brought_forward > 0 or (@floor else 0) > 0
  }

  // The landlord is never a whole penny short of the minimum, or a whole pound if rents are in
  // pounds, unless the cap is lower still, or she gave notice of less.
  claim if result is some(sum) and @floor is some(floor) {
    least = min(floor, @cap else floor)
    margin = if @rounding is :pound { 100 } else { 1 }
    sum.new_rent >= min(old_rent, sum.rent_due)
      and ((sum.new_rent.units - old_rent.units + margin) * 10_000 > old_rent.units * least.units
        or (noticed_rent is some(noticed) and sum.new_rent >= noticed))
  }

  change = index_change(base, latest, @precision)
  wanted = change + brought_forward
  rate = @limit(wanted)
  carried_forward: Percent = if @carries_excess and wanted > rate { wanted - rate } else { 0 }
  penny_rent = old_rent + @rise_in_pounds(old_rent, rate)
  full_rent = try Rent.of(@rounded(old_rent, penny_rent))
  due = rent_due else old_rent
  new_rent = min(full_rent, max(due, noticed_rent else full_rent))
  Sum {
    old_rent,
    rent_due: due,
    base,
    latest,
    change,
    brought_forward,
    rate,
    carried_forward,
    penny_rent,
    full_rent,
    noticed_rent,
    new_rent,
  }
}

fn index_change(base: Figure, latest: Figure, precision: Precision) -> Percent {
  // It's within half a step of the exact change.
  spec error = result.units * base.units - (latest.units - base.units) * whole
  claim -base.units * precision.step <= 2 * error <= base.units * precision.step

  steps = divide_to_nearest((latest.units - base.units) * whole, base.units * precision.step)
  Percent.units(Int(steps) * precision.step)
}

// The cap is applied last, so it holds even against a floor that's above it.
fn Clause.limit(self, wanted: Percent) -> Percent {
  var rate = wanted
  if @floor is some(floor) { rate = max(rate, as_percent(floor)) }
  if @cap is some(cap) { rate = min(rate, as_percent(cap)) }
  rate
}

// Rounding up to the nearest penny could break the cap, and then the rise is rounded down.
fn Clause.rise_in_pounds(self, rent: Rent, rate: Percent) -> Pounds {
  nearest = share_to_nearest_penny(rent, rate)
  min(nearest, @largest_rise(rent) else nearest)
}

fn Clause.largest_rise(self, rent: Rent) -> Pounds? {
  @cap.map(cap => Pounds.units(rent.units * cap.units / 10_000))
}

// Rounding up to the nearest pound could break the cap too. Nor may it reverse the change.
fn Clause.rounded(self, old_rent: Rent, penny_rent: Pounds) -> Pounds {
  if @rounding is :penny or penny_rent == old_rent { return penny_rent }
  nearest = nearest_pound(penny_rent)
  if penny_rent < old_rent { return min(old_rent, nearest) }
  breaks_cap = @largest_rise(old_rent) is some(largest) and nearest - old_rent > largest
  max(old_rent, if breaks_cap { nearest - 1 } else { nearest })
}

pub fn nearest_pound(amount: Pounds) -> Pounds {
  Pounds.units(Int(divide_to_nearest(amount.units, 100)) * 100)
}

pub fn share_to_nearest_penny(rent: Rent, rate: Percent) -> Pounds {
  Pounds.units(Int(divide_to_nearest(i128(rent.units) * rate.units, whole)))
}
