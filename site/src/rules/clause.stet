// The arithmetic of one review: from two index figures to a new rent.
import ./units { Figure, Limit, Percent, Pounds, Rent, as_percent, divide_to_nearest, whole }

// How finely the index's change is rounded. `step` is in a Percent's units.
pub table Precision | label: Str           | step: Int {
  one_place         | "one decimal place"  | 100_000
  two_places        | "two decimal places" | 10_000
  six_places        | "six decimal places" | 1
}

// With no floor, the rent falls when the index does.
pub data Clause {
  floor: Limit? = none,
  cap: Limit? = none,
  carries_excess: Bool = false,
  precision: Precision = :six_places,
}

// Every number in a review's arithmetic, in the order that they're worked out.
pub data Sum {
  old_rent: Rent,
  base: Figure,
  latest: Figure,
  change: Percent,
  brought_forward: Percent,
  rate: Percent,
  carried_forward: Percent,
  new_rent: Rent,
}

pub fn Sum.wanted(self) -> Percent { @change + @brought_forward }

pub fn Sum.is_rise(self) -> Bool { @new_rent > @old_rent }

// The cap as a tenant would check it: in whole pence, with nothing rounded.
pub spec fn is_within_cap(before: Pounds, after: Pounds, cap: Limit?) -> Bool {
  if cap is some(limit) {
    (after.units - before.units) * 10_000 <= before.units * limit.units
  } else {
    true
  }
}

// Returns none if the new rent would be more or less than a Rent can be.
pub fn Clause.work_out(
  self,
  old_rent: Rent,
  base: Figure,
  latest: Figure,
  brought_forward: Percent,
) -> Sum? {
  claim if result is some(sum) { is_within_cap(old_rent, sum.new_rent, @cap) }
  claim if result is some(sum) and @floor is not none { sum.new_rent >= old_rent }
  claim if result is some(sum) {
    sum.old_rent == old_rent and sum.base == base and sum.latest == latest
  }

  // The rate is the one that the index asks for, unless it had to stop at a limit.
  claim if result is some(sum) {
    wanted = sum.change.units + brought_forward.units
    sum.rate.units == wanted
      or (@cap is some(cap)
        and sum.rate.units == cap.units * 10_000
        and (wanted > sum.rate.units or (@floor else 0) > cap))
      or (@floor is some(floor)
        and sum.rate.units == floor.units * 10_000
        and wanted < sum.rate.units)
  }

  // The new rent is less than a penny from the old rent at that rate.
  claim if result is some(sum) {
    -whole < (sum.new_rent.units - old_rent.units) * whole - old_rent.units * sum.rate.units < whole
  }

  // What's carried forward is exactly what the cap held back, and only if the lease says so.
  claim if result is some(sum) {
    sum.carried_forward.units
      == if @carries_excess {
        max(0, sum.change.units + brought_forward.units - sum.rate.units)
      } else {
        0
      }
  }

  change = index_change(base, latest, @precision)
  wanted = change + brought_forward
  rate = @limit(wanted)
  carried_forward: Percent = if @carries_excess and wanted > rate { wanted - rate } else { 0 }
  new_rent = try Rent.of(old_rent + @rise_in_pounds(old_rent, rate))
  Sum { old_rent, base, latest, change, brought_forward, rate, carried_forward, new_rent }
}

fn index_change(base: Figure, latest: Figure, precision: Precision) -> Percent {
  // It's within half a step of the exact change.
  spec error = result.units * base.units - (latest.units - base.units) * whole
  claim -base.units * precision.step <= 2 * error <= base.units * precision.step

  steps = divide_to_nearest((latest.units - base.units) * whole, base.units * precision.step)
  Percent.units(Int(steps) * precision.step)
}

// The cap is applied last, so it holds even against a floor that's above it.
fn Clause.limit(self, wanted: Percent) -> Percent {
  var rate = wanted
  if @floor is some(floor) { rate = max(rate, as_percent(floor)) }
  if @cap is some(cap) { rate = min(rate, as_percent(cap)) }
  rate
}

// Rounding up to the nearest penny could break the cap, and then the rise is rounded down.
fn Clause.rise_in_pounds(self, rent: Rent, rate: Percent) -> Pounds {
  nearest = share_to_nearest_penny(rent, rate)
  cap = @cap else return nearest
  min(nearest, Pounds.units(rent.units * cap.units / 10_000))
}

pub fn share_to_nearest_penny(rent: Rent, rate: Percent) -> Pounds {
  Pounds.units(Int(divide_to_nearest(i128(rent.units) * rate.units, whole)))
}
