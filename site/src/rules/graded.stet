// What the technician intends for one span in every size.
import json { Json }
import ./allowance { Allowance, Amount, Handling, Side, Unit, is_shared_by }

// `by_size` has an entry for each of the seam's sizes, which is none if it was left blank.
pub type Amounts = shared(Amount) | by_size(List<Amount?>)

pub fn Amounts.are_within(self, unit: Unit) -> Bool {
  match self {
    :shared(amount) => amount <= unit.limit
    :by_size(amounts) => not amounts.any(entry => entry is some(amount) and amount > unit.limit)
  }
}

// A flat span keeps its amounts, unused, in case it's gathered or pulled again.
pub data GradedAllowance {
  handling: Handling = :flat,
  side: Side = :first,
  amounts: Amounts = :shared(0),
  unit: Unit = :percent,
} where amounts.are_within(unit)

// Seams used to be saved with one Allowance for each span.
pub GradedAllowance is Json {
  version = 2
  fn upgrade(take old: Allowance) -> GradedAllowance { GradedAllowance.uniform(old) }
}

pub fn GradedAllowance.uniform(allowance: Allowance) -> GradedAllowance {
  claim every size: Size { result.fits(size) and result.in_size(size) == allowance }

  GradedAllowance {
    handling: allowance.handling,
    side: allowance.side,
    amounts: :shared(allowance.amount),
    unit: allowance.unit,
  }
}

pub fn GradedAllowance.fits(self, size_count: Int) -> Bool {
  if @amounts is :by_size(amounts) { amounts.size == size_count } else { true }
}

pub fn GradedAllowance.amount_in(self, size: Size) -> Amount? {
  require if @amounts is :by_size(amounts) { size < amounts.size }
  claim never panics
  claim if @amounts is :shared(amount) { result == amount }
  claim if @amounts is :by_size(amounts) { result == amounts[size] }

  match @amounts {
    :shared(amount) => amount
    :by_size(amounts) => amounts[size]
  }
}

// Returns none if the size needs an amount, and hasn't got one.
pub fn GradedAllowance.in_size(self, size: Size) -> Allowance? {
  require if @amounts is :by_size(amounts) { size < amounts.size }
  claim never panics
  claim (result is none) == (@handling != :flat and @amount_in(size) is none)
  claim if result is some(it) and @handling != :flat {
    it.handling == @handling
      and it.side == @side
      and it.unit == @unit
      and it.amount == @amount_in(size)
  }

  claim if @handling == :flat { result?.handling == :flat }

  if @amount_in(size) is some(amount) {
    return Allowance { handling: @handling, side: @side, amount, unit: @unit }
  }

  if @handling == :flat { Allowance {} } else { none }
}

// Gives every size an amount of its own, which at first is the one that it has.
pub fn GradedAllowance.by_size(self, size_count: Size) -> GradedAllowance {
  require @fits(size_count)
  claim result.amounts is :by_size(_) and result.fits(size_count)
  claim every size in 0..size_count { result.in_size(size) == @in_size(size) }

  GradedAllowance {
    ..self,
    amounts: :by_size(List.filled_by(size_count, size => @amount_in(size))),
  }
}

// Gives every size the amount of one. Returns none if that's blank.
pub fn GradedAllowance.shared_from(self, size: Size) -> GradedAllowance? {
  claim (result is none) == (@amount_in(size) is none)
  claim if result is some(shared) {
    every other: Size { shared.in_size(other) == @in_size(size) }
  }

  GradedAllowance { ..self, amounts: :shared(try @amount_in(size)) }
}

pub fn GradedAllowance.with_amount(self, size: Size, amount: Amount?) -> GradedAllowance {
  require @amounts is :by_size(present) and size < present.size
  claim result == GradedAllowance { ..self, amounts: result.amounts }
  claim every other: Size {
    if @amounts is :by_size(present) and other < present.size {
      result.amount_in(other) == if other == size { amount } else { present[other] }
    }
  }

  :by_size(present) = @amounts else panic("that was required")
  var amounts = copy present
  amounts[size] = amount
  GradedAllowance { ..self, amounts: :by_size(amounts) }
}

// Returns this for another range of sizes. `sources` says which present size each of them is, or
// that it's new.
pub fn GradedAllowance.for_sizes(self, sources: [Size?]) -> GradedAllowance {
  :by_size(amounts) = @amounts else return self
  GradedAllowance { ..self, amounts: :by_size(sources.map(source => amounts[try source])) }
}

// Returns the allowances for the two halves of this span. A percentage holds for each, but
// millimeters are shared out, and the first half gets an odd tenth.
pub fn GradedAllowance.halves(self) -> (GradedAllowance, GradedAllowance) {
  claim every count: Size {
    if @fits(count) {
      result.0.fits(count) and result.1.fits(count) and every size in 0..count {
        is_shared_by(@in_size(size), result.0.in_size(size), result.1.in_size(size))
      }
    }
  }

  if @unit != :mm { return (self, self) }
  (@map_amounts(amount => amount - smaller_half(amount)), @map_amounts(smaller_half))
}

fn smaller_half(amount: Amount) -> Amount { Amount.units(amount.units / 2) }

fn GradedAllowance.map_amounts(self, change: fn(Amount) -> Amount) -> GradedAllowance {
  amounts: Amounts = match @amounts {
    :shared(amount) => :shared(change(amount))
    :by_size(entries) => :by_size(entries.map(entry => change(try entry)))
  }

  GradedAllowance { ..self, amounts }
}
