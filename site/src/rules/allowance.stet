// What the technician intends for one span of the seam, and how far the pieces are from that. A
// span runs from one mark to the next, where a mark is a notch or an end of the seam.
import json { Json }
import ./units { Microns, Mm, microns_per_tenth, to_mm }

pub type Side = first | second

pub fn Side.other(self) -> Side {
  if self == :first { :second } else { :first }
}

pub type Amount = Decimal(1) where 0 <= it <= 200, "Enter a number from 0 to 200."
pub type Reduction = Amount where it <= 70, "Enter a number from 0 to 70."

// 100 mm of elastic that's pulled by 10% of the shorter piece covers 110 mm. A reduction is a share
// of the longer piece, so 85 mm that's pulled by 15% of that covers 100 mm.
pub table Unit | label: Str     | limit: Amount {
  percent      | "% of shorter" | 200
  reduction    | "% of longer"  | 70
  mm           | "mm"           | 200
}

// Marks are moved by tenths of a millimeter, which can leave a span 0.2 mm from its intent.
pub type Tolerance = Mm where 0.2 <= it <= 10, "Enter a tolerance from 0.2 to 10 mm."

pub type WholeTolerance = Mm where 0.5 <= it <= 50, "Enter a tolerance from 0.5 to 50 mm."

// A piece that's gathered is cut longer than its partner, and one that's pulled is cut shorter.
pub type Handling = flat | gathered | pulled

pub data Allowance {
  handling: Handling = :flat,
  side: Side = :first,
  amount: Amount = 0,
  unit: Unit = :percent,
} where amount <= unit.limit

pub Allowance is Json

// The piece that's meant to be the longer. In a flat span neither is, and either will do.
pub fn Allowance.longer_side(self) -> Side {
  claim if @handling == :gathered { result == @side }
  claim if @handling == :pulled { result != @side }

  match @handling {
    :flat => :first
    :gathered => @side
    :pulled => @side.other()
  }
}

// How much longer the longer piece is meant to be, given what the two measure.
fn Allowance.extra(self, longer: Length, shorter: Length) -> Microns {
  if @handling == :flat { return 0 }
  match @unit {
    :percent => shorter * @amount.units / 1000
    :reduction => longer * @amount.units / 1000
    :mm => @amount.units * microns_per_tenth
  }
}

// What the longer piece should measure, given the shorter.
pub fn Allowance.longer_for(self, shorter: Length) -> Microns {
  if @handling == :flat { return shorter }
  match @unit {
    :percent => shorter + shorter * @amount.units / 1000
    :reduction => shorter * 1000 / (1000 - @amount.units)
    :mm => shorter + @amount.units * microns_per_tenth
  }
}

// What the shorter piece should measure, given the longer. It's zero or less if the allowance
// would take up the whole span.
pub fn Allowance.shorter_for(self, longer: Length) -> Microns {
  // Adding the allowance back gives the longer piece again, to within a few micrometers.
  spec slack = if @unit == :reduction { 4 } else { 3 }
  claim if result > 0 {
    result <= longer and longer - slack <= @longer_for(result) <= longer
  }

  if @handling == :flat { return longer }
  match @unit {
    :percent => longer * 1000 / (1000 + @amount.units)
    :reduction => longer * (1000 - @amount.units) / 1000
    :mm => longer - @amount.units * microns_per_tenth
  }
}

// The upper limit is a kilometer. It's only there so that no sum can overflow.
pub type Length = Microns where 1 <= it <= 1_000_000_000

// One span in one size, with the length of each piece's stitching line over it. It has no allowance
// if its amount was left blank, and then it has no figure either.
pub data Span { first: Length, second: Length, allowance: Allowance? }

pub fn are_set(spans: [Span]) -> Bool {
  claim result == every span in spans { span.allowance is not none }

  spans.all(span => span.allowance is not none)
}

pub fn Span.length(self, side: Side) -> Length {
  if side == :first { @first } else { @second }
}

// How much longer the first piece is meant to be than the second. It's negative if it's meant to
// be shorter.
pub fn Span.intended(self) -> Microns? {
  allowance = try @allowance
  match allowance.longer_side() {
    :first => allowance.extra(@first, @second)
    :second => -allowance.extra(@second, @first)
  }
}

// How much of the first piece is left over once the allowance has been used. It's negative if
// that's the second piece.
fn Span.left_over(self) -> Microns {
  @first - @second - (@intended() else panic("a span that isn't set has no figure"))
}

pub fn Span.miss(self) -> Mm? {
  claim (result is none) == (@allowance is none)

  if @allowance is none { none } else { to_mm(@left_over()) }
}

// What's left over in a span or along a whole seam, and whether that's within its tolerance.
pub type Figure = meets(Mm) | off(Mm) | not_set

// The verdict goes by the rounded figure, so it never disagrees with what the page shows.
fn Figure.of(left_over: Mm?, tolerance: Mm) -> Figure {
  claim result.miss() == left_over

  miss = left_over else return :not_set
  if miss > tolerance or miss < -tolerance { :off(miss) } else { :meets(miss) }
}

pub fn Figure.miss(self) -> Mm? {
  match self {
    :meets(miss) | :off(miss) => miss
    :not_set => none
  }
}

pub fn Span.figure(self, tolerance: Tolerance) -> Figure { Figure.of(@miss(), tolerance) }

pub fn Span.is_off(self, tolerance: Tolerance) -> Bool { @figure(tolerance) is :off(_) }

pub fn whole_length(spans: [Span], side: Side) -> Mm {
  to_mm(spans.sum(span => Int(span.length(side))))
}

// What's left over along a whole seam. It's rounded once, after the spans are added up.
pub fn whole_miss(spans: [Span]) -> Mm? {
  claim (result is none) == any span in spans { span.allowance is none }

  if are_set(spans) { to_mm(spans.sum(span => span.left_over())) } else { none }
}

pub fn whole_figure(spans: [Span], tolerance: WholeTolerance) -> Figure {
  Figure.of(whole_miss(spans), tolerance)
}

pub fn is_whole_off(spans: [Span], tolerance: WholeTolerance) -> Bool {
  whole_figure(spans, tolerance) is :off(_)
}

// The allowance again, without rounding or any of the code above. It's how far the span is from
// its intent, in thousandths of a micrometer. A blank isn't an error.
spec fn exact_error(span: Span) -> Int {
  allowance = span.allowance else return 0
  if allowance.handling == :flat { return (span.first - span.second) * 1000 }

  (handled, partner) = if allowance.side == :first {
    (span.first, span.second)
  } else {
    (span.second, span.first)
  }

  (longer, shorter) = if allowance.handling == :gathered {
    (handled, partner)
  } else {
    (partner, handled)
  }

  extra = match allowance.unit {
    :percent => shorter * allowance.amount.units
    :reduction => longer * allowance.amount.units
    :mm => allowance.amount.units * 100_000
  }

  (longer - shorter) * 1000 - extra
}

pub spec fn is_as_intended(span: Span, tolerance: Tolerance) -> Bool {
  span.allowance is not none
    and -tolerance.units * 100_000 <= exact_error(span) <= tolerance.units * 100_000
}

// Rounding lets through 0.051 mm at most.
pub spec fn is_plainly_wrong(span: Span, tolerance: Tolerance) -> Bool {
  limit = tolerance.units * 100_000 + 51_000
  exact_error(span) > limit or exact_error(span) < -limit
}

pub proof fn verdicts_are_fair(span: Span, tolerance: Tolerance) {
  // Gathering and pull that are as intended, or within the tolerance of that, are never an error.
  claim if is_as_intended(span, tolerance) { not span.is_off(tolerance) }

  // Nor is a blank, whatever the pieces measure.
  claim if span.allowance is none { not span.is_off(tolerance) }

  // No allowance can hide a real error.
  claim if is_plainly_wrong(span, tolerance) { span.is_off(tolerance) }
}

// Whether a length is the wanted one, to the nearest tenth of a millimeter.
spec fn is_near(length: Int, wanted: Int) -> Bool { -50 <= length - wanted <= 50 }

proof fn rounding_is_small(allowance: Allowance, longer: Length, shorter: Length) {
  spec left = longer - shorter - allowance.extra(longer, shorter)
  claim if is_near(longer, allowance.longer_for(shorter)) { -200 <= left <= 200 }
  claim if is_near(shorter, allowance.shorter_for(longer)) { -200 <= left <= 200 }
}

// A span meets once either piece has the length that its partner calls for, in any unit.
pub proof fn wanted_lengths_meet(span: Span, allowance: Allowance, tolerance: Tolerance) {
  require span.allowance == allowance

  spec longer = span.length(allowance.longer_side())
  spec shorter = span.length(allowance.longer_side().other())
  claim if is_near(longer, allowance.longer_for(shorter))
      or is_near(shorter, allowance.shorter_for(longer)) {
    not span.is_off(tolerance)
  }

  rounding_is_small(allowance, longer, shorter)
}

// The exact error again, with the sign that names the piece that has the extra length.
spec fn extra_on_first(span: Span) -> Int {
  allowance = span.allowance else return 0
  is_first_cut_longer =
    allowance.handling == :flat or (allowance.handling == :gathered) == (allowance.side == :first)
  if is_first_cut_longer { exact_error(span) } else { -exact_error(span) }
}

// The figure that's shown is the true error to within 0.051 mm, and its sign names the piece that
// has the extra length.
pub proof fn figures_are_true(span: Span) {
  claim if span.miss() is some(miss) {
    -51_000 <= miss.units * 100_000 - extra_on_first(span) <= 51_000
  }
}

// Working out a percentage loses under a micrometer in each span, and nothing in one that's exact.
proof fn sums_are_close(spans: [Span]) {
  require are_set(spans)

  spec drift = spans.sum(span => span.left_over()) * 1000 - spans.sum(span => extra_on_first(span))
  claim -1000 * spans.size <= drift <= 1000 * spans.size
  claim if every span in spans { exact_error(span) == 0 } {
    spans.sum(span => span.left_over()) == 0
  }

  if spans.size > 0 { sums_are_close(spans[..spans.size - 1]) }
}

pub proof fn whole_verdicts_are_fair(spans: [Span], tolerance: WholeTolerance) {
  require are_set(spans)

  spec error = spans.sum(span => extra_on_first(span))
  spec slack = 50_000 + 1000 * spans.size
  spec limit = tolerance.units * 100_000

  // The figure is the true error to within 0.05 mm, and a micrometer for each span.
  claim whole_miss(spans) is some(miss) and -slack <= miss.units * 100_000 - error <= slack

  // Gathering and pull that are as intended never count, however many spans have them.
  claim if every span in spans { exact_error(span) == 0 } { whole_miss(spans) == 0 }
  claim if spans.size < 50 and -limit <= error <= limit { not is_whole_off(spans, tolerance) }

  // No allowance can hide a real error.
  claim if error > limit + slack or error < -limit - slack { is_whole_off(spans, tolerance) }

  sums_are_close(spans)
}

// Whether two halves are sewn as the whole was. Each has its percentage or its blank, and they have
// its millimeters between them, as evenly as tenths allow.
pub spec fn is_shared_by(whole: Allowance?, near: Allowance?, far: Allowance?) -> Bool {
  given = whole else return near is none and far is none
  if given.unit != :mm { return near == whole and far == whole }

  (some(a), some(b)) = (near, far) else return false
  (every half in [a, b] {
    half.handling == given.handling and half.side == given.side and half.unit == :mm
  })
    and a.amount.units + b.amount.units == given.amount.units
    and 0 <= a.amount.units - b.amount.units <= 1
}

pub spec fn are_halves_of(whole: Span, near: Span, far: Span) -> Bool {
  near.first + far.first == whole.first
    and near.second + far.second == whole.second
    and 0 <= far.first - near.first <= 1
    and 0 <= far.second - near.second <= 1
    and is_shared_by(whole.allowance, near.allowance, far.allowance)
}

// Halving a span that meets never makes an error, and the halves' true errors add up to the span's.
pub proof fn halves_are_fair(whole: Span, near: Span, far: Span, tolerance: Tolerance) {
  require are_halves_of(whole, near, far)
  claim if not whole.is_off(tolerance) { not near.is_off(tolerance) and not far.is_off(tolerance) }
  claim extra_on_first(near) + extra_on_first(far) == extra_on_first(whole)
}
