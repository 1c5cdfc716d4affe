// What a correction would do, found by making it on a copy and walking every size again.
import ./allowance {
  Span, Tolerance, WholeTolerance, are_set, is_as_intended, is_plainly_wrong, is_whole_off,
  verdicts_are_fair, whole_miss,
}
import ./seam { Correction, Seam }
import ./units { Mm }

// One size's spans, before and after.
pub data Recheck {
  before: List<Span>,
  after: List<Span>,
  tolerance: Tolerance,
  whole_tolerance: WholeTolerance,
}
  where before.size == after.size
    and not after.size.any_below(i => after[i].allowance != before[i].allowance)

pub table Verdict | label: Str {
  meets           | "Meets"
  not_set         | "Not set"
  still_off       | "Still off"
  worse           | "Worse"
  newly_off       | "Newly off"
}

// The verdict on one figure, which is a span's or the whole seam's.
fn judge(was: Mm?, now: Mm?, tolerance: Mm) -> Verdict {
  (some(before), some(after)) = (was, now) else return :not_set
  if after.abs() <= tolerance { return :meets }
  if before.abs() <= tolerance { return :newly_off }
  if after.abs() > before.abs() { :worse } else { :still_off }
}

// Whether any of the size's figures gets this verdict.
fn Recheck.has(self, verdict: Verdict) -> Bool {
  judge(whole_miss(@before), whole_miss(@after), @whole_tolerance) == verdict
    or @after.size.any_below(i => judge(@before[i].miss(), @after[i].miss(), @tolerance) == verdict)
}

pub fn Recheck.is_whole_off(self) -> Bool { is_whole_off(@after, @whole_tolerance) }

// Whether there are two figures, and the later is the larger, on whichever piece.
spec fn grows(was: Mm?, now: Mm?) -> Bool {
  was is some(before) and now is some(after) and after.abs() > before.abs()
}

// Whether there are two figures, and the later is no larger.
spec fn is_no_larger(now: Mm?, was: Mm?) -> Bool {
  was is some(before) and now is some(after) and after.abs() <= before.abs()
}

// Whether all that's off afterward was already off, by at least as much.
spec fn Recheck.is_harmless(self) -> Bool {
  (if @is_whole_off() { is_no_larger(whole_miss(@after), whole_miss(@before)) })
    and every i, span in @after {
      if span.is_off(@tolerance) { is_no_larger(span.miss(), @before[i].miss()) }
    }
}

// A size gets the gravest verdict of any of its figures.
pub fn Recheck.verdict(self) -> Verdict {
  spec was_whole_off = is_whole_off(@before, @whole_tolerance)
  spec has_no_error = not @is_whole_off() and every span in @after { not span.is_off(@tolerance) }
  claim (result == :meets) == (has_no_error and are_set(@after))
  claim (result == :not_set) == (has_no_error and not are_set(@after))

  // One span that's spoiled is enough, even in a size that had other errors.
  claim (result == :newly_off)
    == ((@is_whole_off() and not was_whole_off) or any i in 0..@after.size {
      @after[i].is_off(@tolerance) and not @before[i].is_off(@tolerance)
    })

  // So is one error that grows, however much the others shrink.
  spec has_grown = (was_whole_off and grows(whole_miss(@before), whole_miss(@after)))
    or any i in 0..@after.size {
      @before[i].is_off(@tolerance) and grows(@before[i].miss(), @after[i].miss())
    }

  claim (result == :worse) == (has_grown and result != :newly_off)
  claim (result is :meets | :not_set | :still_off) == @is_harmless()

  if @has(:newly_off) { return :newly_off }
  if @has(:worse) { return :worse }
  if @has(:still_off) { return :still_off }
  if @has(:not_set) { :not_set } else { :meets }
}

// The largest error among the spans, on whichever piece. It's none if none of them is set.
pub fn worst(spans: [Span]) -> Mm? {
  claim every span in spans {
    if span.miss() is some(miss) { result is some(most) and -most <= miss <= most }
  }

  claim if result is some(most) {
    any span in spans { span.miss() == most or span.miss() == -most }
  }

  spans.filter_map(span => span.miss()?.abs()).max()
}

pub type Preview { pub readonly corrected: Seam, pub readonly rechecks: List<Recheck> }
  // No size goes unchecked, even one in which nothing moves.
  claim @rechecks.size == @corrected.sizes.size
  claim every size, recheck in @rechecks {
    recheck.after == @corrected.walk(size)
      and recheck.tolerance == @corrected.tolerance
      and recheck.whole_tolerance == @corrected.whole_tolerance
  }

// Fails as `Seam.correct` does.
pub fn Preview.new(seam: Seam, correction: Correction) -> Preview {
  require correction.fits(seam)
  claim succeeds == seam.accepts(correction)
  claim if succeeds { result.corrected.is_corrected_from(seam, correction) }
  claim if succeeds {
    every size, recheck in result.rechecks { recheck.before == seam.walk(size) }
  }

  var corrected = seam
  corrected.correct(correction)
  rechecks = List.filled_by(seam.sizes.size, size => Recheck {
    before: seam.walk(size),
    after: corrected.walk(size),
    tolerance: seam.tolerance,
    whole_tolerance: seam.whole_tolerance,
  })

  Preview { corrected, rechecks }
}

// How many sizes get this verdict.
pub fn Preview.count(self, verdict: Verdict) -> Int {
  claim (result > 0) == any recheck in @rechecks { recheck.verdict() == verdict }

  @rechecks.count(recheck => recheck.verdict() == verdict)
}

// Whether the correction neither makes an error nor enlarges one, in any size.
pub spec fn spoils_nothing(seam: Seam, correction: Correction) -> Bool {
  correction.fits(seam)
    and if Preview(seam, correction) returns preview {
      every recheck in preview.rechecks { recheck.is_harmless() }
    }
}

// What the technician reads of a size is true of the seam that she'd get, by its exact lengths.
pub proof fn verdicts_never_mislead(before: Seam, after: Seam, correction: Correction, size: Size) {
  require correction.fits(before) and size < before.sizes.size
  require before.accepts(correction) and after.is_corrected_from(before, correction)

  spec verdict = Preview(before, correction).rechecks[size].verdict()
  spec was = before.walk(size)
  spec now = after.walk(size)
  spec tolerance = before.tolerance

  // A size that would pucker never "Meets", and one that's as intended always does, unless
  // its spans' errors add up to too much.
  claim every span in now {
    if is_plainly_wrong(span, tolerance) { verdict != :meets }
  }

  claim if every span in now { is_as_intended(span, tolerance) } {
    (verdict == :meets) == not after.is_whole_off(size)
  }

  // The recheck agrees with what the page will say of the size afterward.
  claim (verdict == :meets) == after.meets(size)

  // Harm that the correction does is never passed off as an old error.
  claim every i, span in now {
    if is_as_intended(was[i], tolerance) and is_plainly_wrong(span, tolerance) {
      verdict == :newly_off
    }
  }

  // A size in which nothing moves is never "Newly off" or "Worse".
  claim if every move in correction.moves[size] { move == 0 } {
    verdict is :meets | :not_set | :still_off
  }

  prove Preview(before, correction).rechecks[size].after == now
  prove every span in was + now {
    (if is_as_intended(span, tolerance) { not span.is_off(tolerance) })
      and if is_plainly_wrong(span, tolerance) { span.is_off(tolerance) }
  } by {
    verdicts_are_fair(span, tolerance)
  }

  prove if every move in correction.moves[size] { move == 0 } { now == was }
}

// After a correction that Apply doesn't ask about, whatever is off was already off, by at least as
// much.
pub proof fn no_error_grows_unasked(before: Seam, after: Seam, correction: Correction, size: Size) {
  require spoils_nothing(before, correction) and size < before.sizes.size
  require before.accepts(correction) and after.is_corrected_from(before, correction)

  spec was = before.walk(size)
  spec now = after.walk(size)
  claim every i, span in now {
    if span.is_off(after.tolerance) { is_no_larger(span.miss(), was[i].miss()) }
  }

  claim if after.is_whole_off(size) { is_no_larger(whole_miss(now), whole_miss(was)) }

  prove Preview(before, correction).rechecks[size].after == now
}
