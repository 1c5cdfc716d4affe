// What a correction would do, found by making it on a copy and walking every size again.
import ./allowance { Span, Tolerance, is_as_intended, is_plainly_wrong }
import ./seam { Correction, Seam }
import ./units { Mm }

// One size's spans, before and after.
pub data Recheck { before: List<Span>, after: List<Span>, tolerance: Tolerance }
  where before.size == after.size

pub table Verdict | label: Str {
  meets           | "Meets"
  still_off       | "Still off"
  newly_off       | "Newly off"
}

pub fn Recheck.verdict(self) -> Verdict {
  claim (result == :meets) == every span in @after { not span.is_off(@tolerance) }

  // One span that's spoiled is enough, even in a size that had other errors.
  claim (result == :newly_off) == any i in 0..@after.size {
    @after[i].is_off(@tolerance) and not @before[i].is_off(@tolerance)
  }

  is_spoiled = @after.size.any_below(i => {
    @after[i].is_off(@tolerance) and not @before[i].is_off(@tolerance)
  })

  if is_spoiled { return :newly_off }
  if @after.any(span => span.is_off(@tolerance)) { :still_off } else { :meets }
}

// The largest error among the spans, on whichever piece.
pub fn worst(spans: [Span]) -> Mm {
  claim every span in spans { -result <= span.miss() <= result }
  claim spans.is_empty() or any span in spans { span.miss() == result or span.miss() == -result }

  spans.map(span => span.miss().abs()).max() else 0
}

pub type Preview { pub readonly corrected: Seam, pub readonly rechecks: List<Recheck> }
  // No size goes unchecked, even one in which nothing moves.
  claim @rechecks.size == @corrected.sizes.size
  claim every size, recheck in @rechecks {
    recheck.after == @corrected.walk(size) and recheck.tolerance == @corrected.tolerance
  }

// Fails as `Seam.correct` does.
pub fn Preview.new(seam: Seam, correction: Correction) -> Preview {
  require correction.fits(seam)
  claim succeeds == seam.accepts(correction)
  claim if succeeds { result.corrected.is_corrected_from(seam, correction) }
  claim if succeeds {
    every size, recheck in result.rechecks { recheck.before == seam.walk(size) }
  }

  var corrected = seam
  corrected.correct(correction)
  rechecks = List.filled_by(seam.sizes.size, size => Recheck {
    before: seam.walk(size),
    after: corrected.walk(size),
    tolerance: seam.tolerance,
  })

  Preview { corrected, rechecks }
}

// How many sizes get this verdict.
pub fn Preview.count(self, verdict: Verdict) -> Int {
  claim (result > 0) == any recheck in @rechecks { recheck.verdict() == verdict }

  @rechecks.count(recheck => recheck.verdict() == verdict)
}

// Whether the correction leaves every span that meets, in every size, still meeting.
pub spec fn spoils_nothing(seam: Seam, correction: Correction) -> Bool {
  correction.fits(seam)
    and if Preview(seam, correction) returns preview {
      every recheck in preview.rechecks { recheck.verdict() != :newly_off }
    }
}

// What the technician reads of a size is true of the seam that she'd get, by its exact lengths.
pub proof fn verdicts_never_mislead(before: Seam, after: Seam, correction: Correction, size: Size) {
  require correction.fits(before) and size < before.sizes.size
  require before.accepts(correction) and after.is_corrected_from(before, correction)

  spec verdict = Preview(before, correction).rechecks[size].verdict()
  spec was = before.walk(size)
  spec now = after.walk(size)
  spec tolerance = before.tolerance

  // A size that would pucker never "Meets", and one that's as intended always does.
  claim every span in now {
    if is_plainly_wrong(span, tolerance) { verdict != :meets }
  }

  claim if every span in now { is_as_intended(span, tolerance) } { verdict == :meets }

  // Harm that the correction does is never passed off as an old error.
  claim every i, span in now {
    if is_as_intended(was[i], tolerance) and is_plainly_wrong(span, tolerance) {
      verdict == :newly_off
    }
  }

  // A size in which nothing moves is never "Newly off".
  claim if every move in correction.moves[size] { move == 0 } { verdict != :newly_off }
}
