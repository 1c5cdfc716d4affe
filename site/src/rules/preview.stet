// What a correction would do, found by making it on a copy and walking every size again.
import ./allowance { Span, Tolerance }
import ./seam { Correction, Seam }

// One size's spans, before and after.
pub data Recheck { before: List<Span>, after: List<Span>, tolerance: Tolerance }
  where before.size == after.size

pub fn Recheck.is_settled(self) -> Bool { not @after.any(span => span.is_off(@tolerance)) }

// Whether the correction puts a span out of tolerance that was within it.
pub fn Recheck.is_spoiled(self) -> Bool {
  @after.size.any_below(i => @after[i].is_off(@tolerance) and not @before[i].is_off(@tolerance))
}

pub type Preview { pub readonly corrected: Seam, pub readonly rechecks: List<Recheck> }
  // No size goes unchecked, even one in which nothing moves.
  claim @rechecks.size == @corrected.sizes.size
  claim every size, recheck in @rechecks {
    recheck.after == @corrected.walk(size) and recheck.tolerance == @corrected.tolerance
  }

// Fails as `Seam.correct` does.
pub fn Preview.new(seam: Seam, correction: Correction) -> Preview {
  require correction.fits(seam)
  claim if succeeds { result.corrected.is_corrected_from(seam, correction) }
  claim if succeeds {
    every size, recheck in result.rechecks { recheck.before == seam.walk(size) }
  }

  var corrected = seam
  corrected.correct(correction)
  rechecks = List.filled_by(seam.sizes.size, size => Recheck {
    before: seam.walk(size),
    after: corrected.walk(size),
    tolerance: seam.tolerance,
  })

  Preview { corrected, rechecks }
}
