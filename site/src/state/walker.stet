// Which size is on the table, and how far its pieces have been walked.
import ../drawing/rolling { Place, contact_at }
import ./fitting
import ./work

const time_per_span = 1600.0

var chosen_size: Size = opening_stop().0
var chosen_progress = opening_stop().1

// These are limited, since the seam can be replaced by one with fewer sizes or spans.
pub live size: Size = min(@chosen_size, work.seam.sizes.size - 1)
pub live progress = min(@chosen_progress, F64(work.seam.span_count()))

pub live place = Place.at(@progress, work.seam.span_count())
pub live spans = fitting.shown.walk(@size)
pub live contact = contact_at(fitting.shown, @size, @place)

// A seam opens at the first span that's off, or else at the start of the first size whose whole
// seam is, or else of the first that's not set, or else at the very start.
fn opening_stop() -> (Size, F64) {
  if work.seam.first_off() is some((off_size, off_span)) { return (off_size, F64(off_span + 1)) }
  for each_size in 0..work.seam.sizes.size {
    if work.seam.is_whole_off(each_size) { return (each_size, 0.0) }
  }

  for each_size in 0..work.seam.sizes.size {
    if not work.seam.is_set(each_size) { return (each_size, 0.0) }
  }

  (0, 0.0)
}

pub fn start_over() {
  play.stop()
  (@chosen_size, @chosen_progress) = opening_stop()
}

pub fn choose_size(size: Size) { @chosen_size = size }

pub fn go_to(progress: F64) {
  play.stop()
  @chosen_progress = progress.clamp(0.0, F64(work.seam.span_count()))
}

// Keeps the walk where it was on the seam, now that `span` counts as two.
pub fn allow_for_notch(span: Size, earlier_progress: F64) {
  go_to(earlier_progress + (earlier_progress - F64(span)).clamp(0.0, 1.0))
}

pub fn go_to_next_mark() { go_to(@progress.floor() + 1.0) }

pub fn go_to_previous_mark() { go_to(@progress.ceil() - 1.0) }

// Walks to the end of the seam, with a pause at each mark to see how it meets.
pub action play() {
  skip if running

  if @progress >= F64(work.seam.span_count()) { @chosen_progress = 0.0 }
  loop {
    await roll_to(@progress.floor() + 1.0)
    if @progress >= F64(work.seam.span_count()) { return }
    await sleep(if @spans[@place.span].is_off(work.seam.tolerance) { 1500ms } else { 600ms })
  }
}

fn roll_to(mark: F64) {
  var last_frame = await Window.next_frame()
  while @chosen_progress < mark {
    now = await Window.next_frame()

    // A hidden tab gets no frames, so the gap is limited.
    @chosen_progress = min(mark, @chosen_progress + min(now - last_frame, 100.0) / time_per_span)
    last_frame = now
  }
}
