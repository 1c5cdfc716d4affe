// The seam that's being worked on. It's saved in the browser, and each change is a step to undo.
import storage
import extra/undo
import ../files/samples { Sample }
import ../files/tech_pack { read_allowances }
import ../rules/allowance { Side, Tolerance, WholeTolerance }
import ../rules/graded { GradedAllowance }
import ../rules/revision { is_revision }
import ../rules/seam { Correction, Seam }

live store = storage.slot("seam", Sample.cup_seam.seam(), on.outside_change: forget_history())

var history = undo.History<Seam>.new(max_steps: 100)

// This counts the times that the pieces may have been moved, notched or replaced.
pub var edition = 0

pub live seam = @store.value
pub live is_save_unreadable = @store.is_unreadable
pub live can_undo = @history.can_undo()
pub live can_redo = @history.can_redo()

// Undoing after another tab's change would erase that tab's work.
fn forget_history() {
  @history.clear()
  @edition += 1
}

// Takes in what another tab has saved, since word of that can come late.
pub fn catch_up() { @store.read_again() }

fn save<E>(make_change: pure fn(edit Seam) fails E) fails E {
  catch_up()
  before = copy @seam
  @store.change(make_change)
  if @seam != before { @history.record(before) }
}

// Everything but loading, Undo and Redo changes the seam through here.
fn change<E>(make_change: pure fn(edit Seam) fails E) fails E {
  save(it => {
    before = copy it
    make_change(edit it)
    note_change(before, it)
  })
}

// This does nothing. It gives the claim in app.stet a call to be about.
pub fn note_change(_before: Seam, _after: Seam) {}

pub data Outdated {}

// Whether another tab has changed the pieces or marks since this one drew `seen`, so that a span's
// number may mean another span. Moving a mark or loading a revision leaves each span in its place.
fn have_marks_changed(seen: Seam, now: Seam) -> Bool { not is_revision(now, seen) }

// The allowance was made from the one that was on the page. If another tab has since changed that,
// or the sizes, saving it would lose an amount or give one to the wrong size.
pub fn set_allowance(span: Size, allowance: GradedAllowance) {
  claim never uses Seam.correct
  claim never uses Seam.put_back
  claim never uses Seam.add_notch

  seen = copy @seam
  change(it => {
    if have_marks_changed(seen, it)
        or it.sizes != seen.sizes
        or it.allowances[span] != seen.allowances[span] {
      fail Outdated {}
    }

    it.set_allowance(span, allowance)
  })
}

// The table is read against the newest seam, and all of it is one step.
pub fn load_allowances(table: Str) {
  claim never uses Seam.correct
  claim never uses Seam.put_back
  claim never uses Seam.add_notch

  change(it => {
    allowances = read_allowances(table, it)
    for span, allowance in allowances { it.set_allowance(span, allowance) }
  })
}

pub fn set_tolerance(tolerance: Tolerance) { change(it => it.tolerance = tolerance) }

pub fn set_whole_tolerance(tolerance: WholeTolerance) {
  change(it => it.whole_tolerance = tolerance)
}

pub fn set_locked(side: Side, is_locked: Bool) { change(it => it.set_locked(side, is_locked)) }

pub fn correct(correction: Correction) {
  change(it => it.correct(correction))
  @edition += 1
}

pub fn put_back(side: Side) {
  change(it => it.put_back(side))
  @edition += 1
}

// If another tab has just changed the marks, `span` may no longer be the one that she chose.
pub fn add_notch(span: Size) {
  seen = copy @seam
  change(it => {
    if have_marks_changed(seen, it) { fail Outdated {} }
    it.add_notch(span)
  })

  @edition += 1
}

pub fn open(opened: Seam) {
  save(it => it = copy opened)
  @edition += 1
}

fn restore(version: Seam) {
  @store.set(version)
  @edition += 1
}

pub fn undo_step() {
  catch_up()
  var earlier = copy @seam
  if @history.undo(edit earlier) { restore(earlier) }
}

pub fn redo_step() {
  catch_up()
  var later = copy @seam
  if @history.redo(edit later) { restore(later) }
}
