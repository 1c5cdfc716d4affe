// The correction that's being considered. It changes nothing until it's applied.
import widgets/dialog
import widgets/toasts
import ../drawing/rolling { mark_distances }
import ../rules/allowance { Side }
import ../rules/plan { Plan, Scope }
import ../rules/preview { Preview }
import ../rules/seam { Refusal, Seam }
import ../rules/suggest { Hold }
import ../rules/units { read_mm }
import ../words
import ./walker
import ./work

pub type Outcome = refused(Refusal) | ready(Preview)

// `from` and `to` are in millimeters along the stitching line.
pub data Slide { key mark: Int, from: F64, to: F64 }

// A plan is only good for the edition of the pieces that it was made for. `unread` has what was
// typed for a move and isn't a number, by size and mark.
data Draft { plan: Plan, edition: Int, unread: Map<(Size, Size), Text> }

var draft: Draft? = none

pub live plan: Plan? = if @draft is some(draft) and draft.edition == work.edition {
  draft.plan
} else {
  none
}

pub live unread: Map<(Size, Size), Text> = @draft?.unread else Map()

pub live correction = @plan.map(it => it.correction(work.seam))

pub live outcome: Outcome? = @correction.map(it => {
  Outcome.ready(Preview(work.seam, it)) catch refusal { Outcome.refused(refusal) }
})

// This is none unless the correction can be made and would move something.
pub live preview: Preview? = if @outcome is some(:ready(found))
    and @correction?.is_empty() == false {
  found
} else {
  none
}

// The seam that the page draws and measures.
pub live shown: Seam = @preview?.corrected else work.seam

fn propose(proposed: Plan, texts: Map<(Size, Size), Text> = Map()) {
  @draft = Draft { plan: proposed, edition: work.edition, unread: texts }
}

pub fn discard() { @draft = none }

// Moves that were typed by hand went with the earlier suggestion, so each new choice drops them.
pub fn choose_side(side: Side) {
  propose(Plan { ..(@plan else Plan { side }), side, by_hand: Map() })
}

pub fn choose_hold(hold: Hold) {
  propose(Plan { ..(@plan else return), hold, by_hand: Map() })
}

pub fn choose_scope(scope: Scope) {
  propose(Plan { ..(@plan else return), scope, by_hand: Map() })
}

// Text that isn't a move is kept as it's written, and stops Apply until she types over it.
pub fn move_by_hand(size: Size, mark: Size, text: Str) {
  chosen = @plan else return
  source = chosen.scope.source_for(size) else return
  var texts = copy @unread
  if read_mm(text) is some(move) {
    _ = texts.swap_remove((source, mark))
    propose(chosen.with_typed(size, mark, move), texts: texts)
  } else {
    texts[(source, mark)] = text
    propose(chosen, texts: texts)
  }
}

fn point_to_move(size: Size, mark: Size) {
  walker.choose_size(size)
  Window.focus("move-{mark}")
  toasts.show(
    "Nothing was applied. Mend the move for {work.seam.mark_names[mark]} in {work.seam.sizes[size]} first.",
    kind: :warning,
  )
}

pub fn drop_hand_moves() { propose(Plan { ..(@plan else return), by_hand: Map() }) }

// Returns the marks that the preview slides on one piece in one size.
pub fn slides(side: Side, size: Size) -> List<Slide> {
  (before, after) = (mark_distances(work.seam, side, size), mark_distances(@shown, side, size))
  List
    .filled_by(before.size, mark => Slide { mark, from: before[mark], to: after[mark] })
    .filter(slide => slide.from != slide.to)
}

pub fn toggle_lock(side: Side) {
  if @plan?.side == side { discard() }
  work.set_locked(side, not work.seam.piece(side).is_locked)
}

pub action apply() {
  skip if running

  chosen = copy @correction else return
  if @unread.keys().first() is some((size, mark)) { return point_to_move(size, mark) }

  rechecked = copy work.seam
  previewed = copy @preview else return
  (spoiled, worsened) = (previewed.count(:newly_off), previewed.count(:worse))
  if spoiled > 0 or worsened > 0 {
    is_sure = await dialog.confirm(
      "Apply this anyway?",
      detail: words.harm(spoiled, worsened),
      accept: "Apply anyway",
    )
    if not is_sure { return }
  }

  // Another tab may have changed the seam since it was rechecked, as while the question was open.
  work.catch_up()
  if @correction != chosen or work.seam != rechecked {
    return toasts.show("The seam has changed, so nothing was applied.", kind: :warning)
  }

  work.correct(chosen) catch _ {
    return toasts.show("That correction can no longer be made.", kind: :error)
  }

  toasts.show("The correction to {work.seam.piece(chosen.side).name} is applied.", kind: :success)
}
