// How far each mark would move in the size that's on the table. She can type over any move.
import widgets/toasts
import ../rules/plan { Plan }
import ../rules/units { Mm, read_mm }
import ../state/fitting
import ../state/walker
import ../state/work
import ../words

fn take_move(mark: Size, text: Str) {
  fitting.move_by_hand(walker.size, mark, text)
  if read_mm(text) is not none { return }
  toasts.show(
    "The move for {work.seam.mark_names[mark]} in {work.seam.sizes[walker.size]} wasn’t taken. Give millimeters to one decimal place, such as -1.5.",
    kind: :warning,
  )
}

// The arrow keys step a move, as they do in a number field.
fn nudge(mark: Size, text: Str, step: Mm) {
  if read_mm(text)?.checked_add(step) is some(move) { take_move(mark, "{move}") }
}

pub view Moves(plan: Plan) {
  live moves = fitting.correction?.moves.get(walker.size) else []
  live own_marks = words.marks_of(work.seam, plan.side)

  <div>
    <header>
      <h3>
        "Moves in {work.seam.sizes[walker.size]} "
        <small>"mm, + is toward {@own_marks[work.seam.span_count()]}"</small>
      </h3>
      // This always has its place, so that Apply doesn't shift under the pointer when a field is
      // left.
      <button
        class="link"
        aria-label="Reset to the suggested moves"
        disabled={plan.by_hand.is_empty() and fitting.unread.is_empty()}
        on.click={fitting.drop_hand_moves()}
      >
        "Reset"
      </button>
    </header>
    <ul>
      for mark, move in @moves key mark {
        source = plan.scope.source_for(walker.size)
        unread = fitting.unread.get((source else walker.size, mark))
        <li class.moved={move != 0}>
          own_name = work.seam.names_on(plan.side)[mark]
          <span>
            {work.seam.mark_names[mark]}
            if own_name != work.seam.mark_names[mark] {
              <small class="own-name">"{work.seam.piece(plan.side).name}’s {own_name}"</small>
            }
          </span>
          // A number field would drop a − or a comma before the page could see it.
          <input
            id="move-{mark}"
            autocomplete="off"
            key={walker.size}
            aria-label="Move {work.seam.mark_names[mark]}"
            aria-invalid={unread is not none}
            disabled={plan.holds(mark, work.seam) or source is none}
            value={unread else "{move}"}
            on.change={take_move(mark, value)}
            on.keydown.up.prevent={nudge(mark, value, 0.1)}
            on.keydown.down.prevent={nudge(mark, value, -0.1)}
          />
          <small class="direction">
            if plan.holds(mark, work.seam) {
              "kept in place"
            } else if unread is not none {
              "can’t be read"
            } else {
              {words.direction(@own_marks, mark, move)}
            }
          </small>
        </li>
      }
    </ul>
  </div>
}
