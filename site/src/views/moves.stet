// How far each mark would move in the size that's on the table. She can type over any move.
import widgets/toasts
import ../rules/plan { Plan }
import ../state/fitting
import ../state/walker
import ../state/work
import ../words

// Text that isn't a move stops Apply, but would go without a word if she turned to another size.
fn warn_if_unread(mark: Size) {
  if Window.find("#move-{mark}:invalid", "").is_empty() { return }
  toasts.show(
    "The move for {work.seam.mark_names[mark]} in {work.seam.sizes[walker.size]} wasn’t taken. Give millimeters to one decimal place, such as -1.5.",
    kind: :warning,
  )
}

pub view Moves(plan: Plan) {
  live moves = fitting.correction?.moves.get(walker.size) else []

  <div>
    <header>
      <h3>
        "Moves in {work.seam.sizes[walker.size]} "
        <small>"mm, + is toward {work.seam.mark_names[work.seam.span_count()]}"</small>
      </h3>
      // This always has its place, so that Apply doesn't shift under the pointer when a field is
      // left.
      <button
        class="link"
        aria-label="Reset to the suggested moves"
        disabled={plan.by_hand.is_empty()}
        on.click={fitting.drop_hand_moves()}
      >
        "Reset"
      </button>
    </header>
    <ul>
      for mark, move in @moves key mark {
        <li class.moved={move != 0}>
          <span>{work.seam.mark_names[mark]}</span>
          <input
            type="number"
            step="0.1"
            id="move-{mark}"
            form="correction"
            required
            key={walker.size}
            aria-label="Move {work.seam.mark_names[mark]}"
            disabled={plan.holds(mark, work.seam) or plan.scope.source_for(walker.size) is none}
            value={move}
            on.change={fitting.move_by_hand(walker.size, mark, value)}
            on.blur={warn_if_unread(mark)}
          />
          <small class="direction">
            if plan.holds(mark, work.seam) {
              "kept in place"
            } else {
              {words.direction(work.seam, mark, move)}
            }
          </small>
        </li>
      }
    </ul>
  </div>
}
