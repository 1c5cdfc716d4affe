// How far each mark would move in the size that's on the table.
import ../rules/plan { Plan }
import ../state/fitting
import ../state/walker
import ../state/work
import ./words

pub view Moves(plan: Plan) {
  live moves = fitting.correction?.moves.get(walker.size) else []

  <div>
    <h3>"Moves in {work.seam.sizes[walker.size]}, in mm"</h3>
    <ul>
      for mark, move in @moves key mark {
        <li class.moved={move != 0}>
          <span>{work.seam.mark_names[mark]}</span>
          <span class="move">{words.signed(move)}</span>
          <small class="direction">
            if plan.holds(mark, work.seam) {
              "kept in place"
            } else {
              {words.direction(work.seam, mark, move)}
            }
          </small>
        </li>
      }
    </ul>
  </div>
}
