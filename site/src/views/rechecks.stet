// What the correction would do in every size, or why it can't be made.
import ../rules/allowance { Span }
import ../rules/plan { Plan }
import ../rules/preview { Recheck }
import ../rules/units { Mm }
import ../state/fitting
import ../state/walker
import ../state/work
import ../words

pub view Rechecks(plan: Plan) {
  outcome = fitting.outcome else return

  match outcome {
    :refused(refusal) => <p class="alert danger" role="alert">
      {words.refusal(refusal, work.seam)}
    </p>
    :ready(preview) => <div>
      <h3>"Rechecked in every size " <small>"worst span, in mm"</small></h3>
      <div class="sizes">
        for size, recheck in preview.rechecks key size {
          <SizeRecheck size={size} recheck={recheck}/>
        }
      </div>
      <p id="advice" role="status">{advice(plan, preview.rechecks)}</p>
    </div>
  }
}

view SizeRecheck(size: Size, recheck: Recheck) {
  <button
    class="plain recheck"
    class.off={not recheck.is_settled()}
    aria-current={size == walker.size}
    on.click={walker.choose_size(size)}
  >
    <b>{work.seam.sizes.get(size) else ""}</b>
    <span class="state">
      if recheck.is_spoiled() {
        "Newly off"
      } else if recheck.is_settled() {
        "Meets"
      } else {
        "Still off"
      }
    </span>
    <small class="worst">"{worst(recheck.before)} → {worst(recheck.after)}"</small>
  </button>
}

fn worst(spans: [Span]) -> Mm { spans.map(span => span.miss().abs()).max() else 0 }

fn advice(plan: Plan, rechecks: [Recheck]) -> Text {
  unsettled = rechecks.count(recheck => not recheck.is_settled())
  if unsettled == 0 {
    is_unchanged = rechecks.all(recheck => recheck.before == recheck.after)
    return if is_unchanged { "Every size already meets." } else { "Every size would meet." }
  }

  remedy = if not plan.by_hand.is_empty() {
    "Check the moves that you typed."
  } else if plan.scope != :each_size {
    "Try correcting each size by its own walk."
  } else {
    "With both ends kept, the spans can only share the difference. Let an end move."
  }

  "{unsettled.with_noun("size")} would be off. {remedy}"
}
