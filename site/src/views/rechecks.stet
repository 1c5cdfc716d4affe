// What the correction would do in every size, or why it can't be made.
import ../rules/allowance { are_set, whole_miss }
import ../rules/plan { Plan }
import ../rules/preview { Preview, Recheck, worst }
import ../rules/units { Mm }
import ../state/fitting
import ../state/walker
import ../state/work
import ../words

pub view Rechecks(plan: Plan) {
  outcome = fitting.outcome else return

  match outcome {
    :refused(refusal) => <p class="alert danger" role="alert">
      {words.refusal(refusal, work.seam)}
    </p>
    :ready(preview) => <div>
      <h3>"Rechecked in every size " <small>"worst span and seam, in mm"</small></h3>
      <div class="sizes">
        for size, recheck in preview.rechecks key size {
          <SizeRecheck size={size} recheck={recheck}/>
        }
      </div>
      <p id="advice" role="status">{advice(plan, preview)}</p>
    </div>
  }
}

view SizeRecheck(size: Size, recheck: Recheck) {
  <button
    class="plain recheck"
    class.off={recheck.verdict() is not :meets | :not_set}
    class.unset={recheck.verdict() == :not_set}
    aria-current={size == walker.size}
    on.click={walker.choose_size(size)}
  >
    <b>{work.seam.sizes.get(size) else ""}</b>
    <span class="state">{recheck.verdict().label}</span>
    <small>
      "Span " <span class="worst">{change(worst(recheck.before), worst(recheck.after))}</span>
    </small>
    <small>
      "Seam "
      <span class="in-all">{change(whole_miss(recheck.before), whole_miss(recheck.after))}</span>
    </small>
  </button>
}

fn change(was: Mm?, now: Mm?) -> Text {
  (some(before), some(after)) = (was, now) else return "not set"
  "{before.abs()} → {after.abs()}"
}

fn advice(plan: Plan, preview: Preview) -> Text {
  if preview.count(:meets) == preview.rechecks.size {
    is_unchanged = preview.rechecks.all(recheck => recheck.before == recheck.after)
    return if is_unchanged { "Every size already meets." } else { "Every size would meet." }
  }

  var sentences = List<Text>()
  off = preview.rechecks.filter(recheck => recheck.verdict() is not :meets | :not_set)
  if not off.is_empty() { sentences.push("{off.size.with_noun("size")} would be off.") }

  // No other plan would help a size that's not set.
  if off.any(recheck => are_set(recheck.after)) { sentences += remedies(plan, preview) }

  unset = preview.rechecks.count(recheck => not are_set(recheck.after))
  if unset > 0 {
    sentences.push(
      "{unset.with_noun("size is", "sizes are")} not set, so no move is suggested there."
    )
  }

  sentences.join(" ")
}

fn remedies(plan: Plan, preview: Preview) -> List<Text> {
  var sentences = List<Text>()
  needs_an_end = plan.hold == :both_ends and preview.rechecks.any(recheck => recheck.is_whole_off())
  if needs_an_end { sentences.push("For the whole seam, an end has to move.") }

  if not plan.by_hand.is_empty() {
    sentences.push("Check the moves that you typed.")
  } else if plan.scope != :each_size {
    sentences.push("Try correcting each size by its own walk.")
  } else if plan.hold != :both_ends {
    sentences.push("Rounding each span to 0.1 mm still leaves the whole seam off.")
  } else if not needs_an_end {
    sentences.push("With both ends kept, the spans can only share the difference. Let an end move.")
  }

  sentences
}
