// The fields that say how one span is meant to be sewn, in every size.
import ../rules/allowance { Allowance, Handling, Side, Unit }
import ../state/work

// One menu chooses both what's done and which piece it's done to.
table Intent    | handling: Handling | side: Side | verb: Str {
  flat          | :flat              | :first     | "Flat"
  gather_first  | :gathered          | :first     | "Gather"
  gather_second | :gathered          | :second    | "Gather"
  pull_first    | :pulled            | :first     | "Pull"
  pull_second   | :pulled            | :second    | "Pull"
}

fn Intent.of(allowance: Allowance) -> Intent {
  Intent.all.first_where(it => it.handling == allowance.handling and it.side == allowance.side)
    else :flat
}

pub view AllowanceFields(span: Size, allowance: Allowance) {
  live name = work.seam.span_name(span)

  fn choose(intent: Intent) {
    work.set_allowance(span, Allowance {
      ..allowance,
      handling: intent.handling,
      side: intent.side,
    })
  }

  <div class="fields">
    <select
      class="intent"
      aria-label="Intent for {@name}"
      value={Intent.of(allowance)}
      on.change={choose(value)}
    >
      for intent in Intent.all {
        <option value={intent.name}>
          if intent == :flat {
            "Sew flat"
          } else {
            "{intent.verb} {work.seam.piece(intent.side).name}"
          }
        </option>
      }
    </select>
    if allowance.handling != :flat {
      <input
        inputmode="decimal"
        form="correction"
        required
        aria-label="Amount for {@name}"
        value={allowance.amount}
        on.change={work.set_allowance(span, Allowance { ..allowance, amount: value })}
      />
      <select
        aria-label="Unit for {@name}"
        value={allowance.unit}
        on.change={work.set_allowance(span, Allowance { ..allowance, unit: value })}
      >
        <option value={Unit.percent.name}>"%"</option>
        <option value={Unit.mm.name}>"mm"</option>
      </select>
    }
  </div>
}
