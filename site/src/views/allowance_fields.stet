// The fields that say how one span is meant to be sewn, in every size.
import widgets/toasts
import ../rules/allowance { Amount, Handling, Reduction, Side, Unit }
import ../rules/graded { GradedAllowance }
import ../state/work
import ../words

// One menu chooses both what's done and which piece it's done to.
table Intent    | handling: Handling | side: Side | verb: Str {
  flat          | :flat              | :first     | "Flat"
  gather_first  | :gathered          | :first     | "Gather"
  gather_second | :gathered          | :second    | "Gather"
  pull_first    | :pulled            | :first     | "Pull"
  pull_second   | :pulled            | :second    | "Pull"
}

fn Intent.of(allowance: GradedAllowance) -> Intent {
  Intent.all.first_where(it => it.handling == allowance.handling and it.side == allowance.side)
    else :flat
}

pub view AllowanceFields(span: Size, allowance: GradedAllowance) {
  live name = work.seam.span_name(span)
  live amount = allowance.amount_in(0) else panic("no span is by size yet")

  fn choose(intent: Intent) {
    work.set_allowance(span, GradedAllowance {
      ..allowance,
      handling: intent.handling,
      side: intent.side,
    })
  }

  fn choose_unit(unit: Unit) {
    if @amount > unit.limit {
      return toasts.show(
        "The unit wasn’t changed, since {@amount} is over the limit of {words.measure(unit.limit, unit)}.",
        kind: :warning,
      )
    }

    work.set_allowance(span, GradedAllowance { ..allowance, unit })
  }

  <div class="fields">
    <select
      class="intent"
      aria-label="Intent for {@name}"
      value={Intent.of(allowance)}
      on.change={choose(value)}
    >
      for intent in Intent.all {
        <option value={intent.name}>
          if intent == :flat {
            "Sew flat"
          } else {
            "{intent.verb} {work.seam.piece(intent.side).name}"
          }
        </option>
      }
    </select>
    if allowance.handling != :flat {
      <AmountField
        label="Amount for {@name}"
        amount={@amount}
        unit={allowance.unit}
        on.enter={work.set_allowance(span, GradedAllowance {
          ..allowance,
          amounts: :shared(value),
        })}
      />
      <select aria-label="Unit for {@name}" value={allowance.unit} on.change={choose_unit(value)}>
        for unit in Unit.all { <option value={unit.name}>{unit.label}</option> }
      </select>
    }
  </div>
}

// A field takes its range from its value's type, so a reduction needs one of its own.
view AmountField(label: Str, amount: Amount, unit: Unit, on.enter: Amount) {
  if unit == :reduction {
    reduction: Reduction = amount
    <input
      inputmode="decimal"
      form="correction"
      required
      aria-label={label}
      value={reduction}
      on.change={on.enter(value)}
    />
  } else {
    <input
      inputmode="decimal"
      form="correction"
      required
      aria-label={label}
      value={amount}
      on.change={on.enter(value)}
    />
  }
}
