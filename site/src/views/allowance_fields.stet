// The fields that say how one span is meant to be sewn, in every size or by size.
import widgets/toasts
import ../rules/allowance { Amount, Handling, Reduction, Side, Unit }
import ../rules/graded { GradedAllowance }
import ../state/walker
import ../state/work
import ../words

// One menu chooses both what's done and which piece it's done to.
table Intent    | handling: Handling | side: Side | verb: Str {
  flat          | :flat              | :first     | "Flat"
  gather_first  | :gathered          | :first     | "Gather"
  gather_second | :gathered          | :second    | "Gather"
  pull_first    | :pulled            | :first     | "Pull"
  pull_second   | :pulled            | :second    | "Pull"
}

fn Intent.of(allowance: GradedAllowance) -> Intent {
  Intent.all.first_where(it => it.handling == allowance.handling and it.side == allowance.side)
    else :flat
}

fn refuse(reason: Str) { toasts.show(reason, kind: :warning) }

fn save(span: Size, allowance: GradedAllowance) {
  work.set_allowance(span, allowance) catch _ {
    refuse("The seam has changed, so that wasn’t taken.")
  }
}

fn choose_unit(span: Size, unit: Unit) {
  allowance = copy work.seam.allowances[span]
  for size, size_name in copy work.seam.sizes {
    if allowance.amount_in(size) is some(amount) and amount > unit.limit {
      place: Text = if allowance.amounts is :by_size(_) { " in {size_name}" } else { "" }
      return refuse(
        "The unit wasn’t changed, since {amount}{place} is over the limit of {words.measure(unit.limit, unit)}."
      )
    }
  }

  save(span, GradedAllowance { ..allowance, unit })
}

fn switch_by_size(span: Size, is_on: Bool) {
  allowance = copy work.seam.allowances[span]
  if is_on { return save(span, allowance.by_size(work.seam.sizes.size)) }

  shared = allowance.shared_from(walker.size) else return refuse(
    "By size stays on, since {work.seam.sizes[walker.size]} has no amount to give the other sizes."
  )
  save(span, shared)
}

pub view AllowanceFields(span: Size, allowance: GradedAllowance) {
  live name = work.seam.span_name(span)

  fn choose(intent: Intent) {
    save(span, GradedAllowance { ..allowance, handling: intent.handling, side: intent.side })
  }

  fn share(amount: Amount) {
    save(span, GradedAllowance { ..allowance, amounts: :shared(amount) })
  }

  <div class="fields">
    <select
      class="intent"
      aria-label="Intent for {@name}"
      value={Intent.of(allowance)}
      on.change={choose(value)}
    >
      for intent in Intent.all {
        <option value={intent.name}>
          if intent == :flat {
            "Sew flat"
          } else {
            "{intent.verb} {work.seam.piece(intent.side).name}"
          }
        </option>
      }
    </select>
    if allowance.handling != :flat {
      if allowance.amounts is :shared(amount) {
        // A field takes its range from its value's type, so a reduction needs one of its own.
        if allowance.unit == :reduction {
          reduction: Reduction = amount
          <AmountField
            label="Amount for {@name}"
            required
            value={reduction}
            on.change={share(value)}
          />
        } else {
          <AmountField label="Amount for {@name}" required value={amount} on.change={share(value)}/>
        }
      }
      <select
        class="unit"
        aria-label="Unit for {@name}"
        value={allowance.unit}
        on.change={choose_unit(span, value)}
      >
        for unit in Unit.all { <option value={unit.name}>{unit.label}</option> }
      </select>
      <label class="by-size">
        <input
          type="checkbox"
          role="switch"
          aria-label="By size for {@name}"
          checked={allowance.amounts is :by_size(_)}
          on.change={switch_by_size(span, checked)}
        />
        "By size"
      </label>
      if allowance.amounts is :by_size(amounts) {
        <div class="amounts">
          for size, size_name in work.seam.sizes key size_name {
            amount = amounts.get(size) else continue
            <SizeAmount span={span} size={size} amount={amount} unit={allowance.unit}/>
          }
        </div>
      }
    }
  </div>
}

view SizeAmount(span: Size, size: Size, amount: Amount?, unit: Unit) {
  live label = "Amount for {work.seam.span_name(span)} in {work.seam.sizes[size]}"

  fn give(typed: Amount?) {
    save(span, work.seam.allowances[span].with_amount(size, typed))
  }

  <label class.shown={size == walker.size}>
    <span>{work.seam.sizes[size]}</span>
    if unit == :reduction {
      reduction: Reduction? = amount
      <AmountField label={@label} placeholder="not set" value={reduction} on.change={give(value)}/>
    } else {
      <AmountField label={@label} placeholder="not set" value={amount} on.change={give(value)}/>
    }
  </label>
}

view AmountField(label: Str, ...input) {
  <input class="amount" inputmode="decimal" form="correction" aria-label={label} .../>
}
