// Where the technician chooses which piece yields, previews its correction and applies it.
import icons { Icon }
import ../rules/allowance { Side }
import ../rules/plan { Plan, Scope }
import ../rules/suggest { Hold }
import ../state/fitting
import ../state/work
import ./moves { Moves }
import ./rechecks { Rechecks }

pub view CorrectionPanel() {
  <section class="sheet panel" aria-labelledby="correction-title" tabindex="-1">
    <h2 id="correction-title">"Which piece yields?"</h2>
    <div class="pieces">
      for side in Side.all { <PieceChoice side={side}/> }
    </div>
    if fitting.plan is some(plan) {
      <div class="choices"><HoldChoice plan={plan}/><ScopeChoice plan={plan}/></div>
      <Moves plan={plan}/>
      <Rechecks plan={plan}/>
      // The allowances and tolerances join this form, so one that can't be read stops it.
      <form id="correction" on.submit={fitting.apply()}>
        // Enter in a field presses the first button, and mustn't apply what she hasn't yet seen.
        <button hidden disabled>"Enter"</button>
        <button class="primary" disabled={fitting.preview is none}>"Apply correction"</button>
        <button type="button" class="ghost" on.click={fitting.discard()}>"Cancel"</button>
      </form>
    } else if work.seam.first.is_locked and work.seam.second.is_locked {
      <p class="hint">"Both pieces are locked. Unlock one to correct this seam."</p>
    } else {
      <p class="hint">
        "Choose a piece to preview how its notches and ends would move. Nothing changes until you "
        "apply it, and a locked piece is never moved."
      </p>
    }
  </section>
}

view PieceChoice(side: Side) {
  live piece = work.seam.piece(side)
  live is_yielding = fitting.plan?.side == side

  <div class="choice {side.name}">
    <button
      class="plain yield"
      aria-label="Let {@piece.name} yield"
      aria-pressed={@is_yielding}
      disabled={@piece.is_locked}
      on.click={if @is_yielding { fitting.discard() } else { fitting.choose_side(side) }}
    >
      <b>{@piece.name}</b>
      <small>
        if @piece.is_locked {
          "Locked"
        } else if @is_yielding {
          "Yields"
        } else if fitting.plan is none {
          "Let it yield"
        } else {
          "Stays as it is"
        }
      </small>
    </button>
    <button
      class="ghost icon lock"
      aria-label="Lock {@piece.name}"
      aria-pressed={@piece.is_locked}
      data-tip={if @piece.is_locked { "Unlock" } else { "Lock" }}
      on.click={fitting.toggle_lock(side)}
    >
      <Icon name={if @piece.is_locked { icons.lock } else { icons.lock_open }}/>
    </button>
  </div>
}

// Each option's value is its place in the list of choices.
view HoldChoice(plan: Plan) {
  live holds = List.filled_by(work.seam.mark_names.size, mark => Hold.mark(mark)) + [Hold.both_ends]

  <label>
    "Keep in place"
    <select value={@holds.find(plan.hold) else 0} on.change={fitting.choose_hold(@holds[value])}>
      for i, hold in @holds key i {
        <option value={i}>
          match hold {
            :mark(mark) => "{work.seam.mark_names[mark]}"
            :both_ends => "Both ends (move only notches)"
          }
        </option>
      }
    </select>
  </label>
}

view ScopeChoice(plan: Plan) {
  live scopes = [Scope.each_size]
    + work.seam.size_indexes().map(size => Scope.graded_from(size))
    + work.seam.size_indexes().map(size => Scope.only(size))

  <label>
    "Sizes"
    <select
      value={@scopes.find(plan.scope) else 0}
      on.change={fitting.choose_scope(@scopes[value])}
    >
      for i, scope in @scopes key i {
        <option value={i}>
          match scope {
            :each_size => "Each by its own walk"
            :graded_from(size) => "All by {work.seam.sizes[size]}’s moves"
            :only(size) => "Only {work.seam.sizes[size]}"
          }
        </option>
      }
    </select>
  </label>
}
