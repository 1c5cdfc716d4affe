// The corrections that have been applied, by size, and the buttons that export them and the sheet.
import browser
import icons { Icon }
import widgets/toasts
import ../files/export { changes_in, corrections_table, points_table }
import ../files/sheet { sheet_table }
import ../rules/allowance { Side }
import ../state/fitting
import ../state/work
import ../words
import ./tones { tone_of_size }

fn download(table: Text, what: Str) {
  Files.download(File([table], "{work.seam.first.name} - {work.seam.second.name} - {what}.csv"))
}

fn put_back(side: Side) {
  work.put_back(side) catch refusal { toasts.show(words.refusal(refusal, work.seam), kind: :error) }
}

pub view Ledger() {
  live sizes = work.seam.size_indexes()

  <section class="sheet ledger" aria-labelledby="ledger-title" tabindex="-1">
    <h2 id="ledger-title">"Corrections"</h2>
    if not work.seam.has_moved_or_added_marks() {
      <p class="muted">"None yet. What you apply is listed here by size, ready to export."</p>
    } else {
      if work.seam.second_mark_names is not none {
        <p class="muted">"Here each piece’s marks go by the names in its own table."</p>
      }
      <ul>
        for size in @sizes { <SizeEntry size={size}/> }
      </ul>
    }
    if fitting.preview is not none {
      <p class="warning">"The preview isn’t exported until you apply it."</p>
    }
    <div class="exports">
      if work.seam.has_moved_or_added_marks() {
        <button
          class.primary={fitting.plan is none}
          on.click={download(corrections_table(work.seam, @sizes), "corrections")}
        >
          <Icon name={icons.download}/>"Export all sizes"
        </button>
        <button on.click={download(points_table(work.seam), "points in mm")}>
          <Icon name={icons.spline}/>"Export points"
        </button>
      }
      <button on.click={download(sheet_table(work.seam), "sheet")}>
        <Icon name={icons.sheet}/>"Export sheet"
      </button>
    </div>
    for side in Side.all {
      piece = work.seam.piece(side)
      if piece.has_moved_marks() {
        <button class="link" disabled={piece.is_locked} on.click={put_back(side)}>
          "Put {piece.name} back as it was loaded"
        </button>
      }
    }
  </section>
}

view SizeEntry(size: Size) {
  name = work.seam.sizes.get(size) else return
  changes = changes_in(work.seam, size)
  standing = work.seam.standing(size)

  <li>
    <b>{name}</b>
    <div class="changes">
      if changes.is_empty() { <p class="muted">"No change"</p> }
      for i, change in changes key i {
        names = work.seam.names_on(change.side)
        <p>
          <b class={change.side.name}>{work.seam.piece(change.side).name}</b>
          " {names[change.mark]}: "
          if change.move is some(move) {
            "{move.abs()} mm, "
            {words.direction(words.marks_of(work.seam, change.side), change.mark, move)}
          } else {
            {words.new_notch}
          }
        </p>
      }
      if standing != :meets {
        <p class="verdict {tone_of_size(standing)}">{words.standing(standing)}</p>
      }
    </div>
    <button
      class="ghost icon small"
      aria-label="Export {name}"
      data-tip="Export {name}"
      on.click={download(corrections_table(work.seam, [size]), "corrections {name}")}
    >
      <Icon name={icons.download}/>
    </button>
  </li>
}
