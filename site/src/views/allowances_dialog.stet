// Takes a table of allowances from a file or pasted cells, and says what it would set.
import browser
import uploads
import widgets/dialog
import widgets/toasts
import ../files/tech_pack { read_allowances }
import ../rules/seam { Seam }
import ../state/work
import ../words

// `usable` has a line for each span that the table names.
type Reading = empty | unusable(Text) | usable(List<Text>)

fn read_table(table: Str, seam: Seam) -> Reading {
  if table.is_blank() { return :empty }
  allowances = read_allowances(table, seam) catch problem { return :unusable(problem.message) }
  :usable(allowances.map((span, it) => "{seam.span_name(span)}: {words.graded_intent(it, seam)}"))
}

pub view AllowancesDialog(on.close) {
  var table = ""
  var file_problem: Text? = none

  live reading = read_table(@table, work.seam)

  // A file goes into the field, where a line that's refused can be mended.
  action open_file(chosen: List<File>) {
    queue if running

    @table = ""
    [file] = chosen else {
      @file_problem = "Choose one file at a time."
      return
    }

    @file_problem = none
    @table = await Files.read_text(file) else {
      @file_problem = "{Files.name(file)} isn’t UTF-8 text. Save it as “CSV UTF-8”, and try again."
      return
    }
  }

  fn finish() {
    work.load_allowances(copy @table) catch _ {
      return toasts.show("The seam has changed, so nothing was loaded.", kind: :warning)
    }

    toasts.show("The allowances are loaded.", kind: :success)
    on.close()
  }

  <dialog.AlertDialog class="load" aria-labelledby="allowances-title" on.close={on.close()}>
    <h2 id="allowances-title">"Load allowances"</h2>
    <p class="muted">
      "Give a row for each size of a span, under the columns "
      <b>"size, from, to, intent, piece, amount, unit"</b>
      ". The intent is flat, gather or pull, and the unit is mm, % of shorter or % of longer. An "
      "exported sheet loads as it is."
    </p>
    <uploads.DropZone class="drop" on.files={open_file(value)}>
      <uploads.FileButton accept=".csv,.tsv,.txt" multiple={false} on.files={open_file(value)}>
        "Choose a file"
      </uploads.FileButton>
      <span class="muted">"or drop it here."</span>
    </uploads.DropZone>
    <label>
      "Or paste the table"
      <textarea
        spellcheck="false"
        placeholder={example(work.seam)}
        value={edit @table}
        on.input={@file_problem = none}
      ></textarea>
    </label>
    if @file_problem is some(problem) { <p class="alert danger" role="alert">{problem}</p> }
    match @reading {
      :empty => {}
      :unusable(message) => <p class="alert danger" role="alert">{message}</p>
      :usable(spans) => <div class="alert success found" role="status">
        for i, line in spans key i { <p>{line}</p> }
        if spans.size < work.seam.span_count() { <p>"Other spans stay as they are."</p> }
      </div>
    }
    <footer>
      <button class="ghost" on.click={on.close()}>"Cancel"</button>
      <button class="primary" disabled={@reading is not :usable(_)} on.click={finish()}>
        "Use these allowances"
      </button>
    </footer>
  </dialog.AlertDialog>
}

fn example(seam: Seam) -> Text {
  "size,from,to,intent,piece,amount,unit\n{seam.sizes[0]},{seam.mark_names[0]},{seam.mark_names[1]},gather,{seam.first.name},4,mm\n…"
}
