// Takes the pieces' points from files or a pasted table, and says what it found before it replaces
// the seam that's open.
import browser
import icons { Icon }
import uploads
import widgets/dialog
import ../files/load { Loaded, Options, Source, load }
import ../files/samples { Sample, is_untouched_sample }
import ../files/traces { FileUnit }
import ../rules/allowance { Side }
import ../rules/length_change { largest_change }
import ../rules/revision { inherited, is_revision, locks_kept, loses_lock, sizes_left_out }
import ../rules/seam { Seam }
import ../rules/units { to_mm }
import ../state/work
import ../words

type Reading = empty | unusable(Text) | usable(Loaded)

fn read_sources(files: [Source], pasted: Str, options: Options) -> Reading {
  var sources: List<Source> = files
  if not pasted.is_blank() { sources.push(Source { name: "Pasted table", text: pasted }) }
  if sources.is_empty() { return :empty }
  Reading.usable(load(sources, options)) catch problem { Reading.unusable(problem.message) }
}

pub view LoadDialog(on.load: Seam, on.close) {
  var files: List<Source> = []
  var pasted = ""
  var options = Options {}
  var keeps_settings = true
  var file_problem: Text? = none

  live reading = read_sources(@files, @pasted, @options)

  // A file that's chosen again, as after mending it, takes the place of its earlier self.
  action add_files(chosen: List<File>) {
    queue if running

    @file_problem = none
    for file in chosen {
      name = Files.name(file)
      text = await Files.read_text(file) else {
        @file_problem = "{name} isn’t UTF-8 text. Save it as “CSV UTF-8”, and try again."
        continue
      }

      if @files.find_where(it => it.name == name) is some(earlier) {
        @files[earlier].text = text
      } else {
        @files.push(Source { name, text })
      }
    }
  }

  fn finish() {
    :usable(loaded) = @reading else return
    work.catch_up()
    on.load(if @keeps_settings { inherited(loaded.seam, work.seam) } else { loaded.seam })
  }

  <dialog.AlertDialog class="load" aria-labelledby="load-title" on.close={on.close()}>
    <h2 id="load-title">"Load two pieces"</h2>
    <Instructions/>
    <uploads.DropZone class="drop" on.files={add_files(value)}>
      <uploads.FileButton accept=".csv,.tsv,.txt" on.files={add_files(value)}>
        "Choose files"
      </uploads.FileButton>
      <span class="muted">"or drop them here. Each piece can have its own."</span>
      for file in @files key file.name {
        <button
          class="small"
          aria-label="Remove {file.name}"
          on.click={@files.retain(it => it.name != file.name)}
        >
          {file.name}<Icon name={icons.x}/>
        </button>
      }
    </uploads.DropZone>
    <label>
      "Or paste the table"
      <textarea spellcheck="false" placeholder={placeholder} value={edit @pasted}></textarea>
    </label>
    <label class="unit">
      "The points are in"
      <select value={edit @options.unit}>
        for unit in FileUnit.all { <option value={unit.name}>{unit.label}</option> }
      </select>
    </label>
    if @file_problem is some(problem) { <p class="alert danger" role="alert">{problem}</p> }
    match @reading {
      :empty => {}
      :unusable(message) => <p class="alert danger" role="alert">{message}</p>
      :usable(loaded) => <Findings
        loaded={loaded}
        options={edit @options}
        keeps_settings={edit @keeps_settings}
      />
    }
    <footer>
      <button class="ghost" on.click={on.close()}>"Cancel"</button>
      <button
        class="primary"
        disabled={@reading is not :usable(_) or add_files.running}
        on.click={finish()}
      >
        "Walk these pieces"
      </button>
    </footer>
  </dialog.AlertDialog>
}

const placeholder = "piece,size,x,y,notch\nCup,34B,0,0,\nCup,34B,21.5,8.2,Apex\n…"

view Instructions() {
  <p class="muted">
    "Give a row for each point of the stitching line, in order, under the columns "
    <b>"piece, size, x, y, notch"</b>
    ". Write a name beside each point that’s a notch, and the same name on the notch that it meets. "
    <button
      class="link"
      on.click={Files.download(File([Sample.cup_seam.table()], "example-seam.csv"))}
    >
      "Download an example"
    </button>
  </p>
}

view Findings(loaded: Loaded, edit options: Options, edit keeps_settings: Bool) {
  live seam = loaded.seam
  live length = to_mm(@seam.walk(0).sum(span => Int(span.first)))
  live is_revised = is_revision(@seam, work.seam)
  live has_own_settings = work.seam.has_settings() and not is_untouched_sample(work.seam)
  live change = largest_change(@seam, work.seam)
  live unset_sizes = inherited(@seam, work.seam).sizes_not_set()
  live left_out = sizes_left_out(@seam, work.seam)

  <div class="alert success found" role="status">
    <p><b>"{@seam.first.name} along {@seam.second.name}"</b>", in {@seam.sizes.join(", ")}"</p>
    <p>{@seam.mark_names.join(" → ")}</p>
    <p>"{@seam.first.name} is {@length} mm long in {@seam.sizes[0]}."</p>
  </div>
  if loaded.warning is some(warning) { <p class="alert warning" role="alert">{warning}</p> }
  if @change is some(change) {
    <p class="alert warning" role="alert">{words.length_change(change, @seam)}</p>
  }
  if loaded.is_direction_known {
    <label>
      <input type="checkbox" checked={edit @options.overrules_names}/>
      "Turn {@seam.second.name} round, and pair the marks by their order"
    </label>
  } else {
    <label>
      <input type="checkbox" checked={edit @options.turns_second}/>
      "{@seam.second.name} is listed from the other end"
    </label>
  }
  if @seam.second_mark_names is some(own_names) {
    <ul class="meetings" aria-label="Which mark meets which">
      for mark, name in @seam.mark_names key mark {
        <li>"{@seam.first.name}’s {name} meets {@seam.second.name}’s {own_names[mark]}"</li>
      }
    </ul>
  }
  if @is_revised or not locks_kept(@seam, work.seam).is_empty() {
    <label>
      <input type="checkbox" checked={edit @keeps_settings}/>
      if @is_revised { "Keep the allowances, tolerances and locks" } else { "Keep the locks" }
    </label>
  }
  if @keeps_settings and not @unset_sizes.is_empty() {
    <p class="warning">{words.amounts_missing(@unset_sizes, @seam)}</p>
  }
  if @keeps_settings and not @left_out.is_empty() {
    <p class="warning">{words.amounts_lost(@left_out, work.seam)}</p>
  }
  for side in Side.all {
    if loses_lock(@seam, work.seam, side) {
      <p class="warning">{words.lock_lost(side, work.seam)}</p>
    }
  }
  if @has_own_settings and not @is_revised { <p class="warning">{words.settings_lost}</p> }
  if work.seam.has_moved_or_added_marks() { <p class="warning">{words.corrections_lost}</p> }
}
