import widgets/dialog
import widgets/shortcuts { Command }
import widgets/toasts
import widgets/tooltips
import ./files/samples { Sample }
import ./rules/preview { Preview, spoils_nothing }
import ./rules/revision
import ./rules/seam { Seam, respects_lock }
import ./state/fitting
import ./state/work
import ./views/bench { Bench }
import ./views/correction_panel { CorrectionPanel }
import ./views/ledger { Ledger }
import ./views/size_grid { SizeGrid }
import ./views/top_bar { TopBar }
import ./words

// No control alters a locked piece, including any that's added later.
claim before work.note_change(before, after) {
  respects_lock(before.first, after.first) and respects_lock(before.second, after.second)
}

// The only ways round that are to load another seam from the top bar, and to undo or redo a step.
claim never uses Storage.set except [work.change, work.open, work.undo_step, work.redo_step]
claim never uses work.open except [TopBar]

// Nothing unlocks a piece for the technician.
claim never uses Seam.set_locked except [fitting.toggle_lock, Sample.seam]
claim never uses fitting.toggle_lock except [correction_panel.PieceChoice]

// Locks and allowances pass to a loaded seam only as `inherited` claims.
claim never uses Seam.inherit except [revision.inherited]

// A correction that would make any size "Newly off" or "Worse" is only made once she has said yes.
claim before work.correct(correction) {
  dialog.confirm returned true or spoils_nothing(work.seam, correction)
}

claim never uses Seam.correct except [work.correct, Preview.new]

type Shortcut = undo | redo

const commands: List<Command<Shortcut>> = [
  Command { id: :undo, label: "Undo", keys: "mod+z" },
  Command { id: :redo, label: "Redo", keys: "mod+shift+z" },
]

fn run(shortcut: Shortcut) {
  match shortcut {
    :undo => work.undo_step()
    :redo => work.redo_step()
  }
}

view Page() {
  var listener = shortcuts.Listener()

  <div on.keydown={if @listener.press(event, commands) is some(shortcut) { run(shortcut) }}>
    <TopBar/>
    <main>
      <Title/>
      <Bench/>
      <aside><CorrectionPanel/><Ledger/></aside>
      <SizeGrid/>
    </main>
    <dialog.ConfirmDialog/>
    <toasts.ToastList/>
    <tooltips.Tooltips/>
  </div>
}

view Title() {
  <div class="title">
    <h1>
      <span class="first">{work.seam.first.name}</span>
      " along "
      <span class="second">{work.seam.second.name}</span>
    </h1>
    <p role="status">
      if fitting.preview is not none { <span class="badge warning">"Preview, not applied"</span> }
      <span id="summary">{words.summary(fitting.shown)}</span>
    </p>
    if work.is_save_unreadable {
      <p class="alert warning" role="alert">
        "The saved seam couldn’t be read, so this is a sample."
      </p>
    }
  </div>
}
