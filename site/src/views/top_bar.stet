import icons { Icon }
import widgets/dialog
import widgets/menus
import ../files/samples { Sample, is_untouched_sample }
import ../rules/seam { Seam }
import ../state/walker
import ../state/work
import ./load_dialog { LoadDialog }

fn open_seam(seam: Seam) {
  work.open(seam)
  walker.start_over()
}

action open_sample(sample: Sample) {
  skip if running

  work.catch_up()
  if not is_untouched_sample(work.seam) {
    is_sure = await dialog.confirm(
      "Replace this seam with a sample?",
      detail: if work.seam.has_moved_or_added_marks() {
        "It has corrections, so export them first if you need them."
      } else {
        "Its pieces, allowances and locks won’t be kept."
      },
      accept: "Replace",
    )
    if not is_sure { return }
  }

  open_seam(sample.seam())
}

pub view TopBar() {
  var is_loading = false

  <header class="top-bar">
    <span class="name"><Icon name={icons.spool}/>"Seam Walk"</span>
    <p class="tagline">"Walk two pattern edges together, notch by notch, in every size."</p>
    <button
      class="ghost icon"
      aria-label="Undo"
      data-tip="Undo"
      disabled={not work.can_undo}
      on.click={work.undo_step()}
    >
      <Icon name={icons.undo_2}/>
    </button>
    <button
      class="ghost icon"
      aria-label="Redo"
      data-tip="Redo"
      disabled={not work.can_redo}
      on.click={work.redo_step()}
    >
      <Icon name={icons.redo_2}/>
    </button>
    <menus.Menu class="ghost">
      view label() { "Samples" <Icon name={icons.chevron_down}/> }
      for sample in Sample.all {
        <menus.MenuItem on.click={open_sample(sample)}>{sample.label}</menus.MenuItem>
      }
    </menus.Menu>
    <button aria-label="Load pieces" on.click={@is_loading = true}>
      <Icon name={icons.folder_open}/><span class="wide-only">"Load pieces"</span>
    </button>
  </header>
  if @is_loading {
    <LoadDialog
      on.load={
        open_seam(value)
        @is_loading = false
      }
      on.close={@is_loading = false}
    />
  }
}
