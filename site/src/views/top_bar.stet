import icons { Icon }
import ../state/work

pub view TopBar() {
  <header class="top-bar">
    <span class="name"><Icon name={icons.spool}/>"Seam Walk"</span>
    <button
      class="ghost icon"
      aria-label="Undo"
      data-tip="Undo"
      disabled={not work.can_undo}
      on.click={work.undo_step()}
    >
      <Icon name={icons.undo_2}/>
    </button>
    <button
      class="ghost icon"
      aria-label="Redo"
      data-tip="Redo"
      disabled={not work.can_redo}
      on.click={work.redo_step()}
    >
      <Icon name={icons.redo_2}/>
    </button>
  </header>
}
