// The buttons that lie over the workbench's drawing, and their keys.
import icons { Icon }
import widgets/menus
import widgets/shortcuts
import widgets/shortcuts { Command }
import widgets/toasts
import ../drawing/crank { crank }
import ./editor { editor }
import ./whole
import ./whole { Change }

pub type Shortcut = undo | redo | turn

pub const commands = [
  Command { id: Shortcut.undo, label: "Undo", keys: "mod+z" },
  Command { id: Shortcut.redo, label: "Redo", keys: "mod+shift+z" },
  Command { id: Shortcut.turn, label: "Turn or stop the crank", keys: "t" },
]

pub fn run_shortcut(shortcut: Shortcut, editor: editor, crank: crank) {
  match shortcut {
    :undo => editor.undo()
    :redo => editor.redo()
    :turn => crank.toggle()
  }
}

pub view Tools(editor: editor) {
  fn apply(change: Change) {
    if whole.apply(editor.machine, change) is some(changed) { return editor.change(changed) }
    toasts.show("That would take a pivot off the board, or make a bar too long or too short.")
  }

  <div class="tools" role="group" aria-label="Tools">
    <button
      class="icon"
      aria-label="Undo"
      data-tip="Undo"
      disabled={not editor.can_undo}
      on.click={editor.undo()}
    >
      <Icon name={icons.undo_2}/>
    </button>
    <button
      class="icon"
      aria-label="Redo"
      data-tip="Redo"
      disabled={not editor.can_redo}
      on.click={editor.redo()}
    >
      <Icon name={icons.redo_2}/>
    </button>
    <menus.Menu>
      view label() { "Whole machine" <Icon name={icons.chevron_down}/> }
      for change in Change.all {
        <menus.MenuItem on.click={apply(change)}>{change.label}</menus.MenuItem>
      }
    </menus.Menu>
    <menus.Popover popup_label="Tips" class="icon" aria-label="Tips">
      view label() { <Icon name={icons.circle_question_mark}/> }
      <div class="stack">
        <p>"Drag any point to reshape the machine. Drag the pen's path to move all of it."</p>
        <p>"If the pen lifts, drag the ring at either end of its stroke along the path."</p>
        <p>"Drag the board to pan. To zoom, pinch, or scroll with Ctrl held."</p>
        <p>"While the board has the focus, the arrow keys pan, + and - zoom, and 0 shows all."</p>
        <shortcuts.Sheet commands={commands}/>
      </div>
    </menus.Popover>
  </div>
}
